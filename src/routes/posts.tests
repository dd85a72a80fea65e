import server/scenarios
import ../scenes { new_bank, with_server }

with scenarios

test "a manager adds, lists and removes the brand's posts" {
  with_server(() => {
    (north, south) = (new_bank("north"), new_bank("south"))
    first = north.manager.post("/posts", `{"title":"First"}`).text_at("id")
    expect north.manager.post("/posts", `{"title":"Second","body":"More"}`).status() == 201
    expect north.manager.post("/posts", `{"title":" "}`).status() == 400
    expect north.app.post("/posts", `{"title":"Third"}`).status() == 403

    newest = north.manager.get("/posts?limit=1")
    expect newest.text_at("posts.0.title") == "Second"
    expect north.manager.get("/posts?from={newest.text_at("next")}").text_at("posts.0.id") == first

    expect south.manager.delete("/posts/{first}").status() == 404
    expect north.manager.delete("/posts/{first}").status() == 204
    expect north.manager.get("/posts").int_at("posts.size") == 1
  })
}
