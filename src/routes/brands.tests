import tasks
import server/scenarios { anonymous, kill, start }
import ../scenes { new_bank, new_key, operator, with_server }

with scenarios

test "the operator adds a brand once, and it survives a crash" {
  with_server(() => {
    north = `{"id":"north","name":"North Bank"}`
    expect anonymous().post("/brands", north).status() == 401
    expect operator().post("/brands", `{"id":"North","name":"North Bank"}`).status() == 400
    expect operator().post("/brands", north).status() == 201

    kill()
    start([])
    expect operator().post("/brands", north).status() == 409
  })
}

test "a key acts for its brand until it's revoked" {
  with_server(() => {
    north = new_bank("north")
    (spare, spare_id) = new_key("north", "app")
    expect spare.get("/brand").text_at("name") == "north bank"
    expect operator().get("/brands/north/keys").int_at("keys.size") == 3

    expect north.manager.delete("/keys/{spare_id}").status() == 403
    expect operator().delete("/keys/{spare_id}").status() == 204
    expect spare.get("/brand").status() == 401
    expect north.app.get("/brand").status() == 200
  })
}

test "a post that races its key's revocation is saved just if it was accepted" {
  with_server(() => {
    north = new_bank("north")
    (spare, spare_id) = new_key("north", "manager")
    statuses = simulate(only: [], () => tasks.map_index(2, caller => {
      if caller == 0 { return operator().delete("/keys/{spare_id}").status() }
      spare.post("/posts", `{"title":"Late"}`).status()
    }))

    saved = north.manager.get("/posts").int_at("posts.size")
    expect (statuses[0], statuses[1], saved) is (204, 201, 1) | (204, 401, 0)
  })
}

test "the operator has no brand, and a key needs one" {
  with_server(() => {
    expect operator().get("/brand").status() == 403
    expect operator().post("/brands/west/keys", `{"role":"app","label":"a"}`).status() == 404
  })
}
