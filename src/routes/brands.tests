import server/scenarios { anonymous, kill, start }
import ../scenes { operator, with_server }

with scenarios

test "the operator adds a brand once, and it survives a crash" {
  with_server(() => {
    north = `{"id":"north","name":"North Bank"}`
    expect anonymous().post("/brands", north).status() == 401
    expect operator().post("/brands", `{"id":"North","name":"North Bank"}`).status() == 400
    expect operator().post("/brands", north).status() == 201

    kill()
    start([])
    expect operator().post("/brands", north).status() == 409
  })
}
