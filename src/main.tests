// Tests that find every route by themselves. If one can't make a request work, send that route one
// in `set_up_brand`.
import json
import server/access_test { Customer }
import server/request_search
import server/scenarios { becomes_true, move_clock }
import ./samples { sample_offer }
import ./scenes { new_bank, new_key, offer_body, operator, with_server }

with scenarios

fn set_up_brand(name: Str) -> Customer {
  bank = new_bank(name)
  (spare, spare_id) = new_key(name, "manager")
  post = json.object().put("title", "{name} news").finish()
  expect spare.post("/posts", post).status() == 201
  bank.add_regulars(name, 8, ["students"])
  expect spare.post("/offers", offer_body(sample_offer(name, 2).terms)).status() == 201
  expect bank.load(bank.visit("{name}-0"), 1).status() == 200

  Customer {
    people: [bank.manager, bank.app],
    staff: [operator()],
    staff_only: ["/brands/*", "/keys/*"],
    refused: [
      (bank.app, "/posts/*"),
      (bank.app, "/offers/*"),
      (bank.manager, "/readers/*"),
      (bank.manager, "/reader-imports"),
    ],
    leavers: [(spare, operator().new_request("DELETE", "/keys/{spare_id}", ""))],
  }
}

test "each route keeps brands apart" {
  set_time_limit(5m)

  // An offer that raises a warning has no room to be posted again, which this test needs. So
  // warnings have the next test to themselves.
  access_test.run(with_server, set_up_brand, [:untested("GET /warnings")])
}

// The brand promises an offer to its only reader, who then opts out.
fn set_up_warning(name: Str) -> Customer {
  bank = new_bank(name)
  (spare, spare_id) = new_key(name, "manager")
  bank.add_regulars(name, 1, [])
  _ = bank.promise(sample_offer(name, 5).terms)
  opt_outs = `{"everything":true,"partners":[],"categories":[]}`
  expect bank.app.put("/readers/{name}-0/opt-outs", opt_outs).status() == 200
  move_clock(1h)
  expect becomes_true(5s, () => spare.get("/warnings").contains(name))

  Customer {
    people: [bank.manager, bank.app],
    refused: [(bank.app, "/warnings")],
    leavers: [(spare, operator().new_request("DELETE", "/keys/{spare_id}", ""))],
  }
}

test "a brand's warnings are for its own managers" {
  set_time_limit(5m)
  others = ["/brands/*", "/keys/*", "/posts/*", "POST /offers", "/readers/*", "/reader-imports"]
  access_test.run(with_server, set_up_warning, others.map(routes => :untested(routes)))
}

test "no sequence of requests breaks a rule" (seed: request_search.Seed) {
  request_search.run(with_server, seed, set_up_brand)
}
