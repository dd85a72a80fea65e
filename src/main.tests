// Tests that find every route by themselves. If one can't make a request work, send that route one
// in `set_up_brand`.
import json
import server/access_test { Customer }
import server/request_search
import server/scenarios { anonymous, becomes_true, move_clock }
import server/two_worlds
import ./samples { loan_for, sample_offer }
import ./scenes {
  Bank, declines_everything, new_bank, new_key, offer_body, operator, titles, with_server,
}

with scenarios

fn set_up_brand(name: Str) -> Customer {
  bank = new_bank(name)
  (spare, spare_id) = new_key(name, "manager")
  post = json.object().put("title", "{name} news").finish()
  expect spare.post("/posts", post).status() == 201
  bank.add_regulars(name, 8, ["students"])
  offer = spare.post("/offers", offer_body(sample_offer(name, 3).terms))
  expect offer.status() == 201
  expect bank.amend(offer.text_at("id"), `{"showings":2}`).status() == 200
  expect bank.load(bank.visit("{name}-0"), 1).status() == 200

  Customer {
    people: [bank.manager, bank.app],
    staff: [operator()],
    staff_only: ["/brands/*", "/keys/*"],
    refused: [
      (bank.app, "/posts/*"),
      (bank.app, "/offers/*"),
      (bank.manager, "/readers/*"),
      (bank.manager, "/reader-imports"),
    ],
    leavers: [(spare, operator().new_request("DELETE", "/keys/{spare_id}", ""))],
  }
}

test "each route keeps brands apart" {
  set_time_limit(5m)

  // An offer that raises a warning has no room to be posted again, which this test needs. So
  // warnings have the next test to themselves.
  access_test.run(with_server, set_up_brand, [:untested("GET /warnings")])
}

// The brand promises an offer to its only reader, who then opts out.
fn set_up_warning(name: Str) -> Customer {
  bank = new_bank(name)
  (spare, spare_id) = new_key(name, "manager")
  bank.add_regulars(name, 1, [])
  _ = bank.promise(sample_offer(name, 5).terms)
  bank.opt_out("{name}-0")
  move_clock(1h)
  expect becomes_true(5s, () => spare.get("/warnings").contains(name))

  Customer {
    people: [bank.manager, bank.app],
    refused: [(bank.app, "/warnings")],
    leavers: [(spare, operator().new_request("DELETE", "/keys/{spare_id}", ""))],
  }
}

test "a brand's warnings are for its own managers" {
  set_time_limit(5m)
  others = [
    "/brands/*", "/keys/*", "/posts/*", "POST /offers", "/offers/:id/amendments", "/readers/*",
    "/reader-imports",
  ]
  access_test.run(with_server, set_up_warning, others.map(routes => :untested(routes)))
}

// Brands may well use the same names for their readers, segments and categories.
fn lookalike_bank(id: Str) -> Bank {
  bank = new_bank(id)
  bank.add_regulars("reader", 2, ["savers"])
  _ = bank.add_posts(1)
  _ = bank.promise(loan_for(["savers"], 5))
  bank
}

// The test can't hold all its guesses at this path's three parts, so the scene loads pages itself.
const page_route = "PUT /readers/:reader_id*/visits/:visit_id/pages/:number"

test "no reply to one brand depends on what another has done" {
  set_time_limit(5m)
  two_worlds.run(with_server, except: [page_route], worlds => {
    (north, south) = (lookalike_bank("north"), lookalike_bank("south"))
    (manager, app) = (north.manager, north.app)
    outsiders = [south.manager, south.app, anonymous()]
    pages = north.visit("reader-0")
    loan = loan_for(["savers"], 15)

    _ = worlds.secretly(manager, outsiders, () => manager.post("/posts", `{"title":"News"}`))
    _ = worlds.secretly(manager, outsiders, () => north.post_offer(loan))
    _ = worlds.secretly(manager, outsiders, () => north.load(pages, 1))
    _ = worlds.secretly(app, outsiders, () => app.put("/readers/ann", `{"segments":["savers"]}`))
    _ = worlds.secretly(app, outsiders, () => north.set_opt_outs("reader-0", declines_everything))

    expect south.room_for(loan) == 15 and south.load(pages, 1).status() == 404
    expect titles(south.load(south.visit("reader-0"), 1)) == "1 loans"
  })
}

test "no sequence of requests breaks a rule" (seed: request_search.Seed) {
  request_search.run(with_server, seed, set_up_brand)
}
