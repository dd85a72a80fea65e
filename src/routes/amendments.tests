import json
import tasks
import server/scenarios { kill, move_clock, start }
import ../samples { day, loan }
import ../scenes { Bank, evening_bank, new_key, operator, refusal, small_bank, with_server }

with scenarios

test "an amendment changes what it names, and stays on record after its key and its offer" {
  with_server(() => {
    bank = small_bank()
    terms = loan(10, 0, 9)
    id = bank.promise(terms)
    bank.visit_all("reader", 1)
    (spare, spare_id) = new_key("north", "manager")
    reply = spare.post("/offers/{id}/amendments", `{"showings":20,"max_per_reader":5}`)
    raised = Terms { ..terms, showings: 20, max_per_reader: 5 }
    expect reply.status() == 200 and reply.json_at("terms") == json.encode(raised)
    expect reply.body == bank.manager.get("/offers/{id}").body and reply.int_at("delivered") == 1

    expect bank.amend(id, `{"showings":15}`).status() == 200
    expect operator().delete("/keys/{spare_id}").status() == 204
    bank.withdraw(id)
    kill()
    start([])
    record = bank.record(id)
    expect record.int_at("amendments.size") == 2
    expect record.text_at("amendments.0.at").starts_with("{day(0)}T09:00")
    expect record.text_at("amendments.0.by") == "north manager"
    expect record.int_at("amendments.0.delivered") == 1
    expect record.json_at("amendments.0.before") == json.encode(terms)
    expect record.json_at("amendments.0.after") == json.encode(raised)
    expect record.json_at("amendments.1.before") == json.encode(raised)
  })
}

test "a refusal changes nothing, and nor does an amendment to the same terms" {
  with_server(() => {
    bank = small_bank()
    terms = loan(20, 0, 9)
    id = bank.promise(terms)
    bank.visit_all("reader", 2)
    before = bank.manager.get("/offers/{id}").body

    malformed = [
      `{"partner":"other"}`,
      `{"category":"other"}`,
      `{"title":"New"}`,
      `{"showings":0}`,
      `{"showings":1000000001}`,
      `{"max_per_reader":1001}`,
      `{"max_per_reader_per_day":0}`,
      `{"audience":{"all_of":["Students"]}}`,
      `{"audience":null}`,
    ]

    for body in malformed { expect bank.amend(id, body).status() == 400 }
    expect refusal(bank.amend(id, `{"ends":"9999-12-31"}`)) == "400 bad_dates"
    expect refusal(bank.amend(id, `{"showings":1}`)) == "409 already_delivered"
    expect refusal(bank.amend(id, `{"showings":101}`)) == "409 no_room 100"
    for body in [`{}`, json.encode(terms)] { expect bank.amend(id, body).body == before }
    expect bank.record(id).int_at("amendments.size") == 0
  })
}

test "an amendment that's wrong in several ways gets the first of its refusals" {
  with_server(() => {
    bank = evening_bank()
    id = bank.promise(loan(5, 0, 0))
    bank.visit_all("reader", 2)
    expect bank.delivered(id) == 2

    all_wrong =
      json.object().put("partner", "other").put("ends", day(181)).put("showings", 1).finish()
    too_long = json.object().put("ends", day(181)).put("showings", 1).finish()
    expect refusal(bank.amend(id, all_wrong)) == "400 bad_request"
    expect refusal(bank.amend(id, too_long)) == "400 bad_dates"
    expect refusal(bank.set_showings(id, 1)) == "409 already_delivered"

    bank.withdraw(id)
    expect refusal(bank.amend(id, all_wrong)) == "409 ended"
  })
}

test "an offer is amended until its last day is over, even if it's delivered" {
  with_server(() => {
    bank = small_bank()
    id = bank.promise(loan(1, 0, 0))
    bank.visit_all("reader", 1)
    expect bank.amend(id, `{"showings":2}`).text_at("status") == "running"
    bank.visit_all("reader", 2)
    expect bank.delivered(id) == 2

    move_clock(15h)
    expect refusal(bank.amend(id, each(`{}`, json.object().put("ends", day(5)).finish())))
      == "409 ended"
  })
}

test "an offer has at most 100 amendments, which are listed in order" {
  with_server(() => {
    bank = small_bank()
    (id, other) = (bank.promise(loan(1, 0, 9)), bank.promise(loan(1, 0, 9)))
    for limit in 1..=100 {
      expect bank.amend(id, json.object().put("max_per_reader", limit).finish()).status() == 200
    }

    expect refusal(bank.amend(id, `{"showings":2}`)) == "409 over_quota"
    expect bank.amend(id, `{"showings":1}`).status() == 200
    expect bank.amend(other, `{"showings":2}`).status() == 200
    record = bank.record(id)
    expect record.int_at("amendments.size") == 100
    for i in 0..100 {
      expect record.int_at("amendments.{i}.after.max_per_reader") == i + 1
    }
  })
}

test "managers who amend and post at the same time don't get the same room" {
  with_server(() => {
    bank = small_bank()
    ids = [bank.promise(loan(10, 0, 9)), bank.promise(loan(10, 0, 9))]

    // Each asks for 40 of the 80 that are left.
    statuses = simulate(only: [], () => {
      tasks.map_index(3, i => match ids.get(i) {
        some(id) => bank.amend(id, `{"showings":50}`).status()
        none => bank.post_offer(loan(40, 0, 9)).status()
      })
    })

    expect statuses.count(status => status == 409) == 1 and bank.room_for(loan(1, 0, 9)) == 0
    expect bank.warning_count() == 0
  })
}

test "amendments of one offer and its showings, all at once, lose nothing" {
  with_server(() => {
    bank = small_bank()
    id = bank.promise(loan(50, 0, 9))
    changes = [`{"showings":60}`, `{"max_per_reader":9}`]
    simulate(only: [], () => {
      _ = tasks.map_index(3, i => match changes.get(i) {
        some(body) => expect bank.amend(id, body).status() == 200
        none => bank.visit_all("reader", 3)
      })
    })

    (offer, record) = (bank.manager.get("/offers/{id}"), bank.record(id))
    expect offer.json_at("terms") == json.encode(Terms { ..loan(60, 0, 9), max_per_reader: 9 })
    expect offer.int_at("delivered") == 3 and record.int_at("amendments.size") == 2
    expect record.json_at("amendments.0.after") == record.json_at("amendments.1.before")
    expect record.json_at("amendments.1.after") == offer.json_at("terms")
  })
}

test "whatever fails, a retry with the same key amends once, and undoes nothing later" {
  with_server(() => {
    bank = small_bank()
    id = bank.promise(loan(10, 0, 9))
    retrying = Bank { ..bank, manager: bank.manager.with_header("idempotency-key", "k") }
    _ = simulate(() => retrying.amend(id, `{"showings":100}`))
    first = retrying.amend(id, `{"showings":100}`)
    expect first.status() == 200 and bank.record(id).int_at("amendments.size") == 1

    expect bank.amend(id, `{"showings":5}`).status() == 200
    expect retrying.amend(id, `{"showings":100}`).body == first.body
    expect bank.try_withdraw(id).int_at("terms.showings") == 5
    expect retrying.amend(id, `{"showings":100}`).body == first.body
  })
}

test "a retry of an amendment that changed nothing doesn't undo a later one" {
  with_server(() => {
    bank = small_bank()
    id = bank.promise(loan(10, 0, 9))
    retrying = Bank { ..bank, manager: bank.manager.with_header("idempotency-key", "k") }
    expect retrying.amend(id, `{"showings":10}`).status() == 200
    expect bank.amend(id, `{"showings":20}`).status() == 200
    expect retrying.amend(id, `{"showings":10}`).status() == 200
    expect bank.manager.get("/offers/{id}").int_at("terms.showings") == 20
  })
}

test "remedies count what's delivered, and are null where there's none" {
  with_server(() => {
    bank = small_bank()
    (shown, unseen) = (bank.promise(loan(50, 0, 9)), bank.promise(loan(10, 1, 9)))
    bank.visit_all("reader", 2)
    expect bank.remedies(shown).body == `{"showings":90,"ends":"2027-03-10"}`

    for i in 0..10 { bank.opt_out("reader-{i}") }

    expect bank.remedies(unseen).body == `{"showings":null,"ends":null}`
    expect bank.remedies(shown).body == `{"showings":2,"ends":null}`

    expect bank.amend(shown, `{"showings":2}`).text_at("status") == "delivered"
    expect bank.remedies(shown).body == `{"showings":2,"ends":"2027-03-10"}`
  })
}
