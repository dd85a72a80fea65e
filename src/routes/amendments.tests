import json
import server/scenarios { kill, move_clock, start }
import ../campaigns { loan }
import ../samples { day }
import ../scenes { Bank, new_bank, new_key, operator, refusal, with_server }

with scenarios

// Its ten readers open 100 pages in the first ten days.
fn small_bank() -> Bank {
  bank = new_bank("north")
  bank.add_regulars("reader", 10, [])
  _ = bank.add_posts(1)
  bank
}

test "an amendment changes what it names, and stays on record after its key and its offer" {
  with_server(() => {
    bank = small_bank()
    terms = loan(10, 0, 9)
    id = bank.promise(terms)
    bank.visit_all("reader", 1)
    (spare, spare_id) = new_key("north", "manager")
    reply = spare.post("/offers/{id}/amendments", `{"showings":20,"max_per_reader":5}`)
    raised = Terms { ..terms, showings: 20, max_per_reader: 5 }
    expect reply.status() == 200 and reply.json_at("terms") == json.encode(raised)
    expect reply.body == bank.manager.get("/offers/{id}").body and reply.int_at("delivered") == 1

    expect bank.amend(id, `{"showings":15}`).status() == 200
    expect operator().delete("/keys/{spare_id}").status() == 204
    expect bank.manager.post("/offers/{id}/withdrawal", "").status() == 200
    kill()
    start([])
    record = bank.record(id)
    expect record.int_at("amendments.size") == 2
    expect record.text_at("amendments.0.at").starts_with("{day(0)}T09:00")
    expect record.text_at("amendments.0.by") == "north manager"
    expect record.int_at("amendments.0.delivered") == 1
    expect record.json_at("amendments.0.before") == json.encode(terms)
    expect record.json_at("amendments.0.after") == json.encode(raised)
    expect record.json_at("amendments.1.before") == json.encode(raised)
  })
}

test "a refusal changes nothing, and nor does an amendment to the same terms" {
  with_server(() => {
    bank = small_bank()
    terms = loan(20, 0, 9)
    id = bank.promise(terms)
    bank.visit_all("reader", 2)
    before = bank.manager.get("/offers/{id}").body

    malformed = [
      `{"partner":"other"}`,
      `{"category":"other"}`,
      `{"title":"New"}`,
      `{"showings":0}`,
      `{"showings":1000000001}`,
      `{"max_per_reader":1001}`,
      `{"max_per_reader_per_day":0}`,
      `{"audience":{"all_of":["Students"]}}`,
      `{"audience":null}`,
    ]

    for body in malformed { expect bank.amend(id, body).status() == 400 }
    expect refusal(bank.amend(id, `{"ends":"9999-12-31"}`)) == "400 bad_dates"
    expect refusal(bank.amend(id, `{"showings":1}`)) == "409 already_delivered"
    expect refusal(bank.amend(id, `{"showings":101}`)) == "409 no_room 100"
    for body in [`{}`, json.encode(terms)] { expect bank.amend(id, body).body == before }
    expect bank.record(id).int_at("amendments.size") == 0
  })
}

test "an offer is amended until its last day is over, even if it's delivered" {
  with_server(() => {
    bank = small_bank()
    id = bank.promise(loan(1, 0, 0))
    bank.visit_all("reader", 1)
    expect bank.amend(id, `{"showings":2}`).text_at("status") == "running"
    bank.visit_all("reader", 2)
    expect bank.delivered(id) == 2

    move_clock(15h)
    expect refusal(bank.amend(id, each(`{}`, json.object().put("ends", day(5)).finish())))
      == "409 ended"
  })
}

test "an offer has at most 100 amendments, which are listed in order" {
  with_server(() => {
    bank = small_bank()
    (id, other) = (bank.promise(loan(1, 0, 9)), bank.promise(loan(1, 0, 9)))
    for limit in 1..=100 {
      expect bank.amend(id, json.object().put("max_per_reader", limit).finish()).status() == 200
    }

    expect refusal(bank.amend(id, `{"showings":2}`)) == "409 over_quota"
    expect bank.amend(id, `{"showings":1}`).status() == 200
    expect bank.amend(other, `{"showings":2}`).status() == 200
    record = bank.record(id)
    expect record.int_at("amendments.size") == 100
    for i in 0..100 {
      expect record.int_at("amendments.{i}.after.max_per_reader") == i + 1
    }
  })
}
