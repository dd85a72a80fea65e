import json
import server/scenarios { move_clock }
import ../samples { day, sample_offer }
import ../scenes { new_bank, offer_body, with_server }

with scenarios

test "a manager posts an offer, reads it back and withdraws it" {
  with_server(() => {
    bank = new_bank("north")
    bank.add_regulars("reader", 1, [])
    terms = sample_offer("loans", 5).terms
    id = bank.promise(terms)
    listed = bank.manager.get("/offers")
    expect listed.json_at("offers.0.terms") == json.encode(terms)
    expect listed.text_at("offers.0.status") == "running"

    expect new_bank("south").manager.post("/offers/{id}/withdrawal", "").status() == 404
    for _ in 0..2 {
      expect bank.manager.post("/offers/{id}/withdrawal", "").status() == 200
    }

    expect bank.manager.get("/offers/{id}").text_at("status") == "withdrawn"
  })
}

test "an offer that fell short can't be passed off as withdrawn" {
  with_server(() => {
    bank = new_bank("north")
    bank.add_regulars("reader", 1, [])
    id = bank.promise(sample_offer("loans", 5).terms)
    move_clock(24h * 10)
    expect bank.manager.post("/offers/{id}/withdrawal", "").status() == 409
    expect bank.manager.get("/offers/{id}").text_at("status") == "fell_short"
  })
}

test "dates that are past, far off or backward are refused" {
  with_server(() => {
    bank = new_bank("north")
    bank.add_regulars("reader", 1, [])
    body = offer_body(sample_offer("loans", 5).terms)
    status_with = [(0, -1), (0, 10), (9, 181), (9, 180)].map(((from, to)) => {
      bank.manager.post("/offers", body.replace("{day(from)}", "{day(to)}")).status()
    })

    expect status_with == [400, 400, 400, 201]
    expect bank.manager.post("/offers", body.replace("{day(9)}", "9999-12-31")).status() == 400
  })
}
