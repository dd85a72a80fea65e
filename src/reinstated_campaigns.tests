// Whole campaigns with withdrawals that are undone, played on the real server with its hourly
// reviews.
import json
import tasks
import server/scenarios { kill, start, wait }
import ./samples { loan }
import ./scenes { Bank, new_bank, refusal }
import ./served_campaigns { play, who_sees, with_brand }

with scenarios

fn status_of(bank: Bank, id: Str) -> Text { bank.manager.get("/offers/{id}").text_at("status") }

test "an offer that's reinstated after a restart goes on as if it had never stopped" {
  set_time_limit(120s)
  with_brand(bank => {
    id = bank.promise(loan(100, 0, 9))
    expect play(bank, 5, id).sum() == 50
    bank.withdraw(id)
    kill()
    start([])
    wait(1h)

    reply = bank.reinstate(id)
    expect reply.status() == 200 and reply.text_at("status") == "running"
    expect reply.text_at("id") == id and reply.int_at("delivered") == 50
    expect reply.json_at("terms") == json.encode(loan(100, 0, 9))
    again = bank.reinstate(id)
    expect again.status() == 200 and again.body == reply.body

    wait(8h)
    expect who_sees(bank, id).size == 10
    wait(15h)
    expect play(bank, 4, id) == List.filled(4, 10)
    expect bank.record(id).int_at("amendments.size") == 0
  })
}

test "an offer that was withdrawn for a day catches up on the next" {
  set_time_limit(120s)
  with_brand(bank => {
    id = bank.promise(loan(100, 0, 9))
    _ = play(bank, 5, id)
    wait(8h)
    bank.withdraw(id)
    wait(1h)
    expect who_sees(bank, id).is_empty()

    wait(22h)
    expect bank.reinstate(id).status() == 200
    wait(2h)
    expect who_sees(bank, id).size == 20
    wait(15h)
    expect play(bank, 3, id) == List.filled(3, 10)
  })
}

test "an offer whose room was taken is reinstated once there's room again" {
  set_time_limit(120s)
  with_brand(bank => {
    a = bank.promise(loan(600, 1, 10))
    bank.withdraw(a)
    b = bank.promise(loan(500, 1, 10))
    expect refusal(bank.reinstate(a)) == "409 no_room 500" and status_of(bank, a) == "withdrawn"

    expect bank.set_showings(b, 400).status() == 200
    expect bank.reinstate(a).text_at("status") == "scheduled"
    expect play(bank, 11, a).sum() == 600 and bank.delivered(b) == 400
  })
}

test "a reinstatement and a new offer can't both have the last of the room" {
  with_brand(bank => {
    id = bank.promise(loan(600, 1, 10))
    bank.withdraw(id)
    replies = simulate(only: [], () => {
      tasks.map_index(2, i => {
        if i == 0 { return bank.reinstate(id) }
        bank.post_offer(loan(500, 1, 10))
      })
    })

    if replies[0].status() == 200 {
      expect refusal(replies[1]) == "409 no_room 400"
    } else {
      expect replies[1].status() == 201 and refusal(replies[0]) == "409 no_room 500"
    }
  })
}

test "an offer is reinstated within 24 hours of its first withdrawal, and by its last day" {
  with_brand(bank => {
    (a, b) = (bank.promise(loan(100, 0, 9)), bank.promise(loan(100, 0, 9)))
    c = bank.promise(loan(10, 0, 0))
    wait(8h)
    for id in [a, b, c] { bank.withdraw(id) }
    wait(1h)
    bank.visit_all("reader", 100)
    wait(3h)
    bank.withdraw(b)

    wait(19h)
    expect refusal(bank.reinstate(c)) == "409 ended"
    wait(59m)
    expect bank.reinstate(a).status() == 200
    wait(2m)
    expect refusal(bank.reinstate(b)) == "409 too_late"
  })
}

test "an offer is reinstated by its own managers alone, once the brand has a place for it" {
  with_brand(bank => {
    ids = List.filled_by(60, _ => bank.promise(loan(10, 0, 9)))
    bank.withdraw(ids[0])
    _ = bank.promise(loan(10, 0, 9))
    expect refusal(bank.reinstate(ids[0])) == "409 over_quota"
    for (manager, status) in [(bank.app, 403), (new_bank("south").manager, 404)] {
      expect Bank { ..bank, manager }.reinstate(ids[0]).status() == status
    }

    bank.withdraw(ids[1])
    expect bank.reinstate(ids[0]).status() == 200
    expect bank.set_showings(ids[0], 11).status() == 200
  })
}
