import tasks
import server/scenarios { becomes_true, checkpoint, kill, move_clock, start, wait }
import ../offer { Terms }
import ../samples { day, loan }
import ../scenes { Bank, refusal, small_bank, with_server }

with scenarios

fn shows(bank: Bank, reader: Str, id: Str) -> Bool { bank.load(bank.visit(reader), 1).contains(id) }

test "an offer comes back as it was, and can be amended, withdrawn and reinstated again" {
  with_server(() => {
    bank = small_bank()
    id = bank.promise(loan(10, 0, 9))
    for showings in [50, 90] {
      bank.visit_all("reader", 1)
      amended = bank.set_showings(id, showings)
      record = bank.record(id).body
      bank.withdraw(id)
      move_clock(1m)
      for _ in 0..2 {
        reply = bank.reinstate(id)
        expect reply.status() == 200 and reply.body == amended.body
      }

      expect bank.manager.get("/offers/{id}").body == amended.body
        and bank.record(id).body == record
    }
  })
}

test "a reinstated offer keeps the pace that its amendment set" {
  with_server(() => {
    bank = small_bank()
    id = bank.promise(loan(1, 0, 9))
    for _ in 0..5 {
      bank.visit_all("reader", 10)
      move_clock(24h)
    }

    // That's 2 a day from day 5, so day 6 has 4. A new pace would give it 3, and the first one 7.
    expect bank.amend(id, `{"showings":11}`).status() == 200
    bank.withdraw(id)
    bank.visit_all("reader", 10)
    move_clock(23h)
    expect bank.reinstate(id).int_at("delivered") == 1
    bank.visit_all("reader", 10)
    expect bank.delivered(id) == 5
  })
}

test "a reader's showings still count, though she visited while the offer was withdrawn" {
  with_server(() => {
    bank = small_bank()
    id = bank.promise(Terms { ..loan(5, 0, 1), max_per_reader: 1 })
    expect shows(bank, "reader-0", id)
    bank.withdraw(id)
    move_clock(2h)
    expect not shows(bank, "reader-0", id) and not shows(bank, "reader-1", id)
    kill()
    start([])
    move_clock(1h)
    expect bank.reinstate(id).status() == 200
    expect not shows(bank, "reader-0", id) and shows(bank, "reader-1", id)
  })
}

test "a reinstated offer is back on the page that had it, and isn't counted again" {
  with_server(() => {
    bank = small_bank()
    id = bank.promise(loan(50, 0, 9))
    expect shows(bank, "reader-0", id)
    bank.withdraw(id)
    expect not shows(bank, "reader-0", id) and not shows(bank, "reader-1", id)
    expect bank.reinstate(id).status() == 200
    expect shows(bank, "reader-0", id) and not shows(bank, "reader-1", id)
    expect bank.delivered(id) == 1
  })
}

test "room includes what's delivered, and an offer that owes nothing needs none" {
  with_server(() => {
    bank = small_bank()
    (done, owing) = (bank.promise(loan(1, 0, 0)), bank.promise(loan(50, 0, 9)))
    bank.visit_all("reader", 4)
    for id in [done, owing] { bank.withdraw(id) }
    _ = bank.promise(loan(60, 0, 9))
    expect refusal(bank.reinstate(owing)) == "409 no_room 39"

    bank.add_daily("reader", 10, [], -28, -8)  // Nobody has come for a week.
    expect refusal(bank.reinstate(owing)) == "409 no_room 3"
    expect bank.reinstate(done).text_at("status") == "delivered"
    expect bank.amend(done, `{}`).status() == 200
    expect refusal(bank.amend(owing, `{}`)) == "409 ended"
  })
}

test "refusals come in order, and an offer that's open needs no place or room" {
  with_server(() => {
    bank = small_bank()
    (id, done) =
      (bank.promise(loan(100, 0, 9)), bank.promise(Terms { ..loan(1, 0, 9), category: "cards" }))
    bank.visit_all("reader", 1)
    for each_id in [id, done] { bank.withdraw(each_id) }
    others = List.filled_by(59, _ => bank.promise(loan(1, 0, 9)))
    expect refusal(bank.reinstate(id)) == "409 no_room 41"

    _ = bank.promise(loan(1, 0, 9))
    expect refusal(bank.reinstate(each(id, done))) == "409 over_quota"
    move_clock(24h + 1s)
    expect refusal(bank.reinstate(id)) == "409 too_late"
    move_clock(24h * 8)
    expect bank.reinstate(others[0]).status() == 200
    move_clock(15h)
    expect refusal(bank.reinstate(id)) == "409 ended"
    expect refusal(bank.reinstate(others[0])) == "409 ended"
  })
}

test "a withdrawal after a reinstatement has 24 hours of its own" {
  with_server(() => {
    bank = small_bank()
    id = bank.promise(loan(1, 0, 9))
    for _ in 0..2 {
      bank.withdraw(id)
      move_clock(24h - 1m)
      expect bank.reinstate(id).status() == 200
    }
  })
}

test "an offer that has closed stays closed if the clock goes back" {
  with_server(() => {
    bank = small_bank()
    (withdrawn, ended) = (bank.promise(loan(1, 0, 9)), bank.promise(loan(1, 0, 0)))
    bank.withdraw(withdrawn)
    move_clock(25h)
    wait(5s)
    move_clock(-24h)
    expect refusal(bank.reinstate(withdrawn)) == "409 too_late"
    expect refusal(bank.reinstate(ended)) == "409 ended"
  })
}

test "a reinstated offer's warnings are worked out afresh" {
  with_server(() => {
    bank = small_bank()
    (id, rival) = (bank.promise(loan(45, 1, 9)), bank.promise(loan(45, 1, 9)))
    bank.add_daily("reader", 1, [], 0)  // One reader's past use is wiped.
    move_clock(1h)
    expect becomes_true(5s, () => bank.warning_count() == 2)

    for each_id in [id, rival] { bank.withdraw(each_id) }
    since = checkpoint()
    expect bank.reinstate(id).status() == 200
    expect bank.warning_count() == 0

    bank.add_daily("reader", 6, [], 0)
    move_clock(1h)
    expect becomes_true(5s, () => since.was_logged("offer {id} is likely to be 9 showings short"))
    expect bank.manager.get("/warnings").text_at("warnings.0.since").starts_with("{day(0)}T11:00")
  })
}

test "a reinstatement is followed by a review of the brand" {
  with_server(() => {
    bank = small_bank()
    id = bank.promise(Terms { ..loan(10, 1, 9), category: "cards" })
    short = bank.promise(loan(90, 1, 9))
    bank.withdraw(id)
    wait(5s)
    bank.add_daily("reader", 1, [], 0)
    expect not bank.manager.get("/warnings").contains(short) and bank.reinstate(id).status() == 200
    expect becomes_true(5s, () => bank.manager.get("/warnings").contains(short))
  })
}

test "managers who reinstate, amend and post at the same time don't get the same room" {
  with_server(() => {
    bank = small_bank()
    open = bank.promise(loan(10, 0, 9))
    withdrawn = List.filled_by(2, _ => bank.promise(loan(40, 0, 9)))
    for id in withdrawn { bank.withdraw(id) }

    // Each asks for 40 of the 90 that are left.
    replies = simulate(only: [], () => {
      tasks.map_index(4, i => match i {
        0 | 1 => bank.reinstate(withdrawn[i])
        2 => bank.amend(open, `{"showings":50}`)
        else => bank.post_offer(loan(40, 0, 9))
      })
    })

    refused = replies.filter(reply => reply.status() >= 300)
    expect refused.map(reply => reply.text_at("error")) == ["no_room", "no_room"]
    expect bank.room_for(loan(1, 0, 9)) == 10
  })
}

test "offers that are reinstated at the same time don't both get the brand's last place" {
  with_server(() => {
    bank = small_bank()
    ids = List.filled_by(60, _ => bank.promise(loan(1, 0, 9)))
    for id in ids[..2] { bank.withdraw(id) }
    _ = bank.promise(loan(1, 0, 9))
    replies = simulate(only: [], () => tasks.map_index(2, i => bank.reinstate(ids[i])))
    expect replies.filter(reply => reply.status() != 200).map(refusal) == ["409 over_quota"]
  })
}

test "managers who reinstate one offer while it's being shown both get it, and no count is lost" {
  with_server(() => {
    bank = small_bank()
    id = bank.promise(loan(100, 0, 9))
    bank.withdraw(id)
    seen = simulate(only: [], () => {
      tasks.map_index(4, i => {
        if i >= 2 { return shows(bank, "reader-{i}", id) }
        expect bank.reinstate(id).text_at("status") == "running"
        shows(bank, "reader-{i}", id)
      })
    })

    expect seen[0] and seen[1] and bank.delivered(id) == seen.count(is_shown => is_shown)
  })
}

test "whatever fails, a retry with the same key reinstates once, and undoes no later withdrawal" {
  with_server(() => {
    bank = small_bank()
    id = bank.promise(loan(100, 0, 9))
    bank.withdraw(id)
    retrying = Bank { ..bank, manager: bank.manager.with_header("idempotency-key", "k") }
    _ = simulate(() => retrying.reinstate(id))
    first = retrying.reinstate(id)
    expect first.text_at("status") == "running" and shows(bank, "reader-0", id)

    bank.withdraw(id)
    expect retrying.reinstate(id).body == first.body and not shows(bank, "reader-1", id)
    _ = bank.promise(loan(90, 0, 9))
    expect retrying.reinstate(id).body == first.body
  })
}

test "a retry of a reinstatement that changed nothing doesn't undo a later withdrawal" {
  with_server(() => {
    bank = small_bank()
    id = bank.promise(loan(10, 0, 9))
    retrying = Bank { ..bank, manager: bank.manager.with_header("idempotency-key", "k") }
    expect retrying.reinstate(id).status() == 200
    bank.withdraw(id)
    expect retrying.reinstate(id).status() == 200
    expect bank.manager.get("/offers/{id}").text_at("status") == "withdrawn"
  })
}

test "an offer that isn't there gets 404, even with a key that's been used" {
  with_server(() => {
    bank = small_bank()
    retrying = Bank { ..bank, manager: bank.manager.with_header("idempotency-key", "k") }
    _ = retrying.promise(loan(10, 0, 9))
    expect retrying.reinstate("missing").status() == 404
    expect retrying.set_showings("missing", 5).status() == 404
  })
}
