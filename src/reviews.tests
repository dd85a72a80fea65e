import server/scenarios { becomes_true, checkpoint, kill, move_clock, start, wait }
import ./samples { at, day, loan, loan_for, next_week }
import ./scenes { new_bank, with_server }
import ./state { Brand }
import ./states { north, put_offer }

with scenarios

// Moves on to just after 09:00, by when that hour's review has run.
fn next_morning() {
  move_clock(24h)
  wait(5s)
}

test "a promise that readers keep up with is delivered in full, with no warning" {
  with_server(() => {
    bank = new_bank("north")
    bank.add_regulars("reader", 3, [])
    _ = bank.add_posts(1)
    id = bank.promise(loan_for([], 30))
    for _ in 0..10 {
      bank.visit_all("reader", 3)
      next_morning()
      expect bank.warning_count() == 0
    }

    offer = bank.manager.get("/offers/{id}")
    expect offer.int_at("delivered") == 30 and offer.text_at("status") == "delivered"
  })
}

test "managers are warned while there's still time, when visits fall off" {
  with_server(() => {
    bank = new_bank("north")
    bank.add_regulars("reader", 5, [])
    _ = bank.add_posts(1)
    id = bank.promise(loan_for([], 40))
    since = checkpoint()

    // One reader in five now comes. The first day of that leaves just enough room.
    bank.visit_all("reader", 1)
    next_morning()
    expect bank.warning_count() == 0

    bank.visit_all("reader", 1)
    next_morning()
    warnings = bank.manager.get("/warnings")
    expect warnings.text_at("warnings.0.offer") == id
    expect warnings.int_at("warnings.0.likely_short_by") == 6  // 38 are owed, and 40 pages at 81%.
    expect since.was_logged("6 showings short")

    kill()
    start([])
    next_morning()
    later = bank.manager.get("/warnings")
    expect later.text_at("warnings.0.since") == warnings.text_at("warnings.0.since")
    expect later.int_at("warnings.0.likely_short_by") > 6
  })
}

test "opt-outs raise a warning for rivals, which lasts until there is room again" {
  with_server(() => {
    bank = new_bank("north")
    bank.add_regulars("reader", 2, [])
    ids = [10, 10].map(showings => bank.promise(loan_for([], showings)))
    bank.opt_out("reader-0")
    move_clock(1h)
    expect becomes_true(5s, () => bank.warning_count() == 2)
    expect bank.manager.get("/warnings").text_at("warnings.0.rivals.0") == ids[1]
    expect new_bank("south").warning_count() == 0 and bank.app.get("/warnings").status() == 403

    // Today's visit at 09:00 didn't come, so the other offer is still one short.
    bank.withdraw(ids[1])
    wait(5s)
    warnings = bank.manager.get("/warnings")
    expect warnings.int_at("warnings.size") == 1
    expect warnings.int_at("warnings.0.likely_short_by") == 1

    bank.add_regulars("newcomer", 1, [])
    move_clock(1h)
    expect becomes_true(5s, () => bank.warning_count() == 0)
  })
}

test "a warning shrinks with each showing, and goes with the last, before the next review" {
  with_server(() => {
    bank = new_bank("north")
    bank.add_regulars("student", 2, ["students"])
    _ = bank.add_posts(1)
    _ = bank.promise(Terms { ..loan_for(["students"], 2), ends: day(0) })
    move_clock(1h)
    expect becomes_true(5s, () => bank.warning_count() == 1)
    expect bank.manager.get("/warnings").int_at("warnings.0.likely_short_by") == 2

    // The students come an hour later than usual.
    bank.visit_all("student", 1)
    expect bank.manager.get("/warnings").int_at("warnings.0.likely_short_by") == 1
    bank.visit_all("student", 2)
    expect bank.warning_count() == 0
  })
}

test "an offer that has ended stays ended if the clock goes back" {
  with_server(() => {
    bank = new_bank("north")
    bank.add_regulars("reader", 1, [])
    _ = bank.add_posts(1)
    id = bank.promise(loan_for([], 5))
    move_clock(24h * 10)
    wait(5s)
    move_clock(-48h)
    bank.visit_all("reader", 1)
    offer = bank.manager.get("/offers/{id}")
    expect offer.int_at("delivered") == 0 and offer.text_at("status") == "fell_short"
    expect bank.warning_count() == 0
  })
}

test "importing a tester's page from before the launch raises no warning" {
  with_server(() => {
    bank = new_bank("north")
    bank.add_daily("reader", 1_000, [], -7)
    _ = bank.promise(next_week([], 5_000))
    bank.add_daily("tester", 1, [], -30, -30)
    move_clock(1h)
    wait(5s)
    expect bank.warning_count() == 0
  })
}

test "an offer whose students stop coming is warned about as soon with savers as without" {
  savers = each(0, 100)
  with_server(() => {
    bank = new_bank("north")
    _ = bank.add_posts(10)
    bank.add_regulars("saver", savers, ["savers"])
    bank.add_regulars("student", 10, ["students"])
    _ = bank.promise(Terms {
      ..loan_for(["students"], 40),
      ends: day(13),
      max_per_reader_per_day: 1,
    })

    var counts = List<Int>()
    for _ in 0..7 {
      bank.visit_all("saver", savers)
      next_morning()
      counts.push(bank.warning_count())
    }

    expect bank.manager.get("/warnings").int_at("warnings.0.likely_short_by") == 40
    expect counts == [0, 0, 0, 0, 1, 1, 1]
  })
}

test "a long offer leaves a one-day offer its pages, even after a crash that morning" {
  with_server(() => {
    bank = new_bank("north")
    bank.add_daily("reader", 50, [], -28, days_a_week: 5)
    _ = bank.add_posts(10)
    ids = [loan(500, 5, 32), loan(30, 7, 7)].map(terms => bank.promise(terms))
    for number in 0..7 {
      if number < 5 { bank.visit_all("reader", 50) }
      next_morning()
      expect bank.warning_count() == 0
    }

    kill()
    start([])
    bank.visit_all("reader", 50)
    expect ids.map(id => bank.delivered(id)) == [20, 30]
  })
}

test "a review that began before an amendment isn't applied to the new terms" {
  (reviewed, lowered) = (loan_for([], 100), loan_for([], 10))
  outlook = Outlook { made_at: at(0, 9), shortfall: none, needed_by_tonight: 100 }
  var state = State {}, tx = saved_state.fake_tx("", at(0, 9), 0), found = Map<Text, Finding>()
  for (id, terms) in [("kept", reviewed), ("amended", lowered)] {
    put_offer(edit state, Offer { id, terms })
    found[id] = Finding { terms: reviewed, outlook }
  }

  save_review(edit state, edit tx, "north", found)
  expect north().offer(state, "kept").outlook == outlook
  expect north().offer(state, "amended").outlook is none
}

test "an amendment is followed by a review, which warns or clears the offer's rivals too" {
  with_server(() => {
    bank = new_bank("north")
    bank.add_regulars("reader", 2, [])
    ids = [10, 10].map(showings => bank.promise(loan_for([], showings)))
    bank.opt_out("reader-0")
    expect bank.amend(ids[0], `{"showings":5}`).status() == 200
    expect becomes_true(5s, () => bank.warning_count() == 2)

    expect bank.amend(ids[1], `{"showings":5}`).status() == 200
    expect becomes_true(5s, () => bank.warning_count() == 0)
  })
}

test "the hourly review makes just the withdrawals final that are too late to undo" {
  var state = State {}, tx = saved_state.fake_tx("", at(1, 9), 0)
  state.brands.put("north", Brand { name: "North" })
  for (id, hour, last_day) in [("in-time", 9, 1), ("late", 8, 1), ("over", 23, 0)] {
    offer = Offer { id, terms: loan(5, 0, last_day), stage: :reinstatable(at(0, hour)) }
    put_offer(edit state, offer)
  }

  start_hour(edit state, edit tx)
  expect ["in-time", "late", "over"].map(id => north().offer(state, id).stage)
    == [:reinstatable(at(0, 9)), :withdrawn, :withdrawn]
}
