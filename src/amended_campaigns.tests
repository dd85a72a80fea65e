// Whole campaigns with amendments, played on the real server with its hourly reviews.
import json
import tasks
import server/scenarios { Reply, kill, start, wait }
import ./offer { Terms }
import ./samples { day, loan }
import ./scenes { Bank, new_bank, refusal }
import ./served_campaigns { play, who_sees, with_brand }

with scenarios

fn set_end(bank: Bank, id: Str, last: Int) -> Reply {
  bank.amend(id, json.object().put("ends", day(last)).finish())
}

fn set_both(bank: Bank, id: Str, showings: Int, last: Int) -> Reply {
  bank.amend(id, json.object().put("showings", showings).put("ends", day(last)).finish())
}

test "an offer that's topped up is shown evenly on the days that are left" {
  set_time_limit(120s)
  with_brand(bank => {
    id = bank.promise(loan(100, 0, 9))
    expect play(bank, 5, id).sum() == 50
    expect refusal(bank.set_showings(id, 551)) == "409 no_room 550"
    expect bank.record(id).int_at("amendments.size") == 0
    expect bank.set_showings(id, 300).status() == 200

    record = bank.record(id)
    expect record.int_at("amendments.size") == 1
    expect record.text_at("amendments.0.by") == "north manager"
    expect ["delivered", "before.showings", "after.showings"].map(
      field => record.int_at("amendments.0.{field}")
    ) == [50, 100, 300]

    kill()
    start([])
    expect play(bank, 5, id) == List.filled(5, 50) and bank.record(id).body == record.body
  })
}

test "an offer that's extended doesn't go dark" {
  set_time_limit(120s)
  with_brand(bank => {
    id = bank.promise(loan(100, 0, 9))
    _ = play(bank, 5, id)
    expect set_end(bank, id, 29).status() == 200
    expect play(bank, 25, id) == List.filled(25, 2)
  })
}

test "an amendment and a new offer can't both have the last of the room" {
  with_brand(bank => {
    id = bank.promise(loan(400, 1, 5))
    _ = bank.promise(loan(450, 6, 10))
    expect refusal(bank.set_showings(id, 501)) == "409 no_room 500"
    expect refusal(set_both(bank, id, 551, 10)) == "409 no_room 550"

    replies = simulate(only: [], () => {
      tasks.map_index(2, i => {
        if i == 0 { return set_both(bank, id, 550, 10) }
        bank.post_offer(loan(150, 1, 10))
      })
    })

    if replies[0].status() == 200 {
      expect refusal(replies[1]) == "409 no_room 0"
    } else {
      expect replies[1].status() == 201 and refusal(replies[0]) == "409 no_room 400"
    }
  })
}

fn warnings_after_review(bank: Bank) -> Int {
  wait(1h)
  bank.warning_count()
}

test "rivals that opt-outs left short are mended by a lower promise and a later end" {
  set_time_limit(120s)
  with_brand(bank => {
    (a, b) = (bank.promise(loan(750, 1, 10)), bank.promise(loan(250, 1, 10)))
    for i in 0..40 { bank.opt_out("reader-{i}") }

    expect warnings_after_review(bank) == 2
    expect bank.remedies(a).body == "\{\"showings\":350,\"ends\":\"{day(17)}\"}"
    expect bank.remedies(b).body == "\{\"showings\":null,\"ends\":\"{day(15)}\"}"

    expect refusal(set_end(bank, a, 16)) == "409 no_room 710"
    expect bank.set_showings(a, 700).status() == 200 and warnings_after_review(bank) == 2
    expect set_end(bank, a, 16).status() == 200 and warnings_after_review(bank) == 0

    wait(21h)
    expect play(bank, 16, a).sum() == 700 and bank.delivered(b) == 250
  })
}

test "an offer that's delivered is topped up, and its readers' showings carry over" {
  set_time_limit(120s)
  with_brand(bank => {
    id = bank.promise(Terms { ..loan(200, 0, 1), max_per_reader: 2 })
    wait(9h)
    var seen = who_sees(bank, id)
    wait(24h)
    seen += who_sees(bank, id)
    wait(3h)
    expect bank.manager.get("/offers/{id}").text_at("status") == "delivered"
    expect refusal(set_both(bank, id, 201, 9)) == "409 no_room 200"

    changes = json.object().put("showings", 300).put("ends", day(9)).put("max_per_reader", 3)
    expect bank.amend(id, changes.finish()).text_at("status") == "running"
    wait(21h)
    for _ in 2..=9 {
      seen += who_sees(bank, id)
      wait(24h)
    }

    for reader in 0..100 { expect seen.count(each => each == reader) == 3 }
  })
}

test "a reader who's over a lowered limit keeps her pages, and gets no new showing" {
  with_brand(bank => {
    id = bank.promise(loan(50, 0, 0))
    wait(8h)
    anns = bank.visit("reader-0")
    for number in 1..=3 { expect bank.load(anns, number).contains(id) }
    expect refusal(bank.set_showings(id, 2)) == "409 already_delivered"

    once_each = `{"showings":103,"max_per_reader":1,"max_per_reader_per_day":1}`
    expect refusal(bank.amend(id, once_each)) == "409 no_room 102"
    expect bank.amend(id, once_each.replace("103", "102")).status() == 200
    for number in 1..=3 { expect bank.load(anns, number).contains(id) }
    expect bank.delivered(id) == 3

    wait(1h)
    expect not who_sees(bank, id).has(0) and bank.delivered(id) == 102
  })
}

test "an offer that's narrowed goes to its new audience alone" {
  set_time_limit(120s)
  with_brand(bank => {
    id = bank.promise(loan(500, 1, 10))
    expect refusal(bank.amend(id, `{"audience":{"all_of":["students"]}}`)) == "409 no_room 300"
    expect bank.amend(id, `{"audience":{"all_of":["students"]},"showings":300}`).status() == 200

    var seen = List<Int>()
    wait(9h)
    for _ in 0..=10 {
      seen += who_sees(bank, id)
      wait(24h)
    }

    expect seen.size == 300 and seen.all(reader => reader < 30) and bank.delivered(id) == 300
  })
}

test "one of 60 offers is amended by its own managers alone, until it's withdrawn" {
  with_brand(bank => {
    id = List.filled_by(60, _ => bank.promise(loan(10, 0, 9)))[0]
    for _ in 0..2 { expect bank.set_showings(id, 11).status() == 200 }
    expect bank.record(id).int_at("amendments.size") == 1
    expect bank.amend(id, `{"partner":"other"}`).status() == 400
    expect refusal(bank.amend(id, json.object().put("starts", day(1)).finish())) == "400 bad_dates"
    expect refusal(set_end(bank, id, 181)) == "400 bad_dates"

    for (manager, status) in [(bank.app, 403), (new_bank("south").manager, 404)] {
      other = Bank { ..bank, manager }
      for reply in [other.set_showings(id, 12), other.record(id), other.remedies(id)] {
        expect reply.status() == status
      }
    }

    bank.withdraw(id)
    expect refusal(bank.set_showings(id, 12)) == "409 ended"
    expect refusal(bank.remedies(id)) == "409 ended"
    expect bank.record(id).int_at("amendments.size") == 1
  })
}
