import json
import tasks
import server/scenarios { move_clock }
import ../names { Names }
import ../offer { Audience, Terms }
import ../reader { OptOuts }
import ../samples { day, loan, loan_for, next_week, sample_offer }
import ../scenes { evening_bank, new_bank, offer_body, refusal, titles, with_server }

with scenarios

test "a manager posts an offer, reads it back and withdraws it" {
  with_server(() => {
    bank = new_bank("north")
    bank.add_regulars("reader", 1, [])
    terms = sample_offer("loans", 5).terms
    id = bank.promise(terms)
    listed = bank.manager.get("/offers")
    expect listed.json_at("offers.0.terms") == json.encode(terms)
    expect listed.text_at("offers.0.status") == "running"

    expect new_bank("south").try_withdraw(id).status() == 404
    for _ in 0..2 { bank.withdraw(id) }

    expect bank.manager.get("/offers/{id}").text_at("status") == "withdrawn"
  })
}

test "offers are listed newest first, a page at a time, with the withdrawn ones" {
  with_server(() => {
    bank = evening_bank()
    ids = List.filled_by(3, _ => bank.promise(loan(1, 1, 7)))
    bank.withdraw(ids[1])

    first = bank.manager.get("/offers?limit=2")
    expect first.int_at("offers.size") == 2
    expect [0, 1].map(i => first.text_at("offers.{i}.id")) == [ids[2], ids[1]]
    expect [0, 1].map(i => first.text_at("offers.{i}.status")) == ["scheduled", "withdrawn"]

    second = bank.manager.get("/offers?limit=2&from={first.text_at("next")}")
    expect second.int_at("offers.size") == 1 and second.text_at("offers.0.id") == ids[0]
    expect not second.body.contains(`"next"`)
    for limit in [0, 201] {
      expect bank.manager.get("/offers?limit={limit}").status() == 400
    }
  })
}

test "an offer that's delivered and then withdrawn says so, but has stopped" {
  with_server(() => {
    bank = evening_bank()
    id = bank.promise(loan(1, 0, 0))
    pages = bank.visit("reader-0")
    expect titles(bank.load(pages, 1)) == "5 4 loans 3 2 1"

    expect bank.try_withdraw(id).text_at("status") == "delivered"
    expect titles(bank.load(pages, 1)) == "5 4 3 2 1"
    expect refusal(bank.set_showings(id, 2)) == "409 ended"
    expect refusal(bank.remedies(id)) == "409 ended"
  })
}

test "an offer that fell short can't be passed off as withdrawn" {
  with_server(() => {
    bank = new_bank("north")
    bank.add_regulars("reader", 1, [])
    id = bank.promise(sample_offer("loans", 5).terms)
    move_clock(24h * 10)
    expect bank.try_withdraw(id).status() == 409
    expect bank.manager.get("/offers/{id}").text_at("status") == "fell_short"
  })
}

test "dates that are past, far off or backward are refused" {
  with_server(() => {
    bank = new_bank("north")
    bank.add_regulars("reader", 1, [])
    body = offer_body(sample_offer("loans", 5).terms)
    status_with = [(0, -1), (0, 10), (9, 181), (9, 180)].map(((from, to)) => {
      bank.manager.post("/offers", body.replace("{day(from)}", "{day(to)}")).status()
    })

    expect status_with == [400, 400, 400, 201]
    expect bank.manager.post("/offers", body.replace("{day(9)}", "9999-12-31")).status() == 400
  })
}

test "a new offer is refused for its dates, then for the brand's quota, and then for room" {
  with_server(() => {
    bank = evening_bank()
    ids = List.filled_by(60, _ => bank.promise(loan(1, 1, 7)))
    expect refusal(bank.post_offer(loan(1_000, -1, 7))) == "400 bad_dates"
    expect refusal(bank.post_offer(loan(1_000, 1, 181))) == "400 bad_dates"
    expect refusal(bank.post_offer(loan(1_000, 1, 7))) == "409 over_quota"

    bank.withdraw(ids[0])
    expect refusal(bank.post_offer(loan(1_000, 1, 7))) == "409 no_room 11"
  })
}

test "overlapping audiences share their room" {
  with_server(() => {
    bank = new_bank("north")
    expect bank.room_for(loan_for([], 1)) == 0

    // Over the ten days, students open 20 pages and savers 30.
    bank.add_regulars("student", 2, ["students"])
    bank.add_regulars("saver", 3, ["savers"])
    broad = bank.promise(loan_for([], 35))
    expect bank.room_for(loan_for(["students"], 1)) == 15
    expect bank.post_offer(loan_for(["students"], 16)).status() == 409
    _ = bank.promise(loan_for(["students"], 15))
    expect bank.room_for(loan_for(["savers"], 1)) == 0

    // Another category has the page's second place, and then the pages are full.
    _ = bank.promise(sample_offer("cards", 50).terms)
    expect bank.room_for(sample_offer("travel", 1).terms) == 0

    bank.withdraw(broad)
    expect bank.room_for(loan_for(["savers"], 1)) == 30
    opt_outs = `{"everything":false,"partners":[],"categories":["loans"]}`
    expect bank.set_opt_outs("saver-0", opt_outs).status() == 200
    expect bank.room_for(loan_for(["savers"], 1)) == 20
  })
}

test "a promise that's short blocks only the offers that would take from it" {
  with_server(() => {
    bank = new_bank("north")
    bank.add_regulars("student", 2, ["students"])
    _ = bank.promise(loan_for(["students"], 20))
    bank.add_reader("student-0", ["savers"])
    expect bank.room_for(loan_for(["students"], 1)) == 0
    _ = bank.promise(loan_for([], 10))
  })
}

test "managers who post at the same time don't get the same room" {
  with_server(() => {
    bank = new_bank("north")
    bank.add_regulars("reader", 1, [])
    statuses = simulate(only: [], () => {
      tasks.map_index(3, _ => bank.post_offer(loan_for([], 4)).status())
    })

    expect statuses.sorted() == [201, 201, 409] and bank.room_for(loan_for([], 1)) == 2
  })
}

test "whatever fails, a retry with the same key makes one promise, and isn't refused for it" {
  with_server(() => {
    bank = new_bank("north")
    bank.add_regulars("reader", 1, [])
    manager = bank.manager.with_header("idempotency-key", "k")
    body = offer_body(loan_for([], 10))
    first = simulate(() => manager.post("/offers", body))
    retry = manager.post("/offers", body)
    expect retry.status() == 201 and manager.get("/offers").int_at("offers.size") == 1
    if first.end is :status(201) { expect first.text_at("id") == retry.text_at("id") }
  })
}

test "one tester's page before the launch takes no room away" {
  with_server(() => {
    bank = new_bank("north")
    bank.add_daily("reader", 1_000, [], -7)
    expect bank.room_for(next_week([])) == 7_000
    bank.add_daily("tester", 1, [], -30, -30)
    expect bank.room_for(next_week([])) == 7_000
  })
}

test "staff who used the feed before the launch add to the room" {
  with_server(() => {
    bank = new_bank("north")
    bank.add_daily("reader", 1_000, [], -14)
    bank.add_regulars("staff", 5, [])
    expect bank.room_for(next_week([])) == 7_035
  })
}

test "steady readers leave room for all their pages" {
  with_server(() => {
    bank = new_bank("north")
    bank.add_regulars("reader", 1_000, [])
    expect bank.room_for(next_week([])) == 7_000
  })
}

test "readers who come once a month are all counted on" {
  with_server(() => {
    bank = new_bank("north")
    for number in -28..0 { bank.add_daily("day{number}", 10, [], number, number) }
    expect bank.room_for(Terms { ..next_week([]), ends: day(28), max_per_reader: 1 }) == 280
  })
}

test "students who stopped coming have no room, though the savers still come" {
  with_server(() => {
    bank = new_bank("north")
    bank.add_regulars("saver", 1_000, ["savers"])
    bank.add_daily("student", 50, ["students"], -28, -15)
    expect bank.room_for(next_week(["students"])) == 0
    expect 6_790 <= bank.room_for(next_week(["savers"])) <= 7_000
  })
}

test "the savers' pages aren't promised twice when the students have stopped" {
  with_server(() => {
    bank = new_bank("north")
    bank.add_regulars("saver", 100, ["savers"])
    bank.add_daily("student", 100, ["students"], -28, -8)
    for_savers = bank.room_for(next_week(["savers"]))
    _ = bank.promise(next_week(["savers"], for_savers))
    expect for_savers + bank.room_for(next_week([])) <= 798
  })
}

test "a post, an offer and opt-outs are taken at all of their limits at once" {
  with_server(() => {
    bank = new_bank("north")
    longest: Names = List.filled_by(200, number => number.zero_pad(64))
    others: Names = List.filled_by(200, number => (200 + number).zero_pad(64))
    bank.add_regulars("reader", 1, longest)

    // Many clients escape all but ASCII, which makes 12 bytes of an emoji.
    emoji = `\ud83d\ude00`
    text = `"title":"TITLE","body":"BODY"`
      .replace("TITLE", emoji.repeat(200))
      .replace("BODY", emoji.repeat(5_000))
    expect bank.manager.post("/posts", "\{{text}}").status() == 201

    audience = Audience { all_of: longest, any_of: longest, none_of: others }
    terms = json.encode(Terms { ..loan_for([], 1), audience })
    expect bank.manager.post("/offers", "\{{text},\"terms\":{terms}}").status() == 201

    opt_outs = OptOuts { everything: false, partners: longest, categories: others }
    expect bank.set_opt_outs("reader-0", json.encode(opt_outs)).status() == 200
  })
}
