import tasks
import server/scenarios { move_clock }
import ../offer { Terms }
import ../samples { loan, sample_offer }
import ../scenes { evening_bank, new_bank, titles, with_server }

with scenarios

test "a visit pages through the posts, newest first, while posts come and go" {
  with_server(() => {
    bank = new_bank("north")
    bank.add_reader("ann", [])
    pages = bank.visit("ann")
    expect titles(bank.load(pages, 1)) == ""

    ids = bank.add_posts(12)
    expect bank.load(pages, 2).status() == 409
    first = bank.load(pages, 1)
    expect titles(first) == "12 11 10 9 8 7 6 5 4 3" and first.json_at("has_more") == "true"

    expect bank.manager.post("/posts", `{"title":"new"}`).status() == 201
    for id in ids[2..4] { expect bank.manager.delete("/posts/{id}").status() == 204 }
    second = bank.load(pages, 2)
    expect titles(second) == "2 1" and second.json_at("has_more") == "false"

    expect titles(bank.load(pages, 1)) == "new 12 11 10 9 8 7 6 5 2"
    expect titles(bank.load(pages, 2)) == "1"
    expect bank.load(pages, 0).status() == 404

    // Neither a reload nor an empty page counts as use.
    expect bank.app.get("/readers/ann").int_at("recent_pages") == 2
  })
}

test "a visit's 500th page is its last, though there are more posts" {
  set_time_limit(120s)
  with_server(() => {
    bank = evening_bank(posts: 5_001)
    pages = bank.visit("reader-0")
    for number in 1..=499 {
      expect bank.load(pages, number).json_at("has_more") == "true"
    }

    expect bank.load(pages, 500).json_at("has_more") == "false"
    expect bank.load(pages, 501).status() == 404
  })
}

test "a page with no posts has no offer, and is still new once there are some" {
  with_server(() => {
    bank = evening_bank(posts: 0)
    id = bank.promise(Terms { ..loan(10, 0, 0), partner: "loan" })
    pages = bank.visit("reader-0")
    empty = bank.load(pages, 1)
    expect titles(empty) == "" and empty.json_at("has_more") == "false" and bank.delivered(id) == 0

    _ = bank.add_posts(5)
    expect titles(bank.load(pages, 1)) == "5 4 loan 3 2 1" and bank.delivered(id) == 1
  })
}

test "a visit goes on until the reader has been away for half an hour" {
  with_server(() => {
    bank = new_bank("north")
    bank.add_reader("ann", [])
    _ = bank.add_posts(1)
    pages = bank.visit("ann")
    move_clock(29m)
    expect bank.load(pages, 1).status() == 200
    move_clock(29m)
    expect bank.visit("ann") == pages

    move_clock(31m)
    expect bank.visit("ann") != pages
    expect bank.load(pages, 1).status() == 404
  })
}

test "a look at a page with no posts keeps the visit going, so its reloads don't count" {
  with_server(() => {
    bank = new_bank("north")
    bank.add_regulars("reader", 3, [])
    _ = bank.add_posts(1)
    id = bank.promise(sample_offer("loans", 30).terms)
    pages = bank.visit("reader-0")
    expect titles(bank.load(pages, 1)) == "1 loans"
    move_clock(29m)
    expect titles(bank.load(pages, 2)) == ""

    move_clock(2m)
    expect titles(bank.load(bank.visit("reader-0"), 1)) == "1 loans" and bank.delivered(id) == 1
  })
}

test "offers sit among the posts, and no kind of reload counts them again" {
  with_server(() => {
    bank = new_bank("north")
    bank.add_regulars("reader", 3, [])
    _ = bank.add_posts(11)
    ids = ["cards", "loans"].map(name => bank.promise(sample_offer(name, 30).terms))

    pages = bank.visit("reader-0")
    first = "11 10 cards 9 8 7 6 5 loans 4 3 2"
    expect titles(bank.load(pages, 1)) == first
    expect titles(bank.load(bank.visit("reader-0"), 1)) == first
    move_clock(48h)
    expect titles(bank.load(pages, 1)) == first
    expect ids.map(id => bank.delivered(id)) == [1, 1]

    expect titles(bank.load(pages, 2)) == "1 cards loans"
    expect ids.map(id => bank.delivered(id)) == [2, 2]
  })
}

test "an opt-out or a withdrawal takes an offer off a page at once, whatever key a retry has" {
  with_server(() => {
    bank = new_bank("north")
    bank.add_regulars("reader", 3, [])
    _ = bank.add_posts(1)
    ids = ["cards", "loans"].map(name => bank.promise(sample_offer(name, 30).terms))
    retrying = bank.app.with_header("idempotency-key", "k")
    page = "{bank.visit("reader-0")}/1"
    expect titles(retrying.put(page, "")) == "1 cards loans"

    opt_outs = `{"everything":false,"partners":["cards"],"categories":[]}`
    expect bank.set_opt_outs("reader-0", opt_outs).status() == 200
    expect titles(retrying.put(page, "")) == "1 loans"
    bank.withdraw(ids[1])
    expect titles(retrying.put(page, "")) == "1"
  })
}

test "readers who race for an offer's last showing get it once between them" {
  with_server(() => {
    bank = new_bank("north")
    bank.add_regulars("reader", 3, [])
    _ = bank.add_posts(1)
    id = bank.promise(sample_offer("loans", 1).terms)
    pages = simulate(only: [], () => {
      tasks.map_index(3, i => titles(bank.load(bank.visit("reader-{i}"), 1)))
    })

    expect pages.sorted() == ["1", "1", "1 loans"] and bank.delivered(id) == 1
  })
}

// This runs many times, with a crash, a power loss or a bad disk at each write in turn.
test "whatever fails, a page that's loaded twice at once and then retried counts once" {
  with_server(() => {
    bank = new_bank("north")
    bank.add_regulars("reader", 3, [])
    _ = bank.add_posts(1)
    id = bank.promise(sample_offer("loans", 30).terms)
    pages = bank.visit("reader-0")
    replies = simulate(() => tasks.map_index(2, _ => bank.load(pages, 1)))
    for reply in replies {
      if reply.end is :status(200) {
        expect titles(reply) == "1 loans" and bank.delivered(id) == 1
      }
    }

    expect titles(bank.load(pages, 1)) == "1 loans" and bank.delivered(id) == 1
  })
}

test "an offer is spread over its days, and catches up after a quiet one" {
  with_server(() => {
    bank = new_bank("north")
    bank.add_regulars("reader", 5, [])
    _ = bank.add_posts(1)
    id = bank.promise(sample_offer("loans", 20).terms)

    var totals = List<Int>()
    for readers in [5, 5, 0, 5] {
      bank.visit_all("reader", readers)
      totals.push(bank.delivered(id))
      move_clock(24h)
    }

    expect totals == [2, 4, 4, 8]
  })
}
