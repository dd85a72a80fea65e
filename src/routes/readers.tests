import json
import server/scenarios { TestClient }
import ../samples { at }
import ../scenes { declines_everything, evening_bank, new_bank, refusal, with_server }

with scenarios

test "a reader's opt-outs outlast a change of segments" {
  with_server(() => {
    app = new_bank("north").app
    opt_outs = `{"everything":false,"partners":["acme"],"categories":["loans"]}`
    expect app.put("/readers/ann/opt-outs", opt_outs).status() == 404
    expect app.put("/readers/ann", `{"segments":["students"]}`).status() == 200
    expect app.put("/readers/ann/opt-outs", opt_outs).status() == 200
    expect app.put("/readers/ann", `{"segments":["savers"]}`).status() == 200

    ann = app.get("/readers/ann")
    expect ann.json_at("segments") == `["savers"]` and ann.json_at("opt_outs") == opt_outs
  })
}

test "opt-outs that are incomplete, or spelled so as never to match, are refused" {
  with_server(() => {
    app = new_bank("north").app
    expect app.put("/readers/ann", `{"segments":[]}`).status() == 200
    for body in [
      `{"partners":["acme"]}`,
      `{"everything":false,"partners":["Acme"],"categories":[]}`,
    ] {
      expect app.put("/readers/ann/opt-outs", body).status() == 400
    }
  })
}

fn import_of(visited_at: Str) -> Text {
  `{"readers":[{"id":"ann","segments":["savers"],"visits":[{"at":"AT","pages":3}]}]}`.replace(
    "AT",
    visited_at,
  )
}

test "an import replaces past use and keeps opt-outs" {
  with_server(() => {
    bank = new_bank("north")
    app = bank.app
    for _ in 0..2 {
      expect app.post("/reader-imports", import_of("2027-02-20T10:00:00Z")).status() == 204
      expect app.get("/readers/ann").int_at("recent_pages") == 3
    }

    bank.opt_out("ann")
    expect app.post("/reader-imports", import_of("2027-03-02T10:00:00Z")).status() == 400
    expect app.post("/reader-imports", import_of("2026-02-20T10:00:00Z")).status() == 204
    ann = app.get("/readers/ann")
    expect ann.int_at("recent_pages") == 0 and ann.json_at("opt_outs") == declines_everything
  })
}

test "an import that's too long, or has a visit in the future, adds none of its readers" {
  with_server(() => {
    bank = evening_bank()
    readers = List.filled_by(1_001, number => scenes.PastReader { id: "new-{number}" })
    expect bank.import_readers(readers).status() == 400
    expect bank.app.get("/readers/new-0").status() == 404

    var pair = copy readers[..2]
    pair[1].visits = [scenes.PastVisit { at: at(1, 9), pages: 1 }]
    expect refusal(bank.import_readers(pair)) == "400 future_visit"
    expect bank.app.get("/readers/new-0").status() == 404

    expect bank.import_readers(readers[..1_000]).status() == 204
  })
}

fn import_reader(app: TestClient, id: Str) -> Int {
  reader = json.object().put("id", id).put("segments", ["savers"]).put("visits", List<Int>())
  app.post("/reader-imports", `{"readers":[READER]}`.replace("READER", reader.finish())).status()
}

test "a reader whose id has a slash can opt out and open the feed" {
  with_server(() => {
    bank = new_bank("north")
    expect import_reader(bank.app, "q83v/Zw==") == 204
    bank.opt_out("q83v%2FZw==")
    expect bank.load(bank.visit("q83v%2FZw=="), 1).status() == 200
  })
}

test "an import takes just the ids that a path can name" {
  with_server(() => {
    app = new_bank("north").app
    ascii = List.filled_by(128, code => "{Char(u8(code))}")
    for odd in ascii + ["..", "%2F", "é", "\u{85}", "x".repeat(128), "é".repeat(65)] {
      for id in [odd, "a{odd}b", "a/{odd}/b", "{odd}/a", "a/{odd}", "..{odd}a", "a{odd}."] {
        path = "/readers/{id.percent_encode()}"
        if import_reader(app, id) == 204 {
          expect app.get(path).text_at("id") == id
        } else {
          expect 400 <= app.put(path, `{"segments":[]}`).status() <= 404
        }
      }
    }
  })
}
