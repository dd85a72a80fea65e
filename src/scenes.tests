// Helpers for the tests that run the real server on a simulated network, disk and clock.
import json { Json }
import server/scenarios { Reply, TestClient, as_user, move_clock, start }
import ./main
import ./offer { Terms, max_showings }
import ./samples { at }

const operator_token = "a-token-for-the-operator-in-tests"
const operators = "OPERATOR_TOKENS=olga:{operator_token}"

// The clock starts on Monday 2027-03-01, just after 09:00 UTC.
pub fn with_server(scene: fn()) { scenarios.run(main.main, settings: [operators], scene) }

// The same, but just after that day's midnight, so that all of day 0 can be played.
pub fn with_server_from_midnight(scene: fn()) {
  scenarios.run(main.main, autostart: false, settings: [operators], () => {
    move_clock(-9h)
    start([])
    scene()
  })
}

pub fn operator() -> TestClient {
  as_user("operator").with_header("authorization", "Bearer {operator_token}")
}

// Returns a client who holds a new key, and that key's id.
pub fn new_key(brand: Str, role: Str) -> (TestClient, Text) {
  label = "{brand} {role}"
  body = json.object().put("role", role).put("label", label).finish()
  reply = operator().post("/brands/{brand}/keys", body)
  (as_user(label).with_login(reply, token_at: "token"), reply.text_at("id"))
}

pub data Bank { manager: TestClient, app: TestClient }

pub fn new_bank(id: Str) -> Bank {
  body = json.object().put("id", id).put("name", "{id} bank").finish()
  expect operator().post("/brands", body).status() == 201
  Bank { manager: new_key(id, "manager").0, app: new_key(id, "app").0 }
}

// Adds posts titled "1", "2" and so on, and returns their ids.
pub fn Bank.add_posts(self, count: Size) -> List<Text> {
  List.filled_by(count, i => {
    @manager.post("/posts", json.object().put("title", "{i + 1}").finish()).text_at("id")
  })
}

pub fn Bank.add_reader(self, id: Str, take segments: List<Text>) {
  expect @app.put("/readers/{id}", json.object().put("segments", segments).finish()).status() == 200
}

pub const declines_everything = `{"everything":true,"partners":[],"categories":[]}`

pub fn Bank.set_opt_outs(self, reader: Str, opt_outs: Str) -> Reply {
  @app.put("/readers/{reader}/opt-outs", opt_outs)
}

// Has the reader opt out of everything.
pub fn Bank.opt_out(self, reader: Str) {
  expect @set_opt_outs(reader, declines_everything).status() == 200
}

// Opens the reader's feed, and returns the path of that visit's pages.
pub fn Bank.visit(self, reader: Str) -> Text {
  id = @app.post("/readers/{reader}/visits", "").text_at("id")
  "/readers/{reader}/visits/{id}/pages"
}

pub fn Bank.load(self, pages: Str, number: Int) -> Reply { @app.put("{pages}/{number}", "") }

// Has the readers NAME-0, NAME-1 and so on each open one page.
pub fn Bank.visit_all(self, name: Str, count: Int) {
  for i in 0..count { expect @load(@visit("{name}-{i}"), 1).status() == 200 }
}

pub fn titles(page: Reply) -> Text {
  var found = List<Text>()
  for i in 0..page.int_at("items.size") { found.push(page.text_at("items.{i}.title")) }
  found.join(" ")
}

pub data PastVisit { at: Moment, pages: Int }
pub data PastReader is Json { id: Text, segments: List<Text> = [], visits: List<PastVisit> = [] }

pub fn Bank.import_readers(self, take readers: List<PastReader>) -> Reply {
  @app.post("/reader-imports", json.object().put("readers", readers).finish())
}

// Adds readers called NAME-0, NAME-1 and so on, who each opened one page at this hour on every day
// from `first` to `last`, or just on the first few days of each week.
pub fn Bank.add_daily(
  self,
  name: Str,
  count: Size,
  take segments: List<Text>,
  first: Int,
  last: Int = -1,
  days_a_week: Int = 7,
  hour: Int = 9,
) {
  var visits = List<PastVisit>()
  for number in first..=last {
    if number.floor_mod(7) < days_a_week {
      visits.push(PastVisit { at: at(number, hour), pages: 1 })
    }
  }

  readers = List.filled_by(count, i => PastReader { id: "{name}-{i}", segments, visits })
  expect @import_readers(readers).status() == 204
}

// These have been daily for the last four weeks.
pub fn Bank.add_regulars(self, name: Str, count: Size, take segments: List<Text>) {
  @add_daily(name, count, segments, -28)
}

// Its ten readers open 100 pages in the first ten days.
pub fn small_bank() -> Bank {
  bank = new_bank("north")
  bank.add_regulars("reader", 10, [])
  _ = bank.add_posts(1)
  bank
}

// Its ten readers open a page at 23:00 every day, so today's are still to come.
pub fn evening_bank(posts: Size = 5) -> Bank {
  bank = new_bank("north")
  bank.add_daily("reader", 10, [], -28, hour: 23)
  _ = bank.add_posts(posts)
  bank
}

// The offer's title is its partner.
pub fn offer_body(terms: Terms) -> Text {
  json.object().put("title", terms.partner).put("terms", terms).finish()
}

pub fn Bank.post_offer(self, terms: Terms) -> Reply { @manager.post("/offers", offer_body(terms)) }

// Posts an offer that has to be accepted, and returns its id.
pub fn Bank.promise(self, terms: Terms) -> Text {
  reply = @post_offer(terms)
  expect reply.status() == 201
  reply.text_at("id")
}

pub fn Bank.delivered(self, offer_id: Str) -> Int {
  @manager.get("/offers/{offer_id}").int_at("delivered")
}

// Returns the most showings that an offer on these terms could be promised.
pub fn Bank.room_for(self, terms: Terms) -> Int {
  reply = @post_offer(Terms { ..terms, showings: max_showings })
  expect reply.status() == 409 and reply.text_at("error") == "no_room"
  reply.int_at("room")
}

pub fn Bank.amend(self, offer_id: Str, changes: Str) -> Reply {
  @manager.post("/offers/{offer_id}/amendments", changes)
}

pub fn Bank.set_showings(self, offer_id: Str, showings: Int) -> Reply {
  @amend(offer_id, json.object().put("showings", showings).finish())
}

pub fn Bank.record(self, offer_id: Str) -> Reply { @manager.get("/offers/{offer_id}/amendments") }

// A refusal's status and code, and its room if it has one.
pub fn refusal(reply: Reply) -> Text {
  code = reply.text_at("error")
  room = if code == "no_room" { " {reply.int_at("room")}" } else { "" }
  "{reply.status()} {code}{room}"
}

pub fn Bank.remedies(self, offer_id: Str) -> Reply { @manager.get("/offers/{offer_id}/remedies") }

pub fn Bank.try_withdraw(self, offer_id: Str) -> Reply {
  @manager.post("/offers/{offer_id}/withdrawal", "")
}

pub fn Bank.withdraw(self, offer_id: Str) { expect @try_withdraw(offer_id).status() == 200 }

pub fn Bank.reinstate(self, offer_id: Str) -> Reply {
  @manager.post("/offers/{offer_id}/reinstatement", "")
}

pub fn Bank.warning_count(self) -> Int { @manager.get("/warnings").int_at("warnings.size") }
