// Helpers for the tests that run the real server on a simulated network, disk and clock.
import json
import server/scenarios { Reply, TestClient, as_user }
import ./main

const operator_token = "a-token-for-the-operator-in-tests"

// The clock starts on Monday 2027-03-01, just after 09:00 UTC.
pub fn with_server(scene: fn()) {
  scenarios.run(main.main, settings: ["OPERATOR_TOKENS=olga:{operator_token}"], scene)
}

pub fn operator() -> TestClient {
  as_user("operator").with_header("authorization", "Bearer {operator_token}")
}

// Returns a client who holds a new key, and that key's id.
pub fn new_key(brand: Str, role: Str) -> (TestClient, Text) {
  label = "{brand} {role}"
  body = json.object().put("role", role).put("label", label).finish()
  reply = operator().post("/brands/{brand}/keys", body)
  (as_user(label).with_login(reply, token_at: "token"), reply.text_at("id"))
}

pub data Bank { manager: TestClient, app: TestClient }

pub fn new_bank(id: Str) -> Bank {
  body = json.object().put("id", id).put("name", "{id} bank").finish()
  expect operator().post("/brands", body).status() == 201
  Bank { manager: new_key(id, "manager").0, app: new_key(id, "app").0 }
}

// Adds posts titled "1", "2" and so on, and returns their ids.
pub fn Bank.add_posts(self, count: Size) -> List<Text> {
  List.filled_by(count, i => {
    @manager.post("/posts", json.object().put("title", "{i + 1}").finish()).text_at("id")
  })
}

pub fn Bank.add_reader(self, id: Str, take segments: List<Text>) {
  expect @app.put("/readers/{id}", json.object().put("segments", segments).finish()).status() == 200
}

// Opens the reader's feed, and returns the path of that visit's pages.
pub fn Bank.visit(self, reader: Str) -> Text {
  id = @app.post("/readers/{reader}/visits", "").text_at("id")
  "/readers/{reader}/visits/{id}/pages"
}

pub fn Bank.load(self, pages: Str, number: Int) -> Reply { @app.put("{pages}/{number}", "") }

pub fn titles(page: Reply) -> Text {
  var found = List<Text>()
  for i in 0..page.int_at("items.size") { found.push(page.text_at("items.{i}.title")) }
  found.join(" ")
}
