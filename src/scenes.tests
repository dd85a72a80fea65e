// Helpers for the tests that run the real server on a simulated network, disk and clock.
import json
import server/scenarios { TestClient, as_user }
import ./main

const operator_token = "a-token-for-the-operator-in-tests"

// The clock starts on Monday 2027-03-01, just after 09:00 UTC.
pub fn with_server(scene: fn()) {
  scenarios.run(main.main, settings: ["OPERATOR_TOKENS=olga:{operator_token}"], scene)
}

pub fn operator() -> TestClient {
  as_user("operator").with_header("authorization", "Bearer {operator_token}")
}

// Returns a client who holds a new key, and that key's id.
pub fn new_key(brand: Str, role: Str) -> (TestClient, Text) {
  label = "{brand} {role}"
  body = json.object().put("role", role).put("label", label).finish()
  reply = operator().post("/brands/{brand}/keys", body)
  (as_user(label).with_login(reply, token_at: "token"), reply.text_at("id"))
}

pub data Bank { manager: TestClient, app: TestClient }

pub fn new_bank(id: Str) -> Bank {
  body = json.object().put("id", id).put("name", "{id} bank").finish()
  expect operator().post("/brands", body).status() == 201
  Bank { manager: new_key(id, "manager").0, app: new_key(id, "app").0 }
}
