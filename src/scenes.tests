// Helpers for the tests that run the real server on a simulated network, disk and clock.
import server/scenarios { TestClient, as_user }
import ./main

const operator_token = "a-token-for-the-operator-in-tests"

// The clock starts on Monday 2027-03-01, just after 09:00 UTC.
pub fn with_server(scene: fn()) {
  scenarios.run(main.main, settings: ["OPERATOR_TOKENS=olga:{operator_token}"], scene)
}

pub fn operator() -> TestClient {
  as_user("operator").with_header("authorization", "Bearer {operator_token}")
}
