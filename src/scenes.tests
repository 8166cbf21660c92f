// What the tests that run the real server share.
import server/scenarios { TestClient, as_user }
import ./main

const token = "a-token-for-the-tests"

pub fn with_server(scene: fn()) {
  scenarios.run(main.main, settings: ["OPERATOR_TOKENS=ann:{token}"], scene)
}

pub fn operator() -> TestClient {
  as_user("ann").with_header("authorization", "Bearer {token}")
}
