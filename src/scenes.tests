// What the tests that run the real server share.
import json
import server/scenarios { Reply, TestClient, as_user, becomes_true, peer_address }
import ./main

pub const token = "a-token-for-the-tests"

pub fn with_server(scene: fn()) {
  settings: [Str] = ["OPERATOR_TOKENS=ann:{token}", "UPSTREAMS={peer_address("live")}"]
  scenarios.run(main.main, settings: settings, scene)
}

pub fn operator() -> TestClient {
  as_user("ann").with_header("authorization", "Bearer {token}")
}

// Replays session s1 of the recording "monday". A request's key is its path's second segment.
pub fn plan(upstream: Str) -> Text {
  json.object()
    .put("recording", "monday")
    .put("session", "s1")
    .put("upstream", upstream)
    .put("causal_key", ["/path/1"])
    .put("volatile", ["/body/at", "/headers/content-type"])
    .finish()
}

// The usual plan, and more members, each with a comma before it.
pub fn plan_with(members: Str) -> Text {
  plan(peer_address("live")).trim_suffix("\}") + members + "\}"
}

pub const reads_only = `,"reads_only":true`

pub fn upload(file: Str) {
  expect operator().put("/recordings/monday", file, :text).status() == 201
}

// Returns the replay's path.
pub fn start_replay(members: Str = "") -> Text {
  started = operator().post("/replays", plan_with(members))
  expect started.status() == 202
  "/replays/{started.text_at("id")}"
}

pub fn report_when_done(replay: Str) -> Reply {
  expect becomes_true(5m, () => operator().get(replay).text_at("status") != "running")
  operator().get(replay)
}
