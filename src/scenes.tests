// What the tests that run the real server share.
import json
import server/scenarios { Reply, TestClient, as_user, becomes_true, peer_address }
import ./exchange { Exchange }
import ./main
import ./recording_file
import ./samples { PlanBody, recorder_body }

pub const token = "a-token-for-the-tests"

pub fn with_server(scene: fn()) {
  settings: [Str] = ["OPERATOR_TOKENS=ann:{token}", "UPSTREAMS={peer_address("live")}"]
  scenarios.run(main.main, settings: settings, scene)
}

pub fn operator() -> TestClient {
  as_user("ann").with_header("authorization", "Bearer {token}")
}

pub fn set_recorder(name: Str, is_on: Bool = true, peer: Str = "live") -> Reply {
  operator().put("/recorders/{name}", recorder_body(peer_address(peer), is_on))
}

pub fn turn_on(name: Str) { expect set_recorder(name).status() == 200 }

pub fn turn_off(name: Str) { expect set_recorder(name, is_on: false).status() == 200 }

pub fn upload(file: Str) {
  expect operator().put("/recordings/monday", file, :text).status() == 201
}

pub fn upload_session(session: [Exchange]) {
  upload(session.map(it => recording_file.line_for("s1", it)).join(""))
}

// Gives a plan the fake upstream, unless it names another.
pub fn with_upstream(plan: PlanBody) -> PlanBody {
  PlanBody { ..plan, upstream: plan.upstream else peer_address("live") }
}

pub fn post_plan(plan: PlanBody, query: Str = "") -> Reply {
  operator().post("/replays{query}", json.encode(with_upstream(plan)))
}

// Returns the replay's path.
pub fn start_replay(plan: PlanBody = PlanBody {}) -> Text {
  started = post_plan(plan)
  expect started.status() == 202
  "/replays/{started.text_at("id")}"
}

pub fn report_when_done(replay: Str) -> Reply {
  expect becomes_true(5m, () => operator().get(replay).text_at("status") != "running")
  operator().get(replay)
}
