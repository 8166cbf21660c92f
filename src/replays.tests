import json
import server/scenarios { FakeResponse, PeerRequest, Peers, checkpoint, peer_address }
import ./samples { line }
import ./scenes { operator, plan, report_when_done, start_replay, upload, with_server }

// Answers GET /orders/KEY with how many times it has been asked about that key, after `?ms`.
shared type Orders { counts: Map<Text, Int> = Map() }

Orders is Peers {
  fn respond(edit self, request: PeerRequest) -> FakeResponse {
    ["GET", "orders", key] = request.route else return FakeResponse { status: 404 }
    @counts.increment(key)
    delay_ms = request.query.get("ms")?.to_int() else 0
    body = json.object().put("at", request.at).put("n", @counts[key]).finish()
    FakeResponse { body, delay_ms }
  }
}

with scenarios, Peers = Orders {}

fn nth(n: Int) -> Text { json.object().put("n", n).put("at", "long ago").finish() }

test "a session matches if only its volatile fields differ, and other sessions aren't sent" {
  with_server(() => {
    upload(
      line("/orders/a", 0, 1, nth(1))
        + line("/orders/z", 0, 1, session: "s2")
        + line("/orders/a", 1, 2, nth(2))
    )
    report = report_when_done(start_replay())
    expect report.text_at("status") == "matched" and report.int_at("checked_count") == 2
    expect Peers.counts.keys() == ["a"]
  })
}

test "a replay goes on past a divergence, and logs it with its session and key" {
  with_server(() => {
    upload(line("/orders/a", 0, 1, nth(5)) + line("/orders/b", 1, 2, nth(1)))
    since = checkpoint()
    report = report_when_done(start_replay())
    expect report.text_at("status") == "diverged"
    expect report.int_at("checked_count") == 2 and report.int_at("divergence_count") == 1
    expect since.was_logged(`session="s1" key="a" index=0 path="/body/n"`)
  })
}

test "a replay is refused unless its upstream, session and paths are valid" {
  with_server(() => {
    upload(line("/orders/a", 0, 1))
    good = plan(peer_address("live"))
    expect operator().post("/replays", plan(peer_address("other"))).status() == 400
    expect operator().post("/replays", good.replace(`"s1"`, `"s9"`)).status() == 404
    expect operator().post("/replays", good.replace("/body/at", "at")).text_at("field")
      == "volatile[0]"
    expect operator().post("/replays", good.replace("/path/1", "/path/*")).status() == 400
    expect Peers.counts.is_empty()
  })
}

test "a recording can't be deleted while it has a replay" {
  with_server(() => {
    upload(line("/orders/a", 0, 1))
    _ = start_replay()
    expect operator().delete("/recordings/monday").status() == 409
  })
}
