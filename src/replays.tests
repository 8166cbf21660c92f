import json
import server/scenarios {
  FakeResponse, PeerRequest, Peers, checkpoint, peer_address, set_peer, stored_rows, wait,
}
import ./samples { PlanBody, line }
import ./scenes { operator, post_plan, report_when_done, start_replay, upload, with_server }
import ./scripted { Scripted }

// Answers GET /orders/KEY with how many times it has been asked about that key, after `?ms`.
shared type Orders { counts: Map<Text, Int> = Map() }

Orders is Peers {
  fn respond(edit self, request: PeerRequest) -> FakeResponse {
    ["GET", "orders", key] = request.route else return FakeResponse { status: 404 }
    @counts.increment(key)
    delay_ms = request.query.get("ms")?.to_int() else 0
    body = json.object().put("at", request.at).put("n", @counts[key]).finish()
    FakeResponse { body, delay_ms }
  }
}

with scenarios, Peers = Orders {}

fn nth(n: Int) -> Text { json.object().put("n", n).put("at", "long ago").finish() }

test "a session matches if only its volatile fields differ, and other sessions aren't sent" {
  with_server(() => {
    upload(
      line("/orders/a", 0, 1, nth(1))
        + line("/orders/z", 0, 1, session: "s2")
        + line("/orders/a", 1, 2, nth(2))
    )
    report = report_when_done(start_replay())
    expect report.text_at("status") == "matched" and report.int_at("checked_count") == 2
    expect Peers.counts.keys() == ["a"]
  })
}

test "a replay goes on past a divergence, and logs it with its session and key" {
  with_server(() => {
    upload(line("/orders/a", 0, 1, nth(5)) + line("/orders/b", 1, 2, nth(1)))
    since = checkpoint()
    report = report_when_done(start_replay())
    expect report.text_at("status") == "diverged"
    expect report.int_at("checked_count") == 2 and report.int_at("divergence_count") == 1
    expect since.was_logged(`session="s1" key="a" index=0 path="/body/n"`)
  })
}

test "a replay is refused unless its upstream, session and paths are valid" {
  with_server(() => {
    upload(line("/orders/a", 0, 1))
    expect post_plan(PlanBody { upstream: peer_address("other") }).status() == 400
    expect post_plan(PlanBody { session: "s9" }).status() == 404
    expect post_plan(PlanBody { volatile: ["at"] }).text_at("field") == "volatile[0]"
    expect post_plan(PlanBody { causal_key: ["/path/*"] }).status() == 400
    expect Peers.counts.is_empty()
  })
}

test "a recording can't be deleted while it has a replay" {
  with_server(() => {
    upload(line("/orders/a", 0, 1))
    replay = start_replay()
    expect operator().delete("/recordings/monday").status() == 409
    expect operator().delete(replay).status() == 204
    expect operator().delete("/recordings/monday").status() == 204
  })
}

test "the report has the request, the path, both values and what led up to it" {
  with_server(() => {
    upload(
      line("/orders/a", 0, 1, nth(1))
        + line("/orders/b", 1, 2, nth(1))
        + line("/orders/a?x", 2, 3, nth(7))
        + line("/orders/c", 3, 4, nth(9))
    )
    report = report_when_done(start_replay())
    expect report.int_at("first_divergence.index") == 2
    expect report.text_at("first_divergence.key") == "a"
      and report.int_at("first_divergence.position") == 1
    expect report.text_at("first_divergence.request.path") == "/orders/a?x"
    expect report.text_at("first_divergence.path") == "/body/n"
    expect report.int_at("first_divergence.recorded") == 7
      and report.int_at("first_divergence.live") == 2
    expect report.int_at("first_divergence.led_up_to_it.size") == 2
    expect report.text_at("first_divergence.led_up_to_it.1.request.path") == "/orders/b"
    expect report.text_at("first_divergence.led_up_to_it.1.reply.body.text") == nth(1)
  })
}

test "a field that's missing is told apart from one that's null" {
  with_server(() => {
    upload(line("/orders/a", 0, 1, `{"n":1,"note":null}`))
    report = report_when_done(start_replay())
    expect report.body.contains(`"path":"/body/note","recorded":null,"led_up_to_it":[]`)
  })
}

test "what led up to a divergence includes its key's exchanges from long before" {
  with_server(() => {
    var file = line("/orders/a", 0, 1, nth(1))
    for i in 1..=25 { file.add(line("/orders/b", i, i + 1, nth(i))) }
    upload(file + line("/orders/a", 30, 31, nth(9)))
    report = report_when_done(start_replay())
    expect report.int_at("first_divergence.led_up_to_it.size") == 21
    expect report.int_at("first_divergence.led_up_to_it.0.index") == 0
    expect report.int_at("first_divergence.led_up_to_it.1.index") == 6
    expect report.int_at("first_divergence.led_up_to_it.20.index") == 25
  })
}

test "the earliest divergence is reported, even if a later one comes back first" {
  with_server(() => {
    upload(line("/orders/a?ms=5000", 0, 9, nth(7)) + line("/orders/b", 1, 9, nth(7)))
    replay = start_replay()
    wait(2s)
    early = operator().get(replay)
    expect early.text_at("status") == "running" and early.int_at("first_divergence.index") == 1
    expect early.json_at("first_divergence.is_final") == "false"
    expect early.text_at("first_divergence.led_up_to_it.0.key") == "a"

    report = report_when_done(replay)
    expect report.int_at("first_divergence.index") == 0 and report.int_at("divergence_count") == 2
    expect report.json_at("first_divergence.is_final") == "true"
  })
}

test "a request that the upstream takes and never answers is a divergence, and isn't sent again" {
  with_server(() => {
    upload(line("/orders/a", 0, 1, nth(1)))
    set_peer("live", each(:stall, :drop))
    since = checkpoint()
    report = report_when_done(start_replay())
    expect report.text_at("status") == "diverged"
      and report.text_at("first_divergence.path") == "/status"
    expect report.int_at("first_divergence.recorded") == 200
    expect not report.text_at("first_divergence.no_reply").is_empty()
    expect since.outgoing_calls("GET").size == 1
  })
}

test "overlapping requests are paired by key and position, whichever reply comes first" {
  with_server(() => {
    upload(
      line("/orders/a?ms=900", 0, 9, nth(1))
        + line("/orders/b?ms=300", 1, 9, nth(1))
        + line("/orders/a", 2, 9, nth(2))
        + line("/orders/b", 3, 9, nth(2))
    )
    replay = start_replay()
    expect report_when_done(replay).text_at("status") == "matched"

    verdicts = operator().get("{replay}/verdicts?limit=3")
    pairs =
      [0, 1, 2].map(i => (verdicts.text_at("items.{i}.key"), verdicts.int_at("items.{i}.position")))
    expect pairs == [("a", 0), ("b", 0), ("a", 1)]
    expect operator().get("{replay}/verdicts?from={verdicts.text_at("next")}").json_at("items")
      == `[{"index":3,"key":"b","position":1,"verdict":"matched"}]`
  })
}

test "replies that were swapped between two keys both diverge" {
  with_server(() => {
    upload(
      line("/orders/a", 0, 1, nth(1))
        + line("/orders/a", 2, 9, nth(1))
        + line("/orders/b", 2, 9, nth(2))
    )
    expect report_when_done(start_replay()).int_at("divergence_count") == 2
  })
}

test "a verdict lists each of its differences" {
  with_server(() => {
    upload(line("/orders/a", 0, 1, `{"n":2,"gone":[1]}`).replace("200", "201"))
    replay = start_replay()
    _ = report_when_done(replay)

    verdict = operator().get("{replay}/verdicts/0")
    expect verdict.json_at("differences")
      == `[{"path":"/status","recorded":201,"live":200},`
        + `{"path":"/body/n","recorded":2,"live":1},{"path":"/body/gone","recorded":[1]}]`
    expect verdict.int_at("live_reply.status") == 200
    expect operator().get("{replay}/verdicts/0?limit=3").json_at("has_more_differences") == "false"
    expect operator().get("{replay}/verdicts/0?limit=2").json_at("has_more_differences") == "true"
    expect operator().get("{replay}/verdicts/1").status() == 404
  })
}

test "a body that isn't JSON diverges as a whole, unless all of it is volatile"
    with Peers = Scripted {} {
  with_server(() => {
    upload(line("/orders/a", 0, 1, "<at>1</at>"))
    Peers.by_call["GET /orders/a"] = FakeResponse { body: "<at>2</at>" }
    replay = start_replay(PlanBody { volatile: ["/body/at", "/headers"] })
    report = report_when_done(replay)
    expect report.text_at("first_divergence.path") == "/body"
    expect report.json_at("first_divergence.recorded") == `{"text":"<at>1</at>"}`
    expect report.json_at("first_divergence.live") == `{"text":"<at>2</at>"}`

    verdict = operator().get("{replay}/verdicts/0?limit=0")
    expect verdict.json_at("differences") == "[]"
      and verdict.json_at("has_more_differences") == "true"

    hidden = start_replay(PlanBody { volatile: ["/body", "/headers"] })
    expect report_when_done(hidden).text_at("status") == "matched"
  })
}

fn replays_in(page: scenarios.Reply) -> List<Text> {
  List.filled_by(Size(page.int_at("items.size")), at => "/replays/{page.text_at("items.{at}.id")}")
}

test "replays are listed newest first, in pages of 1 to 1,000" {
  with_server(() => {
    upload(line("/orders/a", 0, 1))
    (a, b, c) = (start_replay(), start_replay(), start_replay())
    first = operator().get("/replays?limit=2")
    expect replays_in(first) == [c, b]

    second = operator().get("/replays?limit=2&from={first.text_at("next")}")
    expect replays_in(second) == [a] and second.json_at("next") == "null"
    expect [1_000, 0, 1_001].map(limit => operator().get("/replays?limit={limit}").status())
      == [200, 400, 400]
  })
}

test "deleting a replay stops it, and leaves another that's running beside it" {
  with_server(() => {
    upload(line("/orders/a", 0, 1) + line("/orders/b?ms=5000", 1, 2) + line("/orders/c", 2, 3))
    (deleted, kept) = (start_replay(), start_replay())
    wait(2s)
    expect operator().delete(deleted).status() == 204
    expect report_when_done(kept).int_at("checked_count") == 3
    expect Peers.counts == Map.of_pairs([("a", 2), ("b", 2), ("c", 1)])
    expect operator().get(deleted).status() == 404
    expect operator().get("/replays").int_at("items.size") == 1
      and stored_rows("verdicts").size == 3
  })
}
