// Replays that skip their writes.
import json
import sim
import server/scenarios { FakeResponse, Peers, checkpoint, kill, power_loss, wait }
import ./recording_file
import ./samples { Ids, PlanBody, reads_only, recorded }
import ./scenes {
  operator, post_plan, report_when_done, start_replay, upload, upload_session, with_server,
  with_upstream,
}
import ./scripted { Scripted }

with scenarios, Peers = Scripted {}

const shop_calls: List<Text> = [
  "GET /stock/9", "POST /orders", "PUT /orders/7", "GET /orders/7", "DELETE /orders/7",
]

const total = `{"total":1200}`

fn upload_shop() {
  upload_session(shop_calls.map(call => if call == "GET /orders/7" {
    recorded(call, total)
  } else {
    recorded(call)
  }))

  Peers.by_call["GET /orders/7"] = FakeResponse { body: total }
}

fn expect_shop_matches(replay: Str) {
  report = report_when_done(replay)
  expect report.text_at("status") == "matched" and not report.contains("first_divergence")
  expect report.json_at("plan.reads_only") == "true"
  expect report.int_at("exchange_count") == 5 and report.int_at("checked_count") == 5
  expect report.int_at("skipped_count") == 3 and report.int_at("divergence_count") == 0
  expect operator().get("{replay}/verdicts").json_at("items")
    == `[{"index":0,"key":"9","position":0,"verdict":"matched"},`
      + `{"index":1,"key":"","position":0,"verdict":"skipped"},`
      + `{"index":2,"key":"7","position":0,"verdict":"skipped"},`
      + `{"index":3,"key":"7","position":1,"verdict":"matched"},`
      + `{"index":4,"key":"7","position":2,"verdict":"skipped"}]`
}

test "writes are skipped, and keep their keys and positions" {
  with_server(() => {
    upload_shop()
    since = checkpoint()
    expect_shop_matches(start_replay(reads_only))
    expect Peers.calls() == ["GET /stock/9", "GET /orders/7"]
    expect not since.was_logged("divergence")
  })
}

test "a read can diverge, with skipped writes leading up to it" {
  with_server(() => {
    upload_shop()
    Peers.by_call["GET /orders/7"] = FakeResponse { body: `{"total":1250}` }
    since = checkpoint()
    replay = start_replay(reads_only)
    report = report_when_done(replay)
    expect report.text_at("status") == "diverged" and report.int_at("divergence_count") == 1
    expect report.int_at("skipped_count") == 3
    expect report.json_at("first_divergence")
      .starts_with(`{"index":3,"key":"7","position":1,"is_final":true,`)
    expect report.text_at("first_divergence.path") == "/body/total"
    expect report.int_at("first_divergence.led_up_to_it.size") == 3
    for at in 0..3 {
      expect report.int_at("first_divergence.led_up_to_it.{at}.index") == at
    }

    expect since.log_lines().count(it => it.contains("divergence")) == 1

    expect operator().get("{replay}/verdicts/2").body
      == `{"index":2,"key":"7","position":0,"verdict":"skipped",`
        + `"request":{"method":"PUT","path":"/orders/7","headers":{},"body":{"text":""}},`
        + `"recorded_reply":{"status":200,"headers":{},"body":{"text":"{}"}},`
        + `"differences":[],"has_more_differences":false}`
  })
}

test "HEAD and OPTIONS are reads, and any other method but GET is a write" {
  with_server(() => {
    calls: [Str] = [
      "HEAD /files/1", "PATCH /files/1", "OPTIONS /files/1", "PURGE /files/1", "POST /search",
    ]
    upload_session(calls.map(call => recorded(call)))
    expect report_when_done(start_replay(reads_only)).int_at("skipped_count") == 3
    expect Peers.calls() == ["HEAD /files/1", "OPTIONS /files/1"]
  })
}

test "a session of just reads has none skipped" {
  with_server(() => {
    upload_session([recorded("GET /stock/9")])
    expect report_when_done(start_replay(reads_only)).int_at("skipped_count") == 0
  })
}

test "replays that run together each send and count their own writes" {
  with_server(() => {
    upload_shop()
    Peers.by_call["GET /stock/9"] = FakeResponse { delay_ms: 5_000 }
    (first, whole, last) = (start_replay(reads_only), start_replay(), start_replay(reads_only))
    expect operator().get(first).int_at("skipped_count") == 0
    for replay in [first, whole, last] { _ = report_when_done(replay) }
    for call in shop_calls {
      expect Peers.calls().count(it => it == call) == if call.starts_with("GET") { 3 } else { 1 }
    }

    listed = operator().get("/replays")
    expect [0, 2].all(at => listed.int_at("items.{at}.skipped_count") == 3)
    expect not listed.json_at("items.1").contains("skipped_count")
  })
}

test "a session with no reads is refused, even if another in its recording has one" {
  with_server(() => {
    upload(
      recording_file.line_for("s1", recorded("POST /orders"))
        + recording_file.line_for("s1", recorded("DELETE /orders/7"))
        + recording_file.line_for("s2", recorded("GET /stock/9"))
    )
    refused = post_plan(reads_only)
    expect refused.status() == 400 and refused.contains("no_reads")
    expect operator().get("/replays").int_at("items.size") == 0 and Peers.heard.is_empty()
    expect report_when_done(start_replay()).text_at("status") == "matched"
  })
}

test "a reads_only that isn't true or false is refused" {
  with_server(() => {
    upload_shop()
    for value in [`"yes"`, `"true"`, "1", "0", "null", "[]"] {
      var plan = json.parse(json.encode(with_upstream(PlanBody {}))).tree()
      _ = plan.put("reads_only", json.parse(value).tree())
      refused = operator().post("/replays", plan.json())
      expect refused.status() == 400 and refused.text_at("field") == "reads_only"
    }

    expect operator().get("/replays").int_at("items.size") == 0 and Peers.heard.is_empty()
  })
}

test "if reads_only is false or left out, writes are sent and the report doesn't mention it" {
  with_server(() => {
    upload_shop()
    report = report_when_done(start_replay(each(PlanBody { reads_only: false }, PlanBody {})))
    expect Peers.calls() == shop_calls
    expect report.text_at("status") == "matched"
    expect report.json_at("plan") == json.encode(with_upstream(PlanBody {}))
    expect not report.contains("skipped_count")
  })
}

test "after a restart, only the read that was under way is sent again" {
  with_server(() => {
    upload_shop()
    Peers.by_call["GET /orders/7"] = FakeResponse { body: total, delay_ms: 10_000 }
    replay = start_replay(reads_only)
    wait(5s)
    expect Peers.calls() == ["GET /stock/9", "GET /orders/7"]

    if each(true, false) { kill() } else { power_loss() }
    scenarios.start([])
    expect operator().get(replay).int_at("skipped_count") == 2
    expect_shop_matches(replay)
    expect Peers.calls()[2..] == ["GET /orders/7"]
  })
}

test "a read is reached after a long run of writes" {
  set_time_limit(120s)
  with_server(() => {
    upload_session(List.filled(1_000, recorded("POST /events")) + [recorded("GET /stock/9")])
    report = report_when_done(start_replay(reads_only))
    expect report.text_at("status") == "matched" and report.int_at("checked_count") == 1_001
    expect report.int_at("skipped_count") == 1_000 and Peers.calls() == ["GET /stock/9"]
  })
}

const with_ids = PlanBody {
  ..reads_only,
  ids: Ids { in_replies: ["/body/id"], in_requests: ["/path/1"] },
}

test "a read's id is followed, and a skipped write that has it isn't shown as sent" {
  with_server(() => {
    upload_session([
      recorded("GET /cart", `{"id":"A"}`),
      recorded("PUT /orders/A"),
      recorded("GET /orders/A"),
    ])
    Peers.by_call["GET /cart"] = FakeResponse { body: `{"id":"X"}` }
    replay = start_replay(with_ids)
    expect report_when_done(replay).text_at("status") == "matched"
    expect Peers.calls() == ["GET /cart", "GET /orders/X"]
    expect not operator().get("{replay}/verdicts/1").contains("sent_request")
    expect operator().get("{replay}/verdicts/2").text_at("sent_request.path") == "/orders/X"
  })
}

test "a read is withheld if a skipped write makes its id, and a write that has it is just skipped" {
  with_server(() => {
    upload_session([
      recorded("POST /orders", `{"id":"A"}`),
      recorded("POST /orders/A/pay"),
      recorded("GET /orders/A"),
      recorded("GET /stock/9"),
    ])
    replay = start_replay(with_ids)
    report = report_when_done(replay)
    expect Peers.calls() == ["GET /stock/9"] and report.int_at("divergence_count") == 1
    expect report.int_at("first_divergence.index") == 2
      and report.int_at("first_divergence.id_from") == 0
    expect operator().get("{replay}/ids").json_at("items") == "[]"

    payment = operator().get("{replay}/verdicts/1")
    expect payment.text_at("verdict") == "skipped" and not payment.contains("id_from")
  })
}

test "a reads_only in the query is refused, and starts nothing" {
  with_server(() => {
    upload_session([recorded("GET /orders/7"), recorded("DELETE /orders/7")])
    query = each("reads_only=true", "reads_only=false", "readsonly=1")
    refused = post_plan(PlanBody {}, "?{query}")
    expect refused.status() == 400 and refused.text_at("message").contains("in the body")
    wait(1m)
    expect operator().get("/replays").int_at("items.size") == 0 and Peers.heard.is_empty()

    _ = report_when_done(start_replay(reads_only))
    expect Peers.calls() == ["GET /orders/7"]
  })
}

test "no replay starts from a request that has an option outside its body" (
  name: Text,
  value: Text?,
  has_plan: Bool,
) {
  set_time_limit(120s)
  with_server(() => {
    upload_shop()
    word = sim.one_of([name, "reads_only", "session", "ids"]).percent_encode()
    parameter = if value is some(text) { "{word}={text.percent_encode()}" } else { word }
    if parameter.is_empty() { return }

    body: Text = if has_plan { json.encode(with_upstream(PlanBody {})) } else { "" }
    refused = operator().post("/replays?{parameter}", body)
    expect refused.status() == 400 and refused.text_at("message").contains("in the body")
    expect operator().get("/replays").int_at("items.size") == 0
  })
}
