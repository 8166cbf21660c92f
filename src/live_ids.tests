// Replays that follow the ids that the live upstream makes up.
import server/scenarios {
  Checkpoint, FakeResponse, Peers, checkpoint, kill, power_loss, stored_rows, wait,
}
import ./exchange { Exchange }
import ./samples { Ids, PlanBody, recorded }
import ./scenes { operator, post_plan, report_when_done, start_replay, upload_session, with_server }
import ./scripted { Scripted }

with scenarios, Peers = Scripted {}

fn answer_with(bodies: [Str]) { Peers.in_turn = bodies.map(body => FakeResponse { body }) }

const usual_ids = Ids { in_replies: ["/body/id"], in_requests: ["/path/1", "/body/order_id"] }

fn start(ids: Ids = usual_ids) -> Text { start_replay(PlanBody { ids }) }

// Whether the upstream was sent just these bytes as a path and query.
fn was_sent(since: Checkpoint, method: Str, target: Str) -> Bool {
  since.outgoing_calls(method).any(call => call.text.words().has(target))
}

const made_a = `{"id":"A"}`

test "a replay is refused if a path for ids is bad, and shows its ids only if it has them" {
  with_server(() => {
    upload_session([recorded("POST /orders", made_a)])
    for path in ["/status", "/path/1", "/query/a", "/*", "body/id", "/body/~", ""] {
      refused = post_plan(PlanBody { ids: Ids { in_replies: [path] } })
      expect refused.status() == 400 and refused.text_at("field") == "ids.in_replies[0]"
    }

    for path in ["/status", "/*", "path/1", "/query/~3"] {
      expect post_plan(PlanBody { ids: Ids { in_requests: [path] } }).status() == 400
    }

    expect operator().get(start()).json_at("plan.ids")
      == `{"in_replies":["/body/id"],"in_requests":["/path/1","/body/order_id"]}`
    expect not operator().get(start_replay()).contains(`"ids"`)
  })
}

test "an exchange waits for the maker of an id in its request or reply, though they overlapped" {
  with_server(() => {
    user = each(recorded("GET /orders/A"), recorded("GET /orders/last", made_a))
    upload_session([
      recorded("POST /orders", made_a, from: 0, to: 100),
      Exchange { ..user, started_at: Moment.from_ms(50), ended_at: Moment.from_ms(120) },
      recorded("GET /stock/9", from: 60, to: 110),
    ])
    Peers.in_turn = List.filled(2, FakeResponse { body: made_x, delay_ms: 5_000 })
    replay = start()
    wait(4s)
    expect Peers.paths().sorted() == ["/orders", "/stock/9"]

    _ = report_when_done(replay)
    expect Peers.paths()[2..] == [user.request.path.replace("A", "X")]
  })
}

// Each exchange's verdict, as the path where it diverged, or "" if it matched.
fn outcomes(replay: Str) -> List<Text> {
  _ = report_when_done(replay)
  listed = operator().get("{replay}/verdicts")
  List.filled_by(Size(listed.int_at("items.size")), at => {
    if listed.text_at("items.{at}.verdict") == "matched" {
      ""
    } else {
      listed.text_at("items.{at}.path")
    }
  })
}

fn pairs(replay: Str) -> Text { operator().get("{replay}/ids").json_at("items") }

const made_x = `{"id":"X"}`
const a_is_x = `[{"recorded":"A","live":"X","index":0}]`

test "an id is paired at its first field, even if the reply differs elsewhere or that's volatile" {
  with_server(() => {
    upload_session([recorded("POST /orders", `{"n":1,"at":"A","id":"A"}`)])
    (live, outcome): (Str, Str) = each(
      (`{"id":"X","at":"X","n":1}`, ""),
      (`{"id":"X","at":"X","n":2}`, "/body/n"),
      (`{"id":"A","at":"X","n":1}`, "/body/id"),
    )
    answer_with([live])
    replay = start(Ids { in_replies: ["/body/id", "/body/at"] })
    expect outcomes(replay) == [outcome] and pairs(replay) == a_is_x
  })
}

test "a live value that isn't an id of the same type makes no pair, and is a difference" {
  with_server(() => {
    upload_session([recorded("POST /orders", `{"id":"7"}`)])
    answer_with([each(`{"id":7}`, `{"id":""}`, `{"id":null}`, `{"id":["X"]}`, `{}`)])
    replay = start()
    expect outcomes(replay) == ["/body/id"] and pairs(replay) == "[]"
  })
}

test "a live id that's taken is a difference, even if it's the one that was recorded" {
  with_server(() => {
    upload_session([recorded("POST /orders", "[7]"), recorded("POST /orders", `["8",9,10,"8"]`)])
    answer_with(["[8]", `["8",10,10,"8"]`])
    replay = start(Ids { in_replies: ["/body/*"] })
    expect outcomes(replay) == ["", "/body/0"]
    expect pairs(replay) == `[{"recorded":7,"live":8,"index":0},{"recorded":9,"live":10,"index":1}]`
    expect operator().get("{replay}/verdicts/1").json_at("differences")
      == `[{"path":"/body/0","recorded":"8","live":"8"},{"path":"/body/2","recorded":10,"live":10}]`
  })
}

test "of two makers that are given one id together, the later diverges, and neither is sent again" {
  with_server(() => {
    upload_session([
      recorded("POST /orders/a", made_a, to: 9),
      recorded("POST /orders/b", `{"id":"B"}`, to: 9),
    ])
    Peers.in_turn =
      [1_000, each(1_000, 2_000)].map(delay_ms => FakeResponse { body: made_x, delay_ms })
    since = checkpoint()
    replay = start()
    found = outcomes(replay)
    expect found.sorted() == ["", "/body/id"] and Peers.paths().size == 2

    listed = operator().get("{replay}/ids")
    expect listed.int_at("items.size") == 1 and found[listed.int_at("items.0.index")] == ""
    expect since.log_lines().count(it => it.contains(`path="/body/id"`)) == 1
  })
}

test "an id that has no maker is compared as it was recorded" {
  with_server(() => {
    upload_session([recorded("GET /orders/5", `{"id":5}`)])
    answer_with([`{"id":6}`])
    replay = start()
    expect outcomes(replay) == ["/body/id"] and pairs(replay) == "[]"
    report = operator().get(replay)
    expect not report.contains("expected") and not report.contains("sent_request")
  })
}

test "pairs are listed in pages, by index and then field order, until the replay is deleted" {
  with_server(() => {
    upload_session(["[3,1,2]", "[1]", "[5,4]", "[6]"].map(reply => recorded("POST /orders", reply)))
    answer_with(["[13,11,12]", "[11]", "[15,14]", "[11]"])
    replay = start(Ids { in_replies: ["/body/*"] })
    expect outcomes(replay) == ["", "", "", "/body/0"]

    limit = each(1, 2, 3, 5)
    var listed = List<(Int, Int)>(), cursor: Text = each("", "nonsense", "-1.-1")
    loop {
      page = operator().get("{replay}/ids?limit={limit}&from={cursor}")
      expect page.int_at("items.size") == min(limit, 5 - listed.size) and listed.size < 5
      for at in 0..page.int_at("items.size") {
        listed.push((page.int_at("items.{at}.index"), page.int_at("items.{at}.live")))
      }

      if page.json_at("next") == "null" { break }
      cursor = page.text_at("next")
    }

    expect listed == [(0, 13), (0, 11), (0, 12), (2, 15), (2, 14)]
    expect operator().get("{replay}/ids?from=0.99").int_at("items.size") == 2
    expect operator().delete(replay).status() == 204
    expect operator().get("{replay}/ids").status() == 404
    expect stored_rows("made").is_empty() and stored_rows("makers").is_empty()
  })
}

fn upload_payment() {
  upload_session([
    recorded("POST /orders", made_a),
    recorded(
      "POST /orders/A/pay",
      `{"id":"A","total":1200}`,
      body: `{ "order_id": "A", "note": "A" }`,
    ),
  ])
}

test "a live id is sent at the listed places, escaped, and nowhere else" {
  with_server(() => {
    upload_payment()
    (live, segment): (Str, Str) = each(("X", "X"), ("a/b c", "a%2Fb%20c"))
    answer_with([made_x.replace("X", live), `{"id":"X","total":1200}`.replace("X", live)])
    since = checkpoint()
    replay = start()
    expect report_when_done(replay).text_at("status") == "matched"
    expect was_sent(since, "POST", "/orders/{segment}/pay")
    expect Peers.heard[1].body == `{ "order_id": "X", "note": "A" }`.replace("X", live)
    expect pairs(replay) == a_is_x.replace("X", live)
  })
}

test "ids are followed through a repeated query parameter and through headers" {
  with_server(() => {
    var batch = recorded("POST /batch", `{"items":[{"id":"A"},{"id":"B"}]}`)
    var ship = recorded("PUT /ship?order=A&order=B&x=B")
    batch.reply.headers["etag"] = `"v1"`
    ship.request.headers["if-match"] = `"v1"`
    upload_session([batch, ship])
    Peers.in_turn = [
      FakeResponse { body: `{"items":[{"id":"X"},{"id":"Y"}]}`, headers: [("ETag", `"w5"`)] },
    ]
    since = checkpoint()
    replay = start(Ids {
      in_replies: ["/body/items/*/id", "/headers/etag"],
      in_requests: ["/query/order", "/headers/if-match"],
    })

    expect outcomes(replay) == ["", ""]
    expect was_sent(since, "PUT", "/ship?order=X&order=Y&x=B")
    expect Peers.heard[1].header("if-match") == `"w5"`
    expect pairs(replay)
      == `[{"recorded":"A","live":"X","index":0},{"recorded":"B","live":"Y","index":0},`
        + `{"recorded":"\"v1\"","live":"\"w5\"","index":0}]`
  })
}

test "a request that needs an id with no pair isn't sent" {
  with_server(() => {
    made_b = `{"id":"B"}`
    upload_session([
      recorded("POST /orders", made_a),
      recorded("POST /orders", made_b),
      recorded("GET /orders/B", made_b),
      recorded("GET /orders/A", made_a),
    ])
    answer_with([made_x, made_x, made_x])
    is_volatile = each(false, true)
    since = checkpoint()
    var plan = PlanBody { ids: usual_ids }
    if is_volatile { plan.volatile.push("/body/id") }
    replay = start_replay(plan)
    expect outcomes(replay) == ["", if is_volatile { "" } else { "/body/id" }, "/status", ""]
    expect Peers.paths() == ["/orders", "/orders", "/orders/X"]
    expect operator().get(replay).int_at("divergence_count") == if is_volatile { 1 } else { 2 }
    expect since.was_logged(`key="B" index=2 path="/status"`)

    withheld = operator().get("{replay}/verdicts/2")
    expect withheld.int_at("id_from") == 1 and withheld.text_at("no_reply").contains("no pair")
    expect withheld.json_at("differences") == `[{"path":"/status","recorded":200}]`
  })
}

test "a request that a live id makes unsendable isn't sent" {
  with_server(() => {
    upload_payment()
    answer_with([`{"id":".."}`])
    replay = start()
    expect outcomes(replay) == ["", "/status"] and Peers.paths() == ["/orders"]
    report = operator().get(replay)
    expect report.text_at("status") == "diverged" and report.int_at("first_divergence.id_from") == 0
    expect report.text_at("first_divergence.no_reply").contains("unsendable")
  })
}

test "if a maker fails, what needs its id isn't sent" {
  with_server(() => {
    upload_payment()
    Peers.in_turn = [FakeResponse { status: each(500, 0), body: "" }]
    replay = start()
    expect outcomes(replay) == ["/status", "/status"] and Peers.paths() == ["/orders"]
    expect not operator().get("{replay}/verdicts/0").contains("id_from")
  })
}

test "the lowest maker at fault is named, and what a withheld request would make has no pair" {
  with_server(() => {
    upload_session([
      recorded("POST /orders", made_a),
      recorded("POST /orders", `{"id":"B"}`),
      recorded("POST /orders", `{"id":"C"}`),
      recorded(each("POST /merge/C/B/A", "POST /merge/A/B/C"), `{"id":"D"}`),
      recorded("GET /orders/D"),
      recorded("GET /latest", `{"id":"D"}`),
    ])
    faults: [Str] = [`{"id":".."}`, `{}`]
    first = each(0, 1)
    answer_with([made_x, faults[first], faults[1 - first], `{"id":"D"}`])
    replay = start(Ids { in_replies: ["/body/id"], in_requests: ["/path/*"] })
    expect outcomes(replay)[3..] == ["/status", "/status", ""] and Peers.paths()[3..] == ["/latest"]
    expect [3, 4].map(index => operator().get("{replay}/verdicts/{index}").int_at("id_from"))
      == [1, 3]
  })
}

test "pairs outlast a restart, and each replay has its own" {
  with_server(() => {
    upload_payment()
    paid = `{"id":"X","total":1200}`
    answer_with([made_x, paid, paid, made_x.replace("X", "Y"), paid.replace("X", "Y")])
    Peers.in_turn[1].delay_ms = 10_000
    replay = start()
    wait(2s)
    expect operator().get(replay).int_at("checked_count") == 1

    if each(true, false) { kill() } else { power_loss() }
    scenarios.start([])
    expect outcomes(replay) == ["", ""] and outcomes(start()) == ["", ""]
    expect Peers.paths()
      == ["/orders", "/orders/X/pay", "/orders/X/pay", "/orders", "/orders/Y/pay"]
    expect pairs(replay) == a_is_x
  })
}

test "a divergence has the request as it was recorded, and as it was sent" {
  with_server(() => {
    upload_payment()
    answer_with([made_x, `{"id":"X","total":1201}`])
    replay = start()
    report = report_when_done(replay)
    expect report.int_at("first_divergence.index") == 1
      and report.text_at("first_divergence.key") == "A"
    expect report.text_at("first_divergence.path") == "/body/total"
      and not report.contains("expected")
    expect report.text_at("first_divergence.request.path") == "/orders/A/pay"
    expect report.text_at("first_divergence.sent_request.path") == "/orders/X/pay"
    expect report.text_at("first_divergence.sent_request.body.text") == Peers.heard[1].body

    expect operator().get("{replay}/verdicts/1").json_at("sent_request")
      == report.json_at("first_divergence.sent_request")
    expect not operator().get("{replay}/verdicts/0").contains("sent_request")
  })
}

test "a verdict has a sent request just if one was sent, and an id changed it" {
  with_server(() => {
    upload_payment()
    (live, status) = (each("X", "A", ".."), each(200, 0))
    Peers.in_turn = [
      FakeResponse { body: made_x.replace("X", live) },
      FakeResponse { status, body: `{"id":"X","total":1200}`.replace("X", live) },
    ]
    replay = start()
    _ = report_when_done(replay)
    expect operator().get("{replay}/verdicts/1").contains("sent_request") == (live == "X")
  })
}

test "the wrong order's id is a difference, which shows the id that was expected" {
  with_server(() => {
    (seven, eight, nine) = (`{"id":7}`, `{"id":8}`, `{"id":9}`)
    upload_session([
      recorded("POST /orders", seven),
      recorded("POST /orders", eight),
      recorded("GET /orders/7", seven),
      recorded("GET /orders/8", eight),
    ])
    wrong = each(9, 7)
    answer_with([eight, nine, "\{\"id\":{wrong}}", nine])
    replay = start()
    expect outcomes(replay) == ["", "", "/body/id", ""]
      and Peers.paths()[2..] == ["/orders/8", "/orders/9"]

    difference = `"path":"/body/id","recorded":7,"expected":8,"live":` + "{wrong}"
    expect operator().get(replay).body.contains(difference)
    expect operator().get("{replay}/verdicts/2").json_at("differences") == "[\{{difference}}]"
  })
}

test "an expected id has its field's type, and only a listed field has one" {
  with_server(() => {
    var read = recorded("GET /orders/7", `{"id":"7","total":7}`)
    read.reply.headers["x-order"] = "7"
    upload_session([recorded("POST /orders", `{"id":7}`), read])
    answer_with([`{"id":8}`, `{"id":8,"total":8}`])
    replay = start(Ids { in_replies: ["/body/id", "/headers/X-Order"] })
    expect outcomes(replay) == ["", "/body/id"]
    expect operator().get("{replay}/verdicts/1").json_at("differences")
      == `[{"path":"/body/id","recorded":"7","expected":"8","live":8},`
        + `{"path":"/body/total","recorded":7,"live":8},`
        + `{"path":"/headers/x-order","recorded":"7","expected":"8"}]`
  })
}
