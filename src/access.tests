// These find each route by themselves, including any that's added later.
import server/access_test { Customer }
import server/request_search
import server/scenarios {
  anonymous, checkpoint, count_writes_containing, set_peer, wait, fill_in_path, peer_address,
  served_routes,
}
import server/two_worlds
import ./samples { line, recorder_body }
import ./scenes { operator, report_when_done, start_replay, token, turn_on, upload, with_server }

with scenarios

test "every route but the health check needs an operator's token" {
  with_server(() => {
    stranger =
      each(anonymous(), anonymous().with_header("authorization", "Bearer [REDACTED]"))
    expect not served_routes().is_empty()
    for (method, pattern) in served_routes() {
      if pattern == "/healthz" { continue }
      for path in fill_in_path(pattern, ["0"]) {
        expect stranger.call(method, path, "").status() == 401
      }
    }
  })
}

test "a stranger can't tell that there's a recording, or a recorder" {
  (path, body): (Text, Text) = each(
    ("/recordings/monday", line("/orders/a", 0, 1)),
    ("/recorders/shop", recorder_body(peer_address("live"))),
  )

  two_worlds.run(with_server, worlds => {
    _ = worlds.secretly(
      owner: operator(),
      outsiders: [anonymous()],
      () => operator().put(path, body),
    )
  })
}

test "each token goes only where it should, and a recorded body is never logged" {
  with_server(() => {
    since = checkpoint()
    scenarios.start(["UPSTREAM_TOKEN=the-upstream-secret"])
    turn_on("shop")
    service =
      operator().with_header("x-replay-session", "s1").with_header("cookie", "id=a-user-cookie")
    expect service.post("/via/shop/orders/a", `["a-card-number"]`).status() == 200

    // The replay waits for the upstream and then diverges, so that both of those are logged.
    recording = operator().get("/recorders/shop/recording").body
    upload(recording.replace(`"status":200`, `"status":201`))
    set_peer("live", :down)
    replay = start_replay()
    wait(5s)
    set_peer("live", :ok)
    report = report_when_done(replay)
    expect report.text_at("status") == "diverged" and report.contains("a-card-number")

    secrets: [(Str, Str)] = [
      ("an operator's token", token),
      ("the upstream's token", "the-upstream-secret"),
      ("a cookie", "a-user-cookie"),
    ]

    for (_, secret) in secrets {
      expect count_writes_containing(secret) == 0 and not report.contains(secret)
    }

    since.check_places_reached(secrets + [("a request's body", "a-card-number")], """
      an operator's token: nowhere
      the upstream's token: peer live
      a cookie: nowhere
      a request's body: peer live
      """)
  })
}

// Uses each part of the server once, so that the search has working requests to vary.
fn set_up(name: Str) -> Customer {
  ann = operator()
  turn_on(name)
  _ = ann.post("/via/{name}/orders/a", "[]")
  _ = ann.put("/recordings/monday", line("/orders/a", 0, 2) + line("/orders/b", 1, 2, "[]"), :text)
  _ = ann.get("{start_replay()}/verdicts/0")
  Customer { people: [ann] }
}

test "no sequence of requests breaks a rule, panics or gets a 500" (seed: request_search.Seed) {
  set_time_limit(5m)
  request_search.run(with_server, seed, set_up)
}
