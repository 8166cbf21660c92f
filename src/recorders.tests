import json
import tasks
import server/scenarios {
  FakeResponse, PeerRequest, Peers, Reply, TestClient, anonymous, checkpoint, peer_address,
  set_disk_fault, set_peer,
}
import ./samples { recorder_body }
import ./scenes {
  operator, report_when_done, set_recorder, start_replay, turn_off, turn_on, upload, with_server,
}

// Echoes each request's body, and answers a path that ends in "slow" after a second.
shared type Shop { version: Int = 1, more_headers: List<(Text, Text)> = [] }

Shop is Peers {
  fn respond(edit self, request: PeerRequest) -> FakeResponse {
    body =
      json.object().put("got", request.body).put("version", @version).put("at", request.at).finish()
    delay_ms = if request.route.last() == "slow" { 1_000 } else { 0 }

    // The second header is one that a recording has to escape.
    headers: List<(Text, Text)> = [("location", "/orders/7"), ("x-name", "caf\u{fffd}")]
    FakeResponse { status: 201, headers: headers + @more_headers, body, delay_ms }
  }
}

with scenarios, Peers = Shop {}

fn service(session: Str = "s1") -> TestClient {
  operator().with_header("x-replay-session", session)
}

fn recorded(query: Str = "") -> Text { operator().get("/recorders/shop/recording{query}").body }

test "what's recorded can be uploaded, and matches until the upstream changes" {
  with_server(() => {
    turn_on("shop")
    reply = service().post("/via/shop/orders/7", `{"n":1}`)
    expect reply.status() == 201 and reply.header("location") == "/orders/7"
    expect reply.text_at("got") == `{"n":1}`
    expect service().get("/via/shop/orders/7").status() == 201

    upload(recorded())
    same = report_when_done(start_replay())
    expect same.text_at("status") == "matched" and same.int_at("checked_count") == 2

    Peers.version = 2
    expect report_when_done(start_replay()).text_at("first_divergence.path") == "/body/version"
  })
}

test "requests that overlap are recorded in the order that they started, each in its session" {
  with_server(() => {
    turn_on("shop")
    paths: [Str] = ["/a/slow", "/b", "/c"]
    _ = simulate(only: [], () => tasks.map_index(3, i => {
      scenarios.wait(300ms * i)
      service(if i == 2 { "s2" } else { "s1" }).get("/via/shop{paths[i]}")
    }))

    expect recording_file.read_sessions(recorded("?session=s2")).keys() == ["s2"]
    [slow, quick] =
      recording_file.read_sessions(recorded())["s1"] else panic("s1 has two exchanges")
    expect slow.request.path == "/a/slow" and quick.started_at < slow.ended_at
  })
}

test "a request is passed on as it came, without the operator's token" {
  with_server(() => {
    turn_on("shop")
    since = checkpoint()
    path = each("/", "/a%2Fb//c?x=%20&x=+", "/via/shop/")
    for _ in 0..2 {
      expect service().with_header("idempotency-key", "k").put("/via/shop{path}", "[]").status()
        == 201
    }

    calls = since.outgoing_calls("PUT")
    expect calls.size == 2
      and calls[1].contains("PUT {path} ")
      and calls[1].header("idempotency-key") == "k"
    expect not calls[1].contains("x-replay-session") and not calls[1].contains("Bearer")
    expect recording_file.read_sessions(recorded())["s1"].map(it => it.request.path) == [path, path]
    expect not recorded().contains("Bearer")
  })
}

test "a recorder passes on only what's below its name, to below its upstream's path" {
  with_server(() => {
    expect operator().put("/recorders/shop", recorder_body("{peer_address("live")}/v2")).status()
      == 200
    since = checkpoint()
    for path in ["/via/shop", "/via/shop?x=1"] { expect service().get(path).status() == 404 }
    expect since.outgoing_calls("").is_empty()

    for path in ["/via/shop/", "/via/shop/?x=1"] { expect service().get(path).status() == 201 }
    calls = since.outgoing_calls("")
    expect calls.size == 2 and calls[0].contains("GET /v2/ ") and calls[1].contains("GET /v2/?x=1 ")
    expect recording_file.read_sessions(recorded())["s1"].map(it => it.request.path)
      == ["/", "/?x=1"]
  })
}

test "a recorder that's off passes requests on, and keeps what it has until it's deleted" {
  with_server(() => {
    turn_on("shop")
    expect operator().get("/via/shop/a").status() == 201
    expect set_recorder("shop", is_on: false).int_at("exchange_count") == 1
    expect operator().get("/via/shop/b").status() == 201
    expect recorded().lines().size == 1 and recorded().contains(`"session":"unnamed"`)

    expect operator().delete("/recorders/shop").status() == 204
    expect operator().get("/via/shop/c").status() == 404
    expect set_recorder("shop").int_at("exchange_count") == 0
  })
}

test "an exchange that can't be recorded isn't answered as if it had been" {
  with_server(() => {
    turn_on("shop")
    set_peer("live", each(:down, :drop))
    expect service().post("/via/shop/a", "[]").status() == 502

    set_peer("live", :ok)
    set_disk_fault(:full)
    expect service().post("/via/shop/a", "[]").status() == 507
    expect recorded().is_empty()
  })
}

test "only an operator can record, and only a listed upstream" {
  with_server(() => {
    since = checkpoint()
    expect set_recorder("shop", peer: "other").status() == 400
    turn_on("shop")
    expect anonymous().get("/via/shop/a").status() == 401
    expect operator().get("/via/shop/a/%2e%2e/%2e%2e/b").status() == 400
    expect since.outgoing_calls("").is_empty()
  })
}

// The values of the lines that have this name.
fn lines_named(reply: Reply, name: Str) -> List<Text> {
  reply.header_text.lines().filter_map(line => line.strip_prefix("{name}: ").map(it => copy it))
}

test "a service gets each cookie that the upstream sets" {
  with_server(() => {
    cookies: List<Text> = ["id=1; Path=/; SameSite=Lax", "cart=2; Path=/cart; SameSite=Strict"]
    Peers.more_headers = cookies.map(cookie => ("set-cookie", cookie))
    turn_on("shop")
    expect lines_named(service().post("/via/shop/login", "[]"), "set-cookie") == cookies
  })
}

type HeaderName = link | set_cookie | www_authenticate | x_region
type HeaderLines = List<(HeaderName, u8)> where it.size <= 5

fn HeaderName.spelling(self) -> Text { @name.replace("_", "-") }

// What a client makes of a header's lines. Commas may join them, except for cookies (RFC 9110,
// 5.3).
fn as_read(name: HeaderName, values: [Text]) -> List<Text> {
  if name is :set_cookie { copy values } else { [values.join(", ")] }
}

test "a service reads the upstream's headers as they were sent, and they match in a replay" (
  lines: HeaderLines,
) {
  set_time_limit(120s)
  with_server(() => {
    Peers.more_headers = lines.map(((name, n)) => {
      (name.spelling(), "n={n}; Expires=Wed, 21 Oct 2037 07:28:00 GMT; SameSite=Lax")
    })

    turn_on("shop")
    reply = service().get("/via/shop/a")
    for name in HeaderName.all {
      sent = Peers.more_headers.filter(it => it.0 == name.spelling()).map(it => it.1)
      expect as_read(name, lines_named(reply, name.spelling())) == as_read(name, sent)
    }

    upload(recorded())
    expect report_when_done(start_replay()).text_at("status") == "matched"
  })
}

test "the size that a HEAD asks for is passed on, and compared in a replay" {
  with_server(() => {
    turn_off("shop")
    size = service().get("/via/shop/report").body.size
    turn_on("shop")
    expect lines_named(service().call("HEAD", "/via/shop/report", ""), "content-length")
      == ["{size}"]

    upload(recorded())
    expect report_when_done(start_replay()).text_at("status") == "matched"
    Peers.version = 10
    expect report_when_done(start_replay()).text_at("first_divergence.path")
      == "/headers/content-length"
  })
}

// Makes the changes while a request is waiting for the upstream.
fn during_a_request(changes: concurrent fn()) {
  (reply, _) = tasks.all(
    () => service().get("/via/shop/slow"),
    () => {
      scenarios.wait(100ms)
      changes()
    },
  )

  expect reply.status() == 201
}

test "a recorder that's deleted and made again starts empty, even if a request was under way" {
  with_server(() => {
    turn_on("shop")
    during_a_request(() => {
      expect operator().delete("/recorders/shop").status() == 204
      turn_off("shop")
    })

    expect recorded().is_empty()
  })
}

type Change = turn_on | turn_off | delete
type Changes = List<Change> where it.size <= 3

test "an exchange is kept just if its recorder was on as it began, and hasn't been deleted" (
  was_on: Bool,
  changes: Changes,
) {
  set_time_limit(120s)
  with_server(() => {
    expect set_recorder("shop", is_on: was_on).status() == 200
    during_a_request(
      () => for change in changes {
        _ = if change is :delete {
          operator().delete("/recorders/shop")
        } else {
          set_recorder("shop", is_on: change is :turn_on)
        }
      }
    )

    expect set_recorder("shop").int_at("exchange_count") == Int(was_on and not changes.has(:delete))
  })
}
