// Which requests share a connection, and what happens when the upstream ends one.
import fake_net
import json
import system { FakeDisk }
import tasks
import test_peers { PeerEvent, Step, with_peers }
import ./samples { PlanBody, line, recorder_body }
import ./sockets { call, environment, live, serve_until }

with fake_net, Env = environment(), Fs, Disk, FileInfo, FileControl = FakeDisk.new()

// It has no `Connection: close`.
fn answer(request: Str) -> Step {
  body: Str = if request.starts_with("HEAD") { "" } else { `{}` }
  test_peers.send(0, "HTTP/1.1 200 OK\r\ncontent-length: 2\r\n\r\n{body}")
}

// The method and the path.
fn call_in(request: Str) -> Text { request.cut_text(" HTTP/1.1").0 }

// Replays the calls, one after another, and returns the report.
fn replay(calls: [Text]) -> Text {
  var file = ""
  for index, it in calls {
    (method, path) = it.cut(' ')
    reply: Str = if method == "HEAD" { "" } else { `{}` }
    file.add(line(path else panic("a call has a path"), index, index, reply, method: method))
  }

  _ = call("PUT", "/recordings/monday", file)
  body = json.encode(PlanBody { upstream: live, volatile: ["/body/at", "/headers"] })
  id = call("POST", "/replays", body).split('"').get(3) else panic("a replay has an id")
  _ = tasks.sleep(5s)
  call("GET", "/replays/{id}")
}

// Passes the calls through a recorder, one after another, and returns its entry in the list.
fn record(calls: [Text]) -> Text {
  _ = call("PUT", "/recorders/shop", recorder_body(live))
  for it in calls {
    (method, path) = it.cut(' ')
    _ = call(method, "/via/shop{path else panic("a call has a path")}")
  }

  call("GET", "/recorders")
}

// The calls that an upstream read, and what the server then showed.
data Seen { heard: List<Text>, shown: Text }

fn with_upstream(
  hears: fn(PeerEvent, edit List<u8>) -> List<Step>,
  operate: concurrent fn() -> Text,
) -> Text {
  run = with_peers(
    1m,
    [test_peers.Server { port: 9000 }],
    [],
    hears,
    () => serve_until(10s, operate),
  )
  run.result else panic("the server stops at SIGTERM")
}

// This upstream answers one request on each connection, reads no more, and then ends it.
fn with_closing_upstream(ending: Step, operate: concurrent fn() -> Text) -> Seen {
  var heard = List<Text>(), answered = Set<Text>()
  shown = with_upstream((event, received) => {
    if answered.has(event.peer) { return [] }
    request = test_peers.read_http_message(edit received) else return []
    answered.add(event.peer)
    heard.push(call_in(request))
    [answer(request), ending]
  }, operate)

  Seen { heard, shown }
}

test "an upstream that closes each connection without saying so hears a write after a read" {
  calls: List<Text> = ["GET /orders/7", "{each("DELETE", "PUT", "OPTIONS")} /orders/7"]
  ending = Step { after_ms: each(5, 50), action: :close }
  if each(true, false) {
    seen = with_closing_upstream(ending, () => replay(calls))
    expect seen.heard == calls and seen.shown.contains(`"status":"matched"`)
  } else {
    seen = with_closing_upstream(ending, () => record(calls))
    expect seen.heard == calls and seen.shown.contains(`"exchange_count":2`)
  }
}

test "an upstream that only stops sending, and so causes no reset, hears a read after a read" {
  calls: List<Text> = ["GET /orders/7", "{each("GET", "HEAD")} /orders/8"]
  seen = with_closing_upstream(Step { after_ms: 5, action: :shutdown }, () => replay(calls))
  expect seen.heard == calls and seen.shown.contains(`"status":"matched"`)
}

type Method = get | head | options | put | delete | post | patch
type Methods = List<Method> where 1 <= it.size <= 4
type Milliseconds = Int where 1 <= it <= 50

// With `shutdown` it stops sending but doesn't close, so a request that's lost causes no reset. A
// reset destroys a reply that's still on its way, so it waits out the network's delays.
table Ending | action: test_peers.Action | wait_ms: Int {
  close      | :close                    | 0
  shutdown   | :shutdown                 | 0
  reset      | :reset                    | 20
}

test "an upstream hears each request once, however and whenever it ends its connections" (
  methods: Methods,
  ending: Ending,
  after_ms: Milliseconds,
  is_replay: Bool,
) {
  set_time_limit(120s)
  calls = List.filled_by(methods.size, at => "{methods[at].name.upper_ascii()} /orders/{at}")
  seen = with_closing_upstream(
    Step { after_ms: ending.wait_ms + after_ms, action: ending.action },
    () => {
      if is_replay { replay(calls) } else { record(calls) }
    },
  )

  expect seen.heard == calls
  expect seen.shown.contains(
    if is_replay { `"status":"matched"` } else { "\"exchange_count\":{calls.size}" }
  )
}

// This upstream keeps its connections, but ends one with no reply the first `times` that it reads
// a request for /2.
fn with_upstream_that_hangs_up(
  ending: test_peers.Action,
  times: Int,
  operate: concurrent fn() -> Text,
) -> Seen {
  var heard = List<Text>()
  shown = with_upstream((_, received) => {
    request = test_peers.read_http_message(edit received) else return []
    heard.push(call_in(request))
    hangs_up = call_in(request).ends_with("/2") and heard.count(it => it.ends_with("/2")) <= times
    [if hangs_up { Step { action: ending } } else { answer(request) }]
  }, operate)

  Seen { heard, shown }
}

test "a write that the upstream reads and hangs up on diverges, and isn't repeated" {
  calls: List<Text> = ["GET /1", "{each("DELETE", "PUT", "OPTIONS", "POST", "PATCH")} /2"]
  seen = with_upstream_that_hangs_up(each(:close, :reset), 1, () => replay(calls))
  expect seen.heard == calls and seen.shown.contains(`"first_divergence":{"index":1,`)
  expect seen.shown.contains(`"path":"/status"`) and seen.shown.contains(`"no_reply"`)
}

test "a GET whose reused connection ends with no reply is sent just once more" {
  times = each(1, 2)
  seen =
    with_upstream_that_hangs_up(each(:close, :reset), times, () => replay(["GET /1", "GET /2"]))
  expect seen.heard == ["GET /1", "GET /2", "GET /2"]
  expect seen.shown.contains(if times == 1 { `"status":"matched"` } else { `"no_reply"` })
}

test "GETs share a connection, which no write is sent on" {
  var connections = List<Text>()
  _ = with_upstream(
    (event, received) => {
      request = test_peers.read_http_message(edit received) else return []
      connections.push(event.peer)
      [answer(request)]
    },
    () => replay(["GET /1", "GET /2", "PUT /3", "GET /4"]),
  )

  expect connections == ["9000/0", "9000/0", "9000/1", "9000/0"]
}

test "a GET that's hung up on diverges if the upstream has kept no connection" {
  seen = with_upstream_that_hangs_up(each(:close, :reset), 1, () => replay(["GET /2"]))
  expect seen.heard == ["GET /2"] and seen.shown.contains(`"no_reply"`)
}
