// These tests cover what comes before the proof of the comparison. They start from the bytes of two
// replies, record one, and judge the other against it.
import client
import fake_net
import sim
import system { FakeEnv }
import tasks
import server/fakes
import ./exchange { Exchange, Reply, Request }
import ./fields
import ./pointers
import ./recording_file
import ./upstream
import ./verdict

const origin = "http://127.0.0.1:80"
const get = Request { method: "GET", path: "/" }

with fake_net,
  Http = client.new_pool(),
  Env = FakeEnv { vars: Map.of_pairs([("UPSTREAMS", origin)]) }

type Framing = by_length | in_chunks | until_closed

// Each of `header_lines` ends with CR LF. The framing is drawn, so it's never a difference.
fn on_wire(header_lines: [u8], body: [u8] = []) -> List<u8> {
  head = concat(["HTTP/1.1 200 OK\r\nconnection: close\r\n", header_lines])
  match sim.one_of(Framing.all) {
    :by_length => concat([head, "content-length: {body.size}\r\n\r\n", body])
    :until_closed => concat([head, "\r\n", body])
    :in_chunks => {
      chunks = body.chunks(7).map(chunk => concat(["{chunk.size}\r\n", chunk, "\r\n"])).join("")
      concat([head, "transfer-encoding: chunked\r\n\r\n", chunks, "0\r\n\r\n"])
    }
  }
}

fn received(bytes: [u8]) -> Reply {
  (_, outcome) = tasks.all(
    () => fakes.serve_once(80, bytes),
    () => {
      _ = tasks.sleep(10ms)  // until the fake is listening
      upstream.from_settings().send(origin, get, 5s)
    },
  )

  :reply(reply) = outcome else panic("a whole reply was sent")
  reply
}

// The reply as a replay finds it, after it has been written to a recording and uploaded.
fn uploaded(reply: Reply) -> Reply {
  at = Moment.epoch()
  line =
    recording_file.line_for("s", Exchange { started_at: at, ended_at: at, request: get, reply })
  recording_file.read_sessions(line)["s"][0].reply
}

// Returns the path that's reported, or none if the replies match.
fn divergence(recorded: [u8], live: [u8], volatile: [Text] = []) -> Text? {
  patterns =
    volatile.map(it => pointers.parse_pattern(it, fields.reply_parts) else panic("bad pointer"))
  verdict.judge(uploaded(received(recorded)), :reply(received(live)), patterns).pointer()
}

// Headers

fn with_header(name: Str, value: [u8]) -> List<u8> { on_wire(concat([name, ": ", value, "\r\n"])) }

test "a header's value is compared byte for byte, even if it isn't UTF-8" {
  // Most of these are an é in some encoding, or what a reader might put in its place.
  values: List<List<u8>> = [
    [0xE9],
    [0xE8],
    [0xE9, 0xE9],
    concat(["é"]),
    concat(["_"]),
    concat(["%E9"]),
    concat(["\u{fffd}"]),
    concat(["\u{fffd}E9"]),
    concat(["\u{fffd}e9"]),
    concat(["e"]),
    concat(["E"]),
    [],
  ]

  for was in values {
    for now in values {
      found = divergence(with_header("x-name", was), with_header("x-name", now))
      expect found == if was == now { none } else { some("/headers/x-name") }
    }
  }
}

type HeaderName = etag | date | link
type ValueByte = u8 where it > ' ' and it != 0x7F
data HeaderLine { name: HeaderName, value: List<ValueByte> }
type HeaderLines = List<HeaderLine> where it.size <= 5

// Writes each name in either case, and each value with any spaces around it.
fn with_headers(lines: [HeaderLine]) -> List<u8> {
  on_wire(lines.flat_map(line => {
    name: Text = sim.one_of([line.name.name.lower_ascii(), line.name.name.upper_ascii()])
    padding: Text = sim.one_of(["", " ", " \t "])
    concat([name, ":", padding, line.value.map(byte => u8(byte)), padding, "\r\n"])
  }))
}

test "replies match just when each header that isn't volatile has the same values" (
  recorded: HeaderLines,
  added: HeaderLine?,
  dropped_at: u8,
  volatile: HeaderName,
) {
  var live: List<HeaderLine> = recorded.sorted_by(line => line.name.name)
  if dropped_at < live.size { _ = live.remove(dropped_at) }
  if added is some(line) { live.push(line) }

  differing = HeaderName.all
    .filter(name => name != volatile)
    .filter(name => recorded.filter(it => it.name == name) != live.filter(it => it.name == name))
    .map(name => "/headers/{name.name}")

  found = divergence(with_headers(recorded), with_headers(live), [
    "/headers/{volatile.name.upper_ascii()}",
  ])
  expect if found is some(path) { differing.has(path) } else { differing.is_empty() }
}

fn with_trailer(line: Str) -> List<u8> {
  concat([
    "HTTP/1.1 200 OK\r\nconnection: close\r\ntransfer-encoding: chunked\r\n\r\n0\r\n{line}\r\n",
  ])
}

test "a trailer is compared as a header is" {
  (ok, failed) = (with_trailer("Outcome: ok\r\n"), with_trailer("Outcome: failed\r\n"))
  expect divergence(ok, ok) is none
  expect divergence(ok, each(failed, with_trailer(""))) == "/headers/outcome"
  expect divergence(ok, failed, ["/headers/outcome"]) is none
}

test "a header that Connection names is left out of both replies, whoever wrote the recording" {
  headers: exchange.Headers = Map.of_pairs([("X-Hop", "1"), ("Connection", "close, X-Hop")])
  live = received("HTTP/1.1 200 OK\r\nX-Hop: 1\r\nConnection: close, X-Hop\r\n\r\n")
  expect uploaded(Reply { status: 200, headers }) == live and live.headers.is_empty()
}
