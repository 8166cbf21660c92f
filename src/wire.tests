// These tests cover what comes before the proof of the comparison. They start from the bytes of two
// replies, record one, and judge the other against it.
import client
import fake_net
import sim
import system { FakeEnv }
import tasks
import server/fakes
import ./exchange { Exchange, Reply, Request }
import ./fields
import ./pointers
import ./recording_file
import ./upstream
import ./verdict

const origin = "http://127.0.0.1:80"
const get = Request { method: "GET", path: "/" }

with fake_net,
  Http = client.new_pool(),
  Env = FakeEnv { vars: Map.of_pairs([("UPSTREAMS", origin)]) }

type Framing = by_length | in_chunks | until_closed

// Each of `header_lines` ends with CR LF. The framing is drawn, so it's never a difference.
fn on_wire(header_lines: [u8], body: [u8] = []) -> List<u8> {
  head = concat(["HTTP/1.1 200 OK\r\nconnection: close\r\n", header_lines])
  match sim.one_of(Framing.all) {
    :by_length => concat([head, "content-length: {body.size}\r\n\r\n", body])
    :until_closed => concat([head, "\r\n", body])
    :in_chunks => {
      chunks = body.chunks(7).map(chunk => concat(["{chunk.size}\r\n", chunk, "\r\n"])).join("")
      concat([head, "transfer-encoding: chunked\r\n\r\n", chunks, "0\r\n\r\n"])
    }
  }
}

fn received(bytes: [u8], request: Request = get) -> Reply {
  (_, outcome) = tasks.all(
    () => fakes.serve_once(80, bytes),
    () => {
      _ = tasks.sleep(10ms)  // until the fake is listening
      upstream.from_settings().send(origin, request, 5s)
    },
  )

  :reply(reply) = outcome else panic("a whole reply was sent")
  reply
}

// The reply as a replay finds it, after it has been written to a recording and uploaded.
fn uploaded(reply: Reply, request: Request = get) -> Reply {
  at = Moment.epoch()
  line = recording_file.line_for("s", Exchange { started_at: at, ended_at: at, request, reply })
  recording_file.read_sessions(line)["s"][0].reply
}

// Returns the path that's reported, or none if the replies match.
fn divergence(recorded: [u8], live: [u8], volatile: [Text] = []) -> Text? {
  patterns =
    volatile.map(it => pointers.parse_pattern(it, fields.reply_parts) else panic("bad pointer"))
  verdict.judge(uploaded(received(recorded)), :reply(received(live)), patterns).pointer()
}

// Headers

fn with_header(name: Str, value: [u8]) -> List<u8> { on_wire(concat([name, ": ", value, "\r\n"])) }

test "a header's value is compared byte for byte, even if it isn't UTF-8" {
  // Most of these are an é in some encoding, or what a reader might put in its place.
  texts: [Str] = ["é", "e", "E", "", "_", "%E9", "\u{fffd}", "\u{fffd}E9", "\u{fffd}e9"]
  values = texts.map(text => concat([text])) + [[0xE9], [0xE8], [0xE9, 0xE9]]
  for was in values {
    for now in values {
      found = divergence(with_header("x-name", was), with_header("x-name", now))
      expect found == if was == now { none } else { some("/headers/x-name") }
    }
  }
}

type HeaderName = etag | date | link
type ValueByte = u8 where it > ' ' and it != 0x7F
data HeaderLine { name: HeaderName, value: List<ValueByte> }
type HeaderLines = List<HeaderLine> where it.size <= 5

// Writes each name in either case, and each value with any spaces around it.
fn with_headers(lines: [HeaderLine]) -> List<u8> {
  on_wire(lines.flat_map(line => {
    name: Text = sim.one_of([line.name.name.lower_ascii(), line.name.name.upper_ascii()])
    padding: Text = sim.one_of(["", " ", " \t "])
    concat([name, ":", padding, line.value.map(byte => u8(byte)), padding, "\r\n"])
  }))
}

test "replies match just when each header that isn't volatile has the same values" (
  recorded: HeaderLines,
  added: HeaderLine?,
  dropped_at: u8,
  volatile: HeaderName,
) {
  var live: List<HeaderLine> = recorded.sorted_by(line => line.name.name)
  if dropped_at < live.size { _ = live.remove(dropped_at) }
  if added is some(line) { live.push(line) }

  differing = HeaderName.all
    .filter(name => name != volatile)
    .filter(name => recorded.filter(it => it.name == name) != live.filter(it => it.name == name))
    .map(name => "/headers/{name.name}")

  found = divergence(with_headers(recorded), with_headers(live), [
    "/headers/{volatile.name.upper_ascii()}",
  ])
  expect if found is some(path) { differing.has(path) } else { differing.is_empty() }
}

test "two cookies that are folded into one line are a difference" {
  apart = on_wire("Set-Cookie: id=1\r\nSet-Cookie: cart=2\r\n")
  expect divergence(apart, with_header("set-cookie", "id=1, cart=2")) == "/headers/set-cookie"
}

test "cookies match themselves, even beside an empty one" {
  (first, second) = (each("", "id=1"), each("", "cart=2"))
  reply = on_wire("Set-Cookie: {first}\r\nSet-Cookie: {second}\r\n")
  expect divergence(reply, reply) is none
}

fn with_trailer(line: Str) -> List<u8> {
  concat([
    "HTTP/1.1 200 OK\r\nconnection: close\r\ntransfer-encoding: chunked\r\n\r\n0\r\n{line}\r\n",
  ])
}

test "a trailer is compared as a header is" {
  (ok, failed) = (with_trailer("Outcome: ok\r\n"), with_trailer("Outcome: failed\r\n"))
  expect divergence(ok, ok) is none
  expect divergence(ok, each(failed, with_trailer(""))) == "/headers/outcome"
  expect divergence(ok, failed, ["/headers/outcome"]) is none
}

test "a header that Connection names is left out of both replies, whoever wrote the recording" {
  headers: exchange.Headers = Map.of_pairs([("X-Hop", "1"), ("Connection", "close, X-Hop")])
  live = received("HTTP/1.1 200 OK\r\nX-Hop: 1\r\nConnection: close, X-Hop\r\n\r\n")
  expect uploaded(Reply { status: 200, headers }) == live and live.headers.is_empty()
}

// Bodies

test "a change of size is found for any method, unless it's in a volatile field" (
  was: u8,
  now: u8,
) {
  method: Text = sim.one_of(["GET", "HEAD", "POST", "PUT", "DELETE", "OPTIONS"])
  request = Request { ..get, method }
  replies = [was, now].map(size => {
    head = "HTTP/1.1 200 OK\r\nconnection: close\r\ncontent-length: {size}\r\n\r\n"
    received(if method == "HEAD" { head } else { head + "x".repeat(size) }, request)
  })

  (recorded, live) = (uploaded(replies[0], request), upstream.Outcome.reply(replies[1]))
  expect (verdict.judge(recorded, live, []) is :matched) == (was == now)

  holder: pointers.Pattern = if method == "HEAD" {
    [:named("headers"), :named("content-length")]
  } else {
    [:named("body")]
  }

  expect verdict.judge(recorded, live, [holder]) is :matched
}

fn body_divergence(recorded: [u8], live: [u8], volatile: [Text] = []) -> Text? {
  divergence(on_wire([], recorded), on_wire([], live), volatile)
}

test "a body that isn't a JSON object or list is compared byte for byte" (
  before: List<u8>,
  was: u8?,
  now: u8?,
  after: List<u8>,
) {
  // None of these can be completed to an object or a list that reads without loss.
  start: Text = sim.one_of(["x", "1", "\"", "[]x", `{"a":1,"a":2}`, `{"\ud83d":1}`, "\u{feff}[]x"])
  recorded = concat([start, before, if was is some(byte) { [byte] } else { [] }, after])
  live = concat([start, before, if now is some(byte) { [byte] } else { [] }, after])
  expect body_divergence(recorded, live) == if was == now { none } else { some("/body") }
}

test "JSON values that a careless reader would take for one another all differ" {
  spellings = `0 -0 0.0 1e999 2e999 1E999 1e-999 9007199254740992 9007199254740993 0.1 null false `
    + `0.10000000000000001 "null" "0" "" "\t" "\u0000" [] {} "[]" [null] {"0":null} {"":null} `
    + `"\u00e9" "e\u0301" "\\u00e9" "\ufffd" "\ud83d" "\ud83e" {"a":1} {"A":1} {"a":2,"a":1} `
    + `{"a":3,"\u0061":1} {"\ud83d":1} {"\ud83e":1} {"\ufffd":1}`
  values = spellings.words().map(text => concat([text])) + [['"', 0xE8, '"'], ['"', 0xE9, '"']]

  replies = values.map(value => received(on_wire([], concat(["[", value, "]"]))))
  for i, was in replies {
    for j, now in replies {
      expect (verdict.judge(uploaded(was), :reply(now), []) is :matched) == (i == j)
    }
  }
}

type HalfPair = Int where 0xD800 <= it <= 0xDFFF

type Value =
  | null
  | bool(Bool)
  | number(Int)
  | text(Text)
  | cut_text(Text, HalfPair)
  | list(List<Value>)
  | object(Map<Text, Value>)

fn spaced(token: Str) -> Text { sim.one_of(["", "", " ", "\n", "\r\n\t "]) + token }

fn unicode_escape(unit: Int) -> Text { `\u` + sim.one_of([unit.hex(4), unit.hex(4).upper_ascii()]) }

// Writes each character in any of the ways that JSON allows.
fn spelled_string(text: Str, end: Str = "") -> Text {
  var out = spaced("\"")
  for character in text.chars {
    code = Int(character)
    var ways = List<Text>()
    if code >= 0x20 and character is not '"' | '\\' { ways.push("{character}") }
    if character is '"' | '\\' | '/' { ways.push("\\{character}") }
    if character == '\n' { ways.push(`\n`) }
    ways.push(
      if code < 0x10000 {
        unicode_escape(code)
      } else {
        unicode_escape(0xD7C0 + code / 0x400) + unicode_escape(0xDC00 + code % 0x400)
      }
    )

    out.add(sim.one_of(ways))
  }

  out + end + "\"" + spaced("")
}

// Writes a value with drawn spacing, escapes and order of members.
fn spelled(value: Value) -> Text {
  match value {
    :null => spaced("null")
    :bool(it) => spaced("{it}")
    :number(it) => spaced("{it}") + spaced("")
    :text(it) => spelled_string(it)
    :cut_text(it, half) => spelled_string(it, end: unicode_escape(half))
    :list(items) => spaced("[") + items.map(item => spelled(item)).join(",") + spaced("]")
    :object(members) => {
      var shuffled = List<Text>()
      for name, member in members {
        shuffled.insert(Sim.below(shuffled.size + 1), spelled_string(name) + ":" + spelled(member))
      }

      spaced("\{") + shuffled.join(",") + spaced("}") + spaced("")
    }
  }
}

// One level on the way down to a field, with the values that are beside it.
type Level =
  | member(name: Text, others: Map<Text, Value>)
  | item(before: List<Value>, after: List<Value>)

type Levels = List<Level> where 1 <= it.size <= 3

// Returns a document that has `value` at the bottom of the levels, and may have a byte-order mark.
fn document(has_mark: Bool, levels: [Level], value: Value) -> Text {
  var inner = copy value
  for level in reverse levels {
    inner = match level {
      :item(before, after) => :list(before + [inner] + after)
      :member(name, others) => {
        var members = copy others
        members[name] = inner
        :object(members)
      }
    }
  }

  (if has_mark { "\u{feff}" } else { "" }) + spelled(inner)
}

fn Level.step(self) -> Text {
  match self {
    :item(before, _) => "/{before.size}"
    :member("*", _) => "/~2"
    :member(name, _) => "/" + name.replace("~", "~0").replace("/", "~1")
  }
}

fn pointer_to(levels: [Level]) -> Text { "/body" + levels.map(level => level.step()).join("") }

test "a changed value is reported at its path, however the JSON is written" (
  has_mark: Bool,
  levels: Levels,
  was: Value,
  now: Value,
) {
  expect body_divergence(document(has_mark, levels, was), document(has_mark, levels, was)) is none

  found = body_divergence(document(has_mark, levels, was), document(has_mark, levels, now))
  match (was, now) {
    _ if was == now => expect found is none
    (:list(_), :list(_)) | (:object(_), :object(_)) =>
      expect found is some(path) and path.starts_with(pointer_to(levels) + "/")
    else => expect found == pointer_to(levels)
  }
}

test "a volatile field is found however the JSON is written, and hides no other" (
  has_mark: Bool,
  levels: Levels,
  was: Value,
  now: Value,
) {
  steps = levels.map(level => sim.one_of([level.step(), level.step(), "/*"]))
  volatile: List<Text> = ["/body" + steps.join("") + "/at"]
  recorded = document(has_mark, levels, :object(Map.of_pairs([("at", was), ("atom", :null)])))
  same = document(has_mark, levels, :object(Map.of_pairs([("at", now), ("atom", :null)])))
  changed = document(has_mark, levels, :object(Map.of_pairs([("at", now), ("atom", :bool(true))])))

  expect body_divergence(recorded, same, volatile) is none
  expect body_divergence(recorded, changed, volatile) == pointer_to(levels) + "/atom"
}

test "a volatile field is ignored in JSON that has a byte-order mark or half an emoji" {
  (recorded, live): (Text, Text) = each(
    (`{"at":1,"\ufffd":"\ud83c"}`, `{"at":2,"\ufffd":"\ud83c"}`),
    ("\u{feff}" + `{"at":1}`, "\u{feff}" + `{"at":2}`),
    (`{"at":1,"title":"Tea \ud83c"}`, `{"at":2,"title":"Tea \ud83c"}`),
    (`{"at":"now"}`, `{"at":"\ud83c"}`),
  )

  expect body_divergence(recorded, live, ["/body/at"]) is none
}

test "a byte-order mark that comes or goes is a difference" (levels: Levels, has_mark: Bool) {
  (recorded, live) = (document(has_mark, levels, :null), document(not has_mark, levels, :null))
  expect body_divergence(recorded, live, ["/body/*"]) == "/body"
}
