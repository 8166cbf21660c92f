import client
import fake_net
import sim
import system { FakeEnv }
import tasks
import server/fakes
import ./sendable { names_a_host, why_unsendable }

fn environment() -> FakeEnv {
  FakeEnv {
    vars: Map.of_pairs([
      ("UPSTREAMS", "http://127.0.0.1:80"),
      ("UPSTREAM_TOKEN", "a-token-for-the-upstream"),
    ]),
  }
}

with fake_net, Http = client.new_pool(), Env = environment()

const get = Request { method: "GET", path: "/orders" }

// Returns the bytes that the upstream got, and what came of its answer.
fn send_once(request: Request, answer: Str, base: Str = "http://127.0.0.1:80") -> (Text, Outcome) {
  tasks.all(
    () => fakes.serve_once(80, answer),
    () => {
      _ = tasks.sleep(10ms)  // until the fake is listening
      from_settings().send(base, request, 5s)
    },
  )
}

test "a request is sent as it was recorded, below the upstream's path" {
  headers: exchange.Headers = Map.of_pairs([("content-type", "text/csv"), ("x-order", "7")])
  request = Request { method: "POST", path: "/a%2Fb?x=1&y=%20", headers, body: :text("1,2") }
  (got, _) = send_once(request, "HTTP/1.1 204 X\r\n\r\n", base: "http://127.0.0.1:80/v2/")
  expect got.starts_with("POST /v2/a%2Fb?x=1&y=%20 HTTP/1.1\r\n") and got.ends_with("\r\n\r\n1,2")
  expect got.count("content-type: text/csv\r\n") == 1 and got.contains("x-order: 7\r\n")
}

test "a body needn't have a content type, and a content type needn't have a body" {
  (bare, _) = send_once(
    Request { ..get, method: "PUT", body: :text("x") },
    "HTTP/1.1 204 X\r\nconnection: close\r\n\r\n",
  )
  expect bare.ends_with("\r\n\r\nx") and not bare.contains("content-type")

  typed = Request { ..get, headers: Map.of_pairs([("content-type", "text/csv")]) }
  expect send_once(typed, "HTTP/1.1 204 X\r\n\r\n").0.contains("content-type: text/csv\r\n")
}

test "any status is a reply, and a redirect isn't followed" {
  status = each(200, 302, 429, 503)
  answer =
    "HTTP/1.1 {status} X\r\nLocation: /b\r\nTransfer-Encoding: chunked\r\n\r\n2\r\nhi\r\n0\r\n\r\n"
  headers: exchange.Headers = Map.of_pairs([("location", "/b")])
  expect send_once(get, answer).1 == :reply(Reply { status, headers, body: :text("hi") })
}

test "a reply that's missing or broken is told apart from a request that never arrived" {
  answer = each("", "nonsense\r\n\r\n", "HTTP/1.1 200 X\r\ncontent-length: 9\r\n\r\nhi")
  expect send_once(get, answer).1 is :no_reply(_)
  expect from_settings().send("http://127.0.0.1:80", get, 5s) fails _
}

test "only a listed upstream is allowed" {
  listed = Upstreams { origins: ["http://orders:80"] }
  expect listed.allows(each("http://orders", "http://orders:80/", "http://ORDERS/v2"))
  other = each(
    "",
    "orders",
    "http://orders:81",
    "https://orders",
    "http://orders.evil",
    "http://orders@evil",
    "http://orders/?a",
    "http://orders/#",
    "http://orders/..",
  )
  expect not listed.allows(other)
}

// Expects that the request is refused up front, or else reaches the upstream as it's written. One
// that's accepted and can't be sent would hold its replay up for ever.
fn expect_refused_or_sent(request: Request, prefix: Str = "") {
  base = "http://127.0.0.1:80{prefix}"
  if why_unsendable(request) is not none or not from_settings().allows(base) { return }

  (got, outcome) = send_once(request, "HTTP/1.1 204 X\r\nconnection: close\r\n\r\n", base)
  expect outcome is :reply(_)
  target = prefix.trim_suffix("/") + request.path.replace("\\", "%5C")
  expect got.starts_with("{request.method} {target} HTTP/1.1\r\n")
  for name, value in request.headers {
    expect got.contains("\r\n{name}: {value}\r\n") == not names_a_host(name)
  }

  expect got.ends_with("\r\n\r\n" + request.body.bytes().utf8_lossy())
}

test "a path that the client won't send is refused, in a request and in an upstream" {
  path: Text = each("/%00", "/%C0", "/%c1", "/%252e%252e/a")
  expect why_unsendable(Request { ..get, path }) is not none
  expect not from_settings().allows("http://127.0.0.1:80{path}")
}

test "a path with any one byte, bare or escaped, is refused or sent" {
  for byte in 0..256 {
    for piece in ["{Char(u8(byte))}", "%{byte.hex(2)}", "%25{byte.hex(2)}"] {
      for path in ["/{piece}", "/.{piece}/a", "/a?{piece}"] {
        expect_refused_or_sent(Request { ..get, path })
      }
    }
  }
}

test "a path of letters, digits, marks and escapes is accepted" {
  path = each(
    "/",
    "//a/",
    "/A-z_0.9~/...",
    "/a%2Fb%20%C3%A9",
    "/a:b@c,d;e=f+$!*'()",
    "/a?b=/../&c[]=%00",
  )
  expect why_unsendable(Request { ..get, path }) is none
  expect_refused_or_sent(Request { ..get, path })
}

const path_pieces: List<Text> = [
  "/", ".", "..", "%2e", "%2F", "%", "?", "#", "\\", ";", " ", "\"", "é", "a", "@", "[", "%25",
  "2e",
]

type PathPiece = common(u8) | bare(Char) | escaped(u8)
type PathPieces = List<PathPiece> where it.size <= 6

fn path_of(pieces: PathPieces) -> Text {
  "/"
    + pieces
      .map(piece => match piece {
        :common(pick) => path_pieces[pick % path_pieces.size]
        :bare(character) => "{character}"
        :escaped(byte) => "%{byte.hex(2)}"
      })
      .join("")
}

test "a path that's accepted at upload can be sent" (pieces: PathPieces) {
  expect_refused_or_sent(Request { ..get, path: path_of(pieces) })
}

test "an upstream's path that's accepted can be sent" (pieces: PathPieces) {
  expect_refused_or_sent(get, prefix: path_of(pieces))
}

test "a header with any one byte in its name or value is refused or sent" {
  for byte in 0..256 {
    odd = "x{Char(u8(byte))}x"
    for header in [(odd, "1"), ("x-order", odd), ("content-type", odd)] {
      headers = exchange.request_headers([header])
      expect_refused_or_sent(Request { method: "POST", path: "/", headers, body: :text("1") })
    }
  }
}

const well_known_headers: List<Text> = [
  "Accept-Encoding", "Authentication-Info", "Authorization", "Connection", "Content-Encoding",
  "Content-Length", "Content-Type", "Cookie", "Expect", "Forwarded", "Host", "HTTP2-Settings",
  "Idempotency-Key", "Keep-Alive", "Proxy-Authenticate", "Proxy-Authentication-Info",
  "Proxy-Authorization", "Proxy-Connection", "Range", "Set-Cookie", "TE", "Trailer",
  "Transfer-Encoding", "Upgrade", "User-Agent", "WWW-Authenticate", "X-Api-Key", "X-Forwarded-For",
  "X-Forwarded-Host", "X-HTTP-Method-Override",
]

test "a well-known header is refused or sent, however its name is punctuated" {
  for name in well_known_headers {
    for mark in "-_.!#$%&'*+^`|~".chars {
      headers = exchange.request_headers([(name.replace("-", "{mark}"), "1")])
      expect_refused_or_sent(Request { ..get, headers })
    }
  }
}

test "a header that names a host is left out only if a credential is sent" {
  name = each("forwarded", "x-forwarded-host", "x_forwarded_host")
  request = Request { ..get, headers: Map.of_pairs([(name, "staging")]) }
  answer = "HTTP/1.1 204 X\r\nconnection: close\r\n\r\n"
  (with_token, _) = send_once(request, answer)
  expect with_token.contains("Bearer") and not with_token.contains("staging")

  _ = Env.vars.swap_remove("UPSTREAM_TOKEN")
  expect send_once(request, answer).0.contains("{name}: staging")
}

test "a method, a header and a body that are accepted at upload can be sent" (
  text: Text,
  body: Body,
) {
  method = sim.one_of(["GET", "HEAD", "POST", "DELETE", "OPTIONS", "TRACE", "M-SEARCH", "-", text])
  headers = exchange.request_headers([(sim.one_of(well_known_headers + [text]), text)])
  expect_refused_or_sent(Request { method, path: "/", headers, body })
}
