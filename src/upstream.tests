import client
import fake_net
import tasks
import server/fakes

with fake_net, Http = client.new_pool()

fn upstreams() -> Upstreams { Upstreams { origins: ["http://127.0.0.1:80"] } }

const get = Request { method: "GET", path: "/orders" }

// Returns the bytes that the upstream got, and what came of its answer.
fn send_once(request: Request, answer: Str, base: Str = "http://127.0.0.1:80") -> (Text, Outcome) {
  tasks.all(
    () => fakes.serve_once(80, answer),
    () => {
      _ = tasks.sleep(10ms)  // until the fake is listening
      upstreams().send(base, request, 5s)
    },
  )
}

test "a request is sent as it was recorded, below the upstream's path" {
  headers: exchange.Headers = Map.of_pairs([("content-type", "text/csv"), ("x-order", "7")])
  request = Request { method: "POST", path: "/a%2Fb?x=1&y=%20", headers, body: :text("1,2") }
  (got, _) = send_once(request, "HTTP/1.1 204 X\r\n\r\n", base: "http://127.0.0.1:80/v2/")
  expect got.starts_with("POST /v2/a%2Fb?x=1&y=%20 HTTP/1.1\r\n") and got.ends_with("\r\n\r\n1,2")
  expect got.count("content-type: text/csv\r\n") == 1 and got.contains("x-order: 7\r\n")
}

test "a body needn't have a content type, and a content type needn't have a body" {
  (bare, _) = send_once(
    Request { ..get, method: "PUT", body: :text("x") },
    "HTTP/1.1 204 X\r\nconnection: close\r\n\r\n",
  )
  expect bare.ends_with("\r\n\r\nx") and not bare.contains("content-type")

  typed = Request { ..get, headers: Map.of_pairs([("content-type", "text/csv")]) }
  expect send_once(typed, "HTTP/1.1 204 X\r\n\r\n").0.contains("content-type: text/csv\r\n")
}

test "any status is a reply, and a redirect isn't followed" {
  status = each(200, 302, 429, 503)
  answer =
    "HTTP/1.1 {status} X\r\nLocation: /b\r\nTransfer-Encoding: chunked\r\n\r\n2\r\nhi\r\n0\r\n\r\n"
  headers: exchange.Headers = Map.of_pairs([("location", "/b")])
  expect send_once(get, answer).1 == :reply(Reply { status, headers, body: :text("hi") })
}

test "a reply that's missing or broken is told apart from a request that never arrived" {
  answer = each("", "nonsense\r\n\r\n", "HTTP/1.1 200 X\r\ncontent-length: 9\r\n\r\nhi")
  expect send_once(get, answer).1 is :no_reply(_)
  expect upstreams().send("http://127.0.0.1:80", get, 5s) fails _
}

test "only a listed upstream is allowed" {
  listed = Upstreams { origins: ["http://orders:80"] }
  expect listed.allows(each("http://orders", "http://orders:80/", "http://ORDERS/v2"))
  other = each(
    "",
    "orders",
    "http://orders:81",
    "https://orders",
    "http://orders.evil",
    "http://orders@evil",
    "http://orders/?a",
    "http://orders/#",
    "http://orders/..",
  )
  expect not listed.allows(other)
}

test "a path that's accepted at upload can be sent" (picks: List<u8>) {
  pieces: [Str] = [
    "/", ".", "..", "%2e", "%2F", "%", "?", "#", "\\", ";", " ", "\"", "é", "a", "@", "[",
  ]
  path = "/" + picks.first_items(6).map(pick => pieces[pick % 16]).join("")
  if why_unsendable(Request { ..get, path }) is none {
    expect send_once(Request { ..get, path }, "HTTP/1.1 204 X\r\n\r\n").1 is :reply(_)
  }
}
