import ./samples { line }

fn paths(file: Str, session: Str) -> List<Text> {
  read_sessions(file)[session].map(it => it.request.path)
}

fn with_request(request: Str) -> Text {
  line("/", 0, 1).replace(`{"method":"GET","path":"/"}`, request)
}

test "a session's exchanges are in the order that they started, and a tie keeps its lines' order" {
  file = line("/c", 5, 6)
    + line("/x", 0, 1, session: "s2")
    + "\r\n"
    + line("/b", 5, 5)
    + line("/a", 1, 9)
  expect paths(file, "s1") == ["/a", "/c", "/b"]
  expect paths(file, "s2") == ["/x"]
}

test "a bad line is refused by its number" {
  bad_lines: List<Text> = [
    "not json",
    line("/a", 2, 1),
    line("/a", 0, 1, session: ""),
    line("/a", 0, 1).replace("200", "99"),
    line("/a", 0, 1).replace(`"body"`, `"bodies"`),
  ]

  for bad in bad_lines {
    expect read_sessions(line("/a", 0, 1) + "\n" + bad) fails BadLine { number: 3, reason }
      and not reason.contains("line 1")
  }
}

test "a request that can't be sent as it was recorded is refused" {
  path =
    each("", "orders", "@evil.example/", "http://evil.example/", "/a/../b", "/%2e%2e/b", "/a#b")
  expect read_sessions(line(path, 0, 1)) fails BadLine { number: 1, .. }
}

test "a method or a header that would break the request is refused" {
  request = each(
    `{"method":"get","path":"/"}`,
    `{"method":"GET / HTTP/1.1\r\n","path":"/"}`,
    `{"method":"GET","path":"/","headers":{"a":"1\r\nb: 2"}}`,
    `{"method":"GET","path":"/","headers":{"a b":"1"}}`,
  )
  expect read_sessions(with_request(request)) fails BadLine { number: 1, .. }
}

test "credentials and a connection's own headers are dropped" {
  headers = `{"Authorization":"Bearer x","Host":"staging","Content-Length":"0","X-A":"1","x-a":"2"}`
  file = with_request(`{"method":"GET","path":"/","headers":` + headers + "}")
  expect read_sessions(file)["s1"][0].request.headers == Map.of_pairs([("x-a", "1, 2")])
}

test "a body may be base64" {
  file = with_request(`{"method":"PUT","path":"/","body":{"base64":"/wA="}}`)
  expect read_sessions(file)["s1"][0].request.body.bytes() == [255, 0]
}

fn expect_compact(bytes: [u8]) {
  at = Moment.epoch()
  request = Request { method: "GET", path: "/" }
  reply = Reply { status: 200, body: exchange.Body.of(bytes) }
  written = line_for("s", Exchange { started_at: at, ended_at: at, request, reply })
  expect written.size <= 2 * bytes.size + 250
  expect read_sessions(written)["s"][0].reply.body.bytes() == bytes
}

test "any body reads back, and takes at most twice its size" (text: Text, bytes: List<u8>) {
  expect_compact(text.repeat(300))
  expect_compact(bytes)
}

test "so does a body that repeats any one of the first characters" {
  for code in 0..256 { expect_compact("{Char(u8(code))}".repeat(300)) }
}
