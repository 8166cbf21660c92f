// That the client does send all that these rules accept is tested in upstream.tests.

const get = Request { method: "GET", path: "/orders" }

test "a header with an underscore is refused only if it could pass for a guarded one" {
  name = each("content_length", "proxy_authorization", "keep.alive", "order_id", "content_type")
  headers: exchange.Headers = Map.of_pairs([(name, "1")])
  expect (why_unsendable(Request { ..get, headers }) is none)
    == (name is "order_id" | "content_type")
}

test "a method that the client may not send is refused" {
  expect why_unsendable(Request { ..get, method: each("CONNECT", "TRACE") }) is not none
}
