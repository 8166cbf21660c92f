fn body_field(text: Str) -> Field { of_body(:text(text)) }

data Sample is json.Json { count: Int?, is_open: Bool, lists: Map<Text, List<Text>> }

test "a JSON body keeps all of its values" (samples: List<Sample?>) {
  text = json.encode(samples)
  expect body_field(text).json() == text
}

test "a number is never rounded, and a string has one spelling" {
  expect body_field(` [9007199254740993, 1.0, "\u0041"] `).json() == `[9007199254740993,1.0,"A"]`
}

test "a body that can't be read without loss has no fields" {
  too_deep = "[".repeat(101) + "]".repeat(101)
  text: Text =
    each("", "plain", "42", `{"a":1,"a":2}`, `["\ud83d"]`, `{"a":`, "\u{feff}[]", too_deep)
  expect body_field(text) == Field { content: :opaque(:text(text)) }
}

test "a body is the same whether it was recorded as text or as base64" {
  text = each("plain", `{"a":1}`)
  expect of_body(:base64(copy text.bytes)) == body_field(text)
}

test "a request's path, query, body and headers are fields" {
  request = of_request(Request {
    method: "POST",
    path: "/orders/a%2Fb?tag=x+y%2B&tag=z&flag&bad=%ff",
    headers: Map.of_pairs([("x-order", "7")]),
    body: :text(`{"lines":[{"sku":3}]}`),
  })

  expect request.at(["path"])?.json() == `["orders","a/b"]`
  expect request.at(["query"])?.json() == `{"tag":"x y+","bad":"%ff"}`
  expect request.at(["body", "lines", "0", "sku"])?.json() == "3"
  expect request.at(["headers", "x-order"])?.json() == `"7"`
  expect request.at(["body", "lines", "1"]) is none
}
