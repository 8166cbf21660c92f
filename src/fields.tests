fn body_value(body: Body) -> Text? { of_reply(Reply { status: 200, body }).value_at(["body"]) }

fn body_content(body: Body) -> Content { of_body(body).field().content() }

data Sample is json.Json { count: Int?, is_open: Bool, lists: Map<Text, List<Text>> }

test "a JSON body keeps all of its values" (samples: List<Sample?>) {
  text = json.encode(samples)
  expect body_value(:text(text)) == text
}

test "a number is never rounded, and a string has one spelling" {
  expect body_value(:text(` [9007199254740993, 1.0, "\u0041"] `)) == `[9007199254740993,1.0,"A"]`
}

test "a body that can't be read without loss has no fields" {
  too_deep = "[".repeat(101) + "]".repeat(101)
  text: Text = each(
    "",
    "plain",
    "42",
    `{"a":1,"a":2}`,
    `[{"\ud83d":1}]`,
    `{"a":`,
    "\u{feff}\u{feff}[]",
    too_deep,
  )
  expect body_content(:text(text)) == :opaque(:text(text))
}

test "a body is the same whether it was recorded as text or as base64" {
  text = each("plain", `{"a":1}`)
  expect body_content(:base64(copy text.bytes)) == body_content(:text(text))
  expect body_value(:base64(copy text.bytes)) == body_value(:text(text))
}

test "a request's path, query, body and headers are fields" {
  request = of_request(Request {
    method: "POST",
    path: "/orders/a%2Fb?tag=x+y%2B&tag=z&flag&bad=%ff",
    headers: Map.of_pairs([("x-order", "7")]),
    body: :text(`{"lines":[{"sku":3}]}`),
  })

  expect request.value_at(["path"]) == `["orders","a/b"]`
  expect request.value_at(["query"]) == `{"tag":"x y+","bad":"%ff"}`
  expect request.value_at(["body", "lines", "0", "sku"]) == "3"
  expect request.value_at(["headers", "x-order"]) == `"7"`
  expect request.value_at(["body", "lines", "1"]) is none
}

test "an item is found only by its index as that's usually written" {
  reply = of_reply(Reply { status: 200, body: :text("[5,6]") })
  expect reply.value_at(["body", "1"]) == "6"
  expect reply.value_at(["body", each("01", "+1", "-0", "-1", "2", "")]) is none
}

test "values are found for paths in any order" {
  reply = of_reply(Reply { status: 200, body: :text(`{"a":[5,6]}`) })
  paths: List<FieldPath> = [
    ["body", "a", "1"],
    ["body", "b", "0"],
    ["body", "a"],
    ["status"],
    ["body", "a", "0"],
  ]
  expect reply.values_at(paths).map(value => value else "none")
    == ["6", "none", "[5,6]", "200", "5"]
}

test "a body is shown with its byte-order mark, and a string with its half of a pair" {
  expect body_value(:text("\u{feff}[1]")) == json.encode(Body.text("\u{feff}[1]"))
  expect body_value(:text(`["a\uD83D"]`)) == `["a\ud83d"]`
}

test "half a surrogate pair leaves a body opaque just when it's in a name" (
  name: Text,
  before: Map<Text, Text>,
  is_in_name: Bool,
) {
  whole = json.quote(name)
  cut = whole.trim_suffix("\"") + `\ud83d"`
  member = if is_in_name { "{cut} :{whole}" } else { "{whole} :{cut}" }
  expect (body_content(:text("[{json.encode(before)},\{{member}}]")) is :opaque(_)) == is_in_name
}

test "each member of an object is found by its name, however many there are" {
  count = each(0, 1, 7, 8, 9, 16, 17, 100)
  members = List.filled_by(count, n => "\"m{n}\":[{n}]").join(",")
  reply = of_reply(Reply { status: 200, body: :text("\{{members}}") })
  for n in 0..count { expect reply.value_at(["body", "m{n}"]) == "[{n}]" }
  expect reply.value_at(["body", "m{count}"]) is none
}
