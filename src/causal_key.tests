fn key(path: Str, body: Str = "") -> Text {
  places: List<FieldPath> = [["body", "order"], ["query", "order"], ["path", "1"]]
  of(Request { method: "POST", path, body: :text(body) }, places)
}

test "an order has one key, wherever a request names it" {
  expect key("/orders", `{"order":7}`) == "7"
  expect key("/orders", `{"order":"7"}`) == "7"
  expect key("/orders?order=7") == "7"
  expect key("/orders/%37/pay") == "7"
}

test "the first place that has a value gives the key" {
  expect key("/orders/8", `{"order":7}`) == "7"
  expect key("/orders/8", each(`{"order":null}`, `{"order":""}`, `{"order":{}}`, "text")) == "8"
  expect key("/health") == no_key
}

test "long keys stay apart" {
  long = "/orders/" + "a".repeat(50_000)
  expect key(long + "1") != key(long + "2") and key(long).size <= 1_000
}

test "a key is found after a byte-order mark, and halves of a pair stay apart" {
  expect key("/orders", "\u{feff}" + `{"order":7}`) == "7"
  expect key("/orders", `{"order":"\ud83d"}`) != key("/orders", `{"order":"\ud83e"}`)
}
