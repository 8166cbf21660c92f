import json
import ./exchange { Reply }

fn reply(body: Str) -> Reply { Reply { status: 200, body: :text(body) } }

fn paths(recorded: Reply, live: Reply, volatile: [Str] = [], most: Size = 100) -> List<Text> {
  patterns =
    volatile.map(it => pointers.parse_pattern(it, fields.reply_parts) else panic("bad pointer"))
  (was, now) = (fields.of_reply(recorded), fields.of_reply(live))
  differences(was.root(), now.root(), patterns, most).map(path => pointers.format(path))
}

fn body_paths(recorded: Str, live: Str, volatile: [Str] = []) -> List<Text> {
  paths(reply(recorded), reply(live), volatile)
}

test "spacing, escapes and the order of members aren't differences" {
  expect body_paths(`{"a":"A","b":[1,2]}`, ` { "b": [1, 2], "a": "\u0041" } `).is_empty()
}

test "each other difference is reported with its path" {
  expect body_paths(`{"a":{"b":[1,2]}}`, `{"a":{"b":[1,3]}}`) == ["/body/a/b/1"]
  expect body_paths(`[1,2]`, `[2,1]`) == ["/body/0", "/body/1"]
  expect body_paths(`[1]`, `[1,2]`) == ["/body/1"]
  expect body_paths(`{"b":1,"a":{"x":1}}`, `{"c":1,"b":2}`) == ["/body/b", "/body/a", "/body/c"]
  expect body_paths(`{"a":null}`, `{}`) == ["/body/a"]
  expect body_paths(`{"0":1}`, `[1]`) == ["/body"]
  expect body_paths(`[1,1,9007199254740992]`, `["1",1.0,9007199254740993]`).size == 3
  expect body_paths("plain", "plain ") == ["/body"]
  expect body_paths("", `{}`) == ["/body"]
}

test "the status comes first, and then the body and the headers" {
  live = Reply { status: 500, headers: Map.of_pairs([("date", "today")]), body: :text("[1]") }
  expect paths(reply("[]"), live) == ["/status", "/body/0", "/headers/date"]
  expect paths(reply("[]"), live, most: 2) == ["/status", "/body/0"]
  expect paths(reply("[]"), live, ["/status", "/body", "/headers/Date"]).is_empty()
}

test "a volatile field may change, come or go" {
  live = each(`{"at":2}`, `{"at":{"deep":[1]}}`, `{}`)
  expect body_paths(`{"at":1}`, live, ["/body/at"]).is_empty()
  expect body_paths(live, `{"at":1}`, ["/body/at"]).is_empty()
}

test "a volatile field hides nothing beside it, above it or of the same name elsewhere" {
  expect body_paths(`{"at":1,"atom":1}`, `{"at":2,"atom":2}`, ["/body/at"]) == ["/body/atom"]
  expect body_paths(`{"a":{"at":1}}`, `{"a":{"at":2}}`, ["/body/at"]) == ["/body/a/at"]
  expect body_paths(`{"a":{"at":1}}`, `{}`, ["/body/a/at"]) == ["/body/a"]
  expect body_paths(`{"a/b":1}`, `{"a/b":2}`, ["/body/a/b"]) == ["/body/a~1b"]
  expect body_paths(`[{"at":1,"n":1}]`, `[{"at":2,"n":2},{"at":3}]`, ["/body/*/at"])
    == ["/body/0/n", "/body/1"]
}

data Item is json.Json { sku: Text, at: Int }
data Order is json.Json { items: List<Item>, trace: Text }

test "two orders compare equal just when they agree outside their volatile fields" (
  recorded: Order,
  live: Order,
  has_same_skus: Bool,
) {
  skus = (if has_same_skus { recorded } else { live }).items.map(item => item.sku)
  answer = Order { items: skus.map(sku => Item { sku, at: live.items.size }), trace: live.trace }
  found =
    body_paths(json.encode(recorded), json.encode(answer), ["/body/trace", "/body/items/*/at"])
  expect found.is_empty() == (skus == recorded.items.map(item => item.sku))
}
