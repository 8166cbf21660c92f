test "a value with half a surrogate pair can be shown" {
  (recorded, live) = (Reply { status: 200, body: :text(`["\ud83d"]`) }, Reply { status: 200 })
  expect json.encode(first_difference(recorded, :differed(["body", "0"], live), (_, _) => none))
    == `{"path":"/body/0","recorded":"\ud83d"}`
}

test "a divergence is shown as it was saved, even if this release would find none" {
  reply = Reply { status: 200, body: :text("[1]") }
  expect json.encode(first_difference(reply, :differed(["body"], reply), (_, _) => none))
    == `{"path":"/body","recorded":[1],"live":[1]}`
}
