test "a divergence is shown as it was saved, even if this release would find none" {
  reply = Reply { status: 200, body: :text("[1]") }
  expect json.encode(first_difference(reply, :differed(["body"], reply)))
    == `{"path":"/body","recorded":[1],"live":[1]}`
}
