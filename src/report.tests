// Returns the JSON of a finding's first difference, in a replay that follows no ids.
fn shown(reply: Reply, finding: Finding) -> Text {
  (state, at) = (State {}, Moment.epoch())
  plan = Plan { recording: "monday", session: "s1", upstream: "http://live" }
  request = Request { method: "GET", path: "/" }
  recorded = Exchange { started_at: at, ended_at: at, request, reply }
  json.encode(
    Judged { state, replay_id: "r", plan, index: 0, recorded, finding }.first_difference()
  )
}

test "a value with half a surrogate pair can be shown" {
  (recorded, live) = (Reply { status: 200, body: :text(`["\ud83d"]`) }, Reply { status: 200 })
  expect shown(recorded, :differed(["body", "0"], live)) == `{"path":"/body/0","recorded":"\ud83d"}`
}

test "a divergence is shown as it was saved, even if this release would find none" {
  reply = Reply { status: 200, body: :text("[1]") }
  expect shown(reply, :differed(["body"], reply)) == `{"path":"/body","recorded":[1],"live":[1]}`
}
