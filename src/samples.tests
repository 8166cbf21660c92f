// Builds recordings for the tests.
import json

// A line of a recording, for a request that ran from `start` to `end`, in milliseconds, and
// got 200.
pub fn line(
  path: Str,
  start: Int,
  end: Int,
  reply: Str = `{}`,
  session: Str = "s1",
  method: Str = "GET",
) -> Text {
  request = json.object().put("method", method).put("path", path)
  answer = json.object().put("status", 200).object("body", json.object().put("text", reply))
  json.object()
      .put("session", session)
      .put("started_at", Moment.from_ms(start))
      .put("ended_at", Moment.from_ms(end))
      .object("request", request)
      .object("reply", answer)
      .finish()
    + "\n"
}
