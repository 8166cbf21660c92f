// Builds recordings and the bodies of requests for the tests.
import json { Json }
import ./exchange { Exchange, Reply, Request }

// A line of a recording, for a request that ran from `start` to `end`, in milliseconds, and
// got 200.
pub fn line(
  path: Str,
  start: Int,
  end: Int,
  reply: Str = `{}`,
  session: Str = "s1",
  method: Str = "GET",
) -> Text {
  request = json.object().put("method", method).put("path", path)
  answer = json.object().put("status", 200).object("body", json.object().put("text", reply))
  json.object()
      .put("session", session)
      .put("started_at", Moment.from_ms(start))
      .put("ended_at", Moment.from_ms(end))
      .object("request", request)
      .object("reply", answer)
      .finish()
    + "\n"
}

// `call` is a method and a path.
pub fn recorded(
  call: Str,
  reply: Str = `{}`,
  body: Str = "",
  from: Int = 0,
  to: Int = 0,
) -> Exchange {
  (method, path) = call.cut(' ')
  Exchange {
    started_at: Moment.from_ms(from),
    ended_at: Moment.from_ms(to),
    request: Request { method, path: path else panic("a call has a path"), body: :text(body) },
    reply: Reply { status: 200, body: :text(reply) },
  }
}

// A plan as an operator writes it. Unlike the server's own type, it can hold a bad path. A field
// that's none is left out. By default, a request's key is its path's second segment.
pub data PlanBody {
  recording: Text = "monday",
  session: Text = "s1",
  upstream: Text? = none,
  causal_key: List<Text> = ["/path/1"],
  volatile: List<Text> = ["/body/at", "/headers/content-type"],
  ids: Ids? = none,
  reads_only: Bool? = none,
}

pub PlanBody is Json

pub data Ids { in_replies: List<Text>? = none, in_requests: List<Text>? = none }

pub const reads_only = PlanBody { reads_only: true }

pub fn recorder_body(upstream: Str, is_on: Bool = true) -> Text {
  json.object().put("upstream", upstream).put("is_on", is_on).finish()
}
