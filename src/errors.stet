// The response to a failure.
import error
import json
import server/http

// Adds a detail that the caller is sent. It isn't logged, since it may quote a recording.
pub fn with_detail(take failure: error.Error, detail: Str) -> error.Error {
  error.with_sentence(failure, `{detail}`, [("detail", detail)])
}

// The library's usual response, with the detail if there is one.
pub fn respond(request: http.Request, failure: error.Error) -> http.Response {
  usual = http.coded_errors(request, failure)
  some((_, [("detail", detail)])) = failure.sentence() else return usual
  var body = json.parse(usual.bytes() else panic("an error has a body")).tree() catch _ {
    panic("an error's body is JSON")
  }

  _ = body.put("detail", :text(detail))
  http.json(usual.status, body.json())
}
