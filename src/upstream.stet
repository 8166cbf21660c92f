// Sends requests to a live upstream.
import net
import web
import ./exchange { Request }

// Says why no upstream could be sent this request, or returns none if one could.
pub fn why_unsendable(request: Request) -> Text? {
  if not is_method(request.method) {
    return "the method has to be a word in capitals, such as GET"
  }

  if not request.path.starts_with("/") or request.path.has('#') {
    return "the path has to begin with / and can't have a #"
  }

  address: Text = "http://upstream{request.path}"
  _ = net.check_allowed_url(["http://upstream"], address) catch e { return "{e}" }
  headers = header_lines(request)
  call_for(request, headers).check() catch reason { return "{reason}" }
  none
}

// CONNECT opens a tunnel, which isn't an exchange.
fn is_method(word: Str) -> Bool {
  not word.is_empty() and word != "CONNECT" and word.bytes.all(c => c is 'A'..='Z' | '-')
}

fn header_lines(request: Request) -> List<(Str, Str)> {
  var lines = List<(Str, Str)>()
  for name, value in request.headers { lines.push((name, value)) }
  lines
}

fn call_for(request: Request, headers: [(Str, Str)]) -> web.Request {
  bytes = request.body.bytes()
  content_type: Str = request.headers.get("content-type") else ""
  body: web.Body = if bytes.is_empty() { :empty } else { :bytes(content_type, bytes) }
  web.Request { method: request.method, headers, body }
}
