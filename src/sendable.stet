// What the HTTP client can send, and in what form. Nothing here sends anything.
import client
import net
import web
import ./exchange { Request }

// Says why no upstream could be sent this request, or returns none if one could.
pub fn why_unsendable(request: Request) -> Text? {
  if not is_method(request.method) {
    return "the method has to be a word in capitals, such as GET, and not CONNECT or TRACE"
  }

  if not is_path(request.path) {
    return "the path has to begin with /, be percent-encoded, and have no # and no . or .. segment"
  }

  if not accepts_address("http://upstream{request.path}") {
    return "the path can't have %00, %C0, %C1, or a . or .. segment that's escaped twice"
  }

  headers = exchange.header_lines(request.headers)
  call_for(request, headers).check() catch reason { return "{reason}" }

  if headers.first_where(((name, _)) => is_lookalike(name)) is some((name, _)) {
    return "a server could mistake the header {name} for {dashed(name)}"
  }

  none
}

// Whether the client would send to this address, which it won't if the path has %00, for one. A
// replay would try such a request for ever, so it has to be refused before it's stored.
pub fn accepts_address(address: Text) -> Bool {
  client.validate_url(web.full_url(address)) catch net.NotAllowed(_) { return false }
  true
}

// Some servers read any mark in a header's name as a dash, so the client's rules do too.
fn dashed(name: Str) -> Text {
  name.bytes.map(c => if c.is_letter() or c.is_digit() { c } else { '-' }).utf8_lossy()
}

// The client won't send another spelling of these, though `web.Request.check` doesn't say so.
const guarded_headers: List<Text> = [
  "authentication-info", "content-length", "http2-settings", "keep-alive", "proxy-authenticate",
  "proxy-authentication-info", "proxy-authorization", "proxy-connection", "set-cookie",
  "transfer-encoding",
]

fn is_lookalike(name: Str) -> Bool { dashed(name) != name and guarded_headers.has(dashed(name)) }

// The client won't send such a header along with a credential, which it could lead to that host.
pub fn names_a_host(name: Str) -> Bool { dashed(name) is "forwarded" | "x-forwarded-host" }

// Such a path can't lead to another host, or above the upstream's own path.
fn is_path(target: Str) -> Bool {
  (path, _) = target.cut('?')
  path.starts_with("/")
    and target.bytes.all(c => c is '!'..='~' and c != '#')
    and Url.inside("/base/", "/base/below{path}") is not none
}

// CONNECT opens a tunnel, which isn't an exchange, and the reply to TRACE would echo the
// credential.
fn is_method(word: Str) -> Bool {
  not word.is_empty()
    and word is not "CONNECT" | "TRACE"
    and word.bytes.all(c => c is 'A'..='Z' | '-')
}

pub fn call_for(request: Request, headers: [(Str, Str)]) -> web.Request {
  bytes = request.body.bytes()
  content_type: Str = request.headers.get("content-type") else ""
  body: web.Body = if bytes.is_empty() { :empty } else { :bytes(content_type, bytes) }
  web.Request { method: request.method, headers, body }
}
