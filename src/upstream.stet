// Sends requests to a live upstream.
import client
import error
import net
import settings
import web
import ./exchange { Body, Reply, Request, Status }

pub const max_body_bytes = 16 << 20

// The origins that requests may go to, and the credential for each if there is one.
pub type Upstreams { origins: List<Url>, credentials: List<web.Auth> = [] }

pub fn from_settings() -> Upstreams {
  origins = settings.origins("UPSTREAMS") else fail settings.invalid("UPSTREAMS", "it isn't set")
  if not settings.has("UPSTREAM_TOKEN") { return Upstreams { origins } }
  credentials = origins.map(origin => web.bearer_from_env("UPSTREAM_TOKEN", origin))
  Upstreams { origins, credentials }
}

// `base` is an origin, and perhaps a path that goes before each request's own.
fn Upstreams.allows(self, base: Str) -> Bool {
  if base.has('?') or base.has('#') { return false }
  _ = net.check_allowed_url(@origins, base) catch net.NotAllowed(_) { return false }
  is_sendable(base)
}

// Whether the client would send to this address, which it won't if the path has %00, for one. A
// replay would try such a request for ever, so it has to be refused before it's stored.
fn is_sendable(address: Text) -> Bool {
  client.validate_url(web.full_url(address)) catch net.NotAllowed(_) { return false }
  true
}

pub fn Upstreams.require_allowed(self, base: Str) {
  if not @allows(base) {
    fail error.bad_request("the upstream isn't one in UPSTREAMS", code: "upstream_not_allowed")
  }
}

// The upstreams that have ever answered without `Connection: close`, by host and port. The client
// doesn't say whether a lost request was on a reused connection, but only these can have had one.
pub type Hosts { names: Set<Text> = Set() }

fn Hosts.add(edit self, host: Str) { @names.add(host.lower_ascii()) }
fn Hosts.has(self, host: Str) -> Bool { @names.has(host.lower_ascii()) }

pub locked port KeptAlive = Hosts { add, has }
default KeptAlive = Hosts {}

// `no_reply` says why a request that the upstream may have acted on got no whole reply.
pub type Outcome = reply(Reply) | no_reply(Text)

// Fails if the request never reached the upstream, or this server is stopping. Neither says
// anything about what the upstream would answer.
pub fn Upstreams.send(self, base: Str, request: Request, timeout: Duration) -> Outcome {
  // The upstream gets no other request twice.
  claim if request.method is not "GET" | "HEAD" { web.send_listed.calls.size <= 1 }

  // An upstream may close a connection just as it's reused. That looks the same as hanging up on a
  // request that it has read, so only one that's safe to send again may take the risk.
  may_reuse = request.method is "GET" | "HEAD"
  (site, began) = (web.full_url(copy base), Clock.monotonic())
  var sent = @send_once(base, request, timeout, may_reuse)
  if may_reuse and KeptAlive.has(site.host_and_port()) {
    if sent is :lost(:no_response) {
      sent = @send_once(base, request, timeout - (Clock.monotonic() - began), may_reuse: false)
    }
  } else if may_reuse and sent is :response(it) and it.header("connection") != "close" {
    KeptAlive.add(site.host_and_port())
  }

  match take sent {
    :response(response) => outcome_of(request.method, response)
    :too_large(_, _) => :no_reply("the reply was too large")
    :truncated(_, _) => :no_reply("the reply broke off")
    :lost(_) => :no_reply("the connection ended without a valid reply")
    :timed_out => :no_reply("no reply came within {timeout}")
    :not_sent(cause) => fail error.other("the upstream wasn't reached: {cause.reason()}")
    :invalid(reason) => fail error.other("the request can't be sent: {reason}")
    :canceled(_) => fail error.other("the request was canceled")
  }
}

fn Upstreams.send_once(
  self,
  base: Str,
  request: Request,
  timeout: Duration,
  may_reuse: Bool,
) -> web.SendResult {
  address: Text = "{base.trim_suffix("/")}{request.path}"
  credential = @credentials.first_where(it => it.is_for(address))
  headers = exchange.header_lines(request.headers)
    .filter(((name, _)) => credential is none or not names_a_host(name))

  // The client would repeat a lost GET by itself, but in a job only if the connection was reset.
  call = web.Request {
    ..call_for(request, headers),
    effect: :once,
    timeout,
    max_body: max_body_bytes,
  }

  web.send_listed(@origins, web.full_url(address), call, credential, web.Network {
    reuse: if may_reuse { :always } else { :never },
  }) catch net.NotAllowed(_) {
    fail error.new(502, "the upstream is no longer in UPSTREAMS", code: "upstream_not_allowed")
  }
}

fn outcome_of(method: Str, take response: web.Response) -> Outcome {
  status = Status.of(response.status) else return :no_reply("the status was {response.status}")

  // `Headers.list` would write `_` for any byte that isn't UTF-8, and so hide a difference.
  lines: List<(Text, Text)> = (response.headers.raw() + response.trailers.raw()).map(
    ((name, value)) => (name, exchange.header_text(value))
  )
  headers = exchange.reply_headers(method, lines)
  :reply(Reply { status, headers, body: Body.of(take response.body) })
}

// Says why no upstream could be sent this request, or returns none if one could.
pub fn why_unsendable(request: Request) -> Text? {
  if not is_method(request.method) {
    return "the method has to be a word in capitals, such as GET, and not CONNECT or TRACE"
  }

  if not is_path(request.path) {
    return "the path has to begin with /, be percent-encoded, and have no # and no . or .. segment"
  }

  if not is_sendable("http://upstream{request.path}") {
    return "the path can't have %00, %C0, %C1, or a . or .. segment that's escaped twice"
  }

  headers = exchange.header_lines(request.headers)
  call_for(request, headers).check() catch reason { return "{reason}" }

  if headers.first_where(((name, _)) => is_lookalike(name)) is some((name, _)) {
    return "a server could mistake the header {name} for {dashed(name)}"
  }

  none
}

// Some servers read any mark in a header's name as a dash, so the client's rules do too.
fn dashed(name: Str) -> Text {
  name.bytes.map(c => if c.is_letter() or c.is_digit() { c } else { '-' }).utf8_lossy()
}

// The client won't send another spelling of these, though `web.Request.check` doesn't say so.
const guarded_headers: List<Text> = [
  "authentication-info", "content-length", "http2-settings", "keep-alive", "proxy-authenticate",
  "proxy-authentication-info", "proxy-authorization", "proxy-connection", "set-cookie",
  "transfer-encoding",
]

fn is_lookalike(name: Str) -> Bool { dashed(name) != name and guarded_headers.has(dashed(name)) }

// The client won't send such a header along with a credential, which it could lead to that host.
fn names_a_host(name: Str) -> Bool { dashed(name) is "forwarded" | "x-forwarded-host" }

// Such a path can't lead to another host, or above the upstream's own path.
fn is_path(target: Str) -> Bool {
  (path, _) = target.cut('?')
  path.starts_with("/")
    and target.bytes.all(c => c is '!'..='~' and c != '#')
    and Url.inside("/base/", "/base/below{path}") is not none
}

// CONNECT opens a tunnel, which isn't an exchange, and the reply to TRACE would echo the
// credential.
fn is_method(word: Str) -> Bool {
  not word.is_empty()
    and word is not "CONNECT" | "TRACE"
    and word.bytes.all(c => c is 'A'..='Z' | '-')
}

fn call_for(request: Request, headers: [(Str, Str)]) -> web.Request {
  bytes = request.body.bytes()
  content_type: Str = request.headers.get("content-type") else ""
  body: web.Body = if bytes.is_empty() { :empty } else { :bytes(content_type, bytes) }
  web.Request { method: request.method, headers, body }
}
