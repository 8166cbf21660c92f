// Sends requests to a live upstream.
import error
import net
import settings
import web
import ./exchange { Body, Reply, Request, Status }
import ./sendable

pub const max_body_bytes = 16 << 20

// The origins that requests may go to, and the credential for each if there is one.
pub type Upstreams { origins: List<Url>, credentials: List<web.Auth> = [] }

pub fn from_settings() -> Upstreams {
  origins = settings.origins("UPSTREAMS") else fail settings.invalid("UPSTREAMS", "it isn't set")
  if not settings.has("UPSTREAM_TOKEN") { return Upstreams { origins } }
  credentials = origins.map(origin => web.bearer_from_env("UPSTREAM_TOKEN", origin))
  Upstreams { origins, credentials }
}

// `base` is an origin, and perhaps a path that goes before each request's own.
fn Upstreams.allows(self, base: Str) -> Bool {
  if base.has('?') or base.has('#') { return false }
  _ = net.check_allowed_url(@origins, base) catch net.NotAllowed(_) { return false }
  sendable.accepts_address(base)
}

pub fn Upstreams.require_allowed(self, base: Str) {
  if not @allows(base) {
    fail error.bad_request("the upstream isn't one in UPSTREAMS", code: "upstream_not_allowed")
  }
}

// `no_reply` says why a request that the upstream may have acted on got no whole reply.
pub type Outcome = reply(Reply) | no_reply(Text)

// Fails if the request never reached the upstream, or this server is stopping. Neither says
// anything about what the upstream would answer.
pub fn Upstreams.send(self, base: Str, request: Request, timeout: Duration) -> Outcome {
  // Only a GET or a HEAD is ever handed to the client twice.
  claim if request.method is not "GET" | "HEAD" { web.send_listed.calls.size <= 1 }

  // An upstream may close a connection just as it's reused. That looks the same as hanging up on a
  // request that it has read, so only one that's safe to send again may take the risk.
  sent = if request.method is "GET" | "HEAD" {
    @send_reusing_connection(base, request, timeout)
  } else {
    @send_once(base, request, timeout, may_reuse: false)
  }

  match take sent {
    :response(response) => outcome_of(request.method, response)
    :too_large(_, _) => :no_reply("the reply was too large")
    :truncated(_, _) => :no_reply("the reply broke off")
    :lost(_) => :no_reply("the connection ended without a valid reply")
    :timed_out => :no_reply("no reply came within {timeout}")
    :not_sent(cause) => fail error.other("the upstream wasn't reached: {cause.reason()}")
    :invalid(reason) => fail error.other("the request can't be sent: {reason}")
    :canceled(_) => fail error.other("the request was canceled")
  }
}

// If a connection that may have been reused ends with no reply, this tries once more on a new one.
fn Upstreams.send_reusing_connection(
  self,
  base: Str,
  request: Request,
  timeout: Duration,
) -> web.SendResult {
  (host, began) = (web.full_url(copy base).host_and_port().lower_ascii(), Clock.monotonic())
  sent = @send_once(base, request, timeout, may_reuse: true)
  if sent is :lost(:no_response) and KeptAliveHosts.has(host) {
    return @send_once(base, request, timeout - (Clock.monotonic() - began), may_reuse: false)
  }

  remember_if_kept_alive(host, sent)
  sent
}

// The upstreams that have ever answered without `Connection: close`, by host and port. The client
// doesn't say whether a lost request was on a reused connection, but only these can have had one.
pub locked port KeptAliveHosts = Set<Text> { add, has }
default KeptAliveHosts = Set<Text>()

fn remember_if_kept_alive(host: Str, sent: web.SendResult) {
  if KeptAliveHosts.has(host) { return }  // Adding it again would hold up the other cores.
  if sent is :response(it) and it.header("connection") != "close" { _ = KeptAliveHosts.add(host) }
}

fn Upstreams.send_once(
  self,
  base: Str,
  request: Request,
  timeout: Duration,
  may_reuse: Bool,
) -> web.SendResult {
  address: Text = "{base.trim_suffix("/")}{request.path}"
  credential = @credentials.first_where(it => it.is_for(address))
  headers = exchange.header_lines(request.headers)
    .filter(((name, _)) => credential is none or not sendable.names_a_host(name))

  // The client would repeat a lost GET by itself, but in a job only if the connection was reset.
  call = web.Request {
    ..sendable.call_for(request, headers),
    effect: :once,
    timeout,
    max_body: max_body_bytes,
  }

  web.send_listed(@origins, web.full_url(address), call, credential, web.Network {
    reuse: if may_reuse { :always } else { :never },
  }) catch net.NotAllowed(_) {
    fail error.new(502, "the upstream is no longer in UPSTREAMS", code: "upstream_not_allowed")
  }
}

fn outcome_of(method: Str, take response: web.Response) -> Outcome {
  status = Status.of(response.status) else return :no_reply("the status was {response.status}")

  // `Headers.list` would write `_` for any byte that isn't UTF-8, and so hide a difference.
  lines: List<(Text, Text)> = (response.headers.raw() + response.trailers.raw()).map(
    ((name, value)) => (name, exchange.header_text(value))
  )
  headers = exchange.reply_headers(method, lines)
  :reply(Reply { status, headers, body: Body.of(take response.body) })
}
