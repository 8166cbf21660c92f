// Recording. A service in staging calls /via/NAME in place of its upstream, and the recorder of
// that name passes each request on. While it's on, it also saves the exchange, as a line of a
// recording.
import error
import json { Json }
import settings
import tasks
import server/http { Request, Response, SignedIn }
import server/jobs
import server/saved_state { Tx }
import server/verbs { Verbs }
import ./errors
import ./exchange { Body, Exchange }
import ./paging { Page, Wanted }
import ./recording_file { SessionName }
import ./sendable
import ./state { Recorder, State, database, max_lines_removed, wait_until }
import ./upstream { Upstreams }

const upstream_timeout = 5m

pub fn add_routes(edit router: http.Router<Text>) {
  router.read("GET /recorders", list)
  router.write("PUT /recorders/:name", set)
  router.stream("GET /recorders/:name/recording", download)
  router.write("DELETE /recorders/:name", delete)
  router.background(() => {
    jobs.when_due(database, state => state.discarded_tapes.times(it => it.due), remove_some_lines)
  })

  relayed = http.Options {
    max_body: upstream.max_body_bytes,
    time_limit: upstream_timeout + 1m,
    cpu: 5s,
  }

  router.with(relayed, group => group.any_raw_tail(raw => {
    raw.write("GET HEAD POST PUT PATCH DELETE OPTIONS /via/:name/*", pass_on)
  }))
}

// It goes in the service's base URL, so it has to need no escapes.
type RecorderName = Text
  where 1 <= it.size <= 100 and it.bytes.all(c => c.is_letter() or c.is_digit() or c is '-' | '_')

data Settings is Json { upstream: Text, is_on: Bool }
data RecorderView is Json { name: Text, upstream: Text, is_on: Bool, exchange_count: Int }

fn view_of(state: State, name: Str, recorder: Recorder) -> RecorderView {
  Recorder { upstream, is_on, .. } = recorder
  exchange_count = state.recorded_lines.count_under(recorder.tape(name))
  RecorderView { name, upstream, is_on, exchange_count }
}

fn set(caller: SignedIn<Text>, request: Request, name: RecorderName, wanted: Settings) -> Response {
  settings.Given<Upstreams>.get().require_allowed(wanted.upstream)
  database.write(request, caller, (state, tx) => {
    Settings { upstream, is_on } = wanted
    recorder = if state.recorders.get(name) is some(existing) {
      Recorder { ..existing, upstream, is_on }
    } else {
      Recorder { upstream, is_on, id: tx.new_id(), has_own_tape: true }
    }

    state.recorders.put(name, recorder)
    http.json_of(200, view_of(state, name, recorder))
  })
}

fn list(_: SignedIn<Text>, request: Request, wanted: Wanted) -> Page<RecorderView> {
  database.read(request, state => {
    rows = state.recorders.all()
    Page.of(
      rows.page(wanted.from, wanted.limit, (name, recorder) => view_of(state, name, recorder))
    )
  })
}

fn delete(caller: SignedIn<Text>, request: Request, name: Str) -> Response {
  response = database.write(request, caller, (state, tx) => {
    tx.allow_when_full()
    tape = error.found(state.recorders.get(name)).tape(name)
    state.recorders.remove(name)
    state.discarded_tapes.insert(tape, tx.now)
    http.empty(204)
  })

  // The recorder is gone either way, but the caller's next request may need the room.
  _ = tasks.limit_waits(10s, () => wait_until(state => state.discarded_tapes.size() == 0))
  response
}

fn remove_some_lines(edit state: State, edit tx: Tx, tape: Str) {
  tx.allow_when_full()
  _ = state.recorded_lines.remove_range(:under(tape), max_lines_removed)
  if state.recorded_lines.count_under(tape) == 0 {
    state.discarded_tapes.remove(tape)
  } else {
    _ = state.discarded_tapes.update(tape, due => due += 1ms)
  }
}

data SessionFilter is http.Query { session: SessionName? }

fn download(_: SignedIn<Text>, edit out: http.Stream, name: Str, filter: SessionFilter) {
  recorder = error.found(database.state().recorders.get(name))
  out.send_with(http.bytes(200, "application/jsonl", []), body => {
    var cursor = ""
    loop {
      page = page_of_lines(name, recorder, filter, cursor)
      for line in page.items { body.add(line) }
      cursor = page.next else break
    }
  })
}

// Fails once the recorder has been deleted. That breaks the download off, where an empty page would
// end it as if it were whole.
fn page_of_lines(name: Str, recorder: Recorder, filter: SessionFilter, cursor: Str) -> Page<Text> {
  state = database.state()
  if not state.still_has(name, recorder) { fail error.new(404, "the recorder has been deleted") }

  (all, tape) = (state.recorded_lines.all(), recorder.tape(name))
  rows = if filter.session is some(session) { all.under((tape, session)) } else { all.under(tape) }
  Page.of(rows.page(cursor, 1_000, (_, line) => line))
}

const session_header = "x-replay-session"

data SessionHeader is http.Header { x_replay_session: SessionName = "unnamed" }

fn pass_on(
  caller: SignedIn<Text>,
  request: Request,
  name: Str,
  header: SessionHeader,
  body: http.Body,
) -> Response {
  recorder = error.found(database.state().recorders.get(name))
  outgoing = request_to_pass_on(request, body)

  (started_at, began) = (Clock.now(), Clock.monotonic())
  outcome = settings.Given<Upstreams>.get()
      .send(recorder.upstream, outgoing, upstream_timeout) catch e {
    fail error.with_context(error.new(502, "the upstream wasn't reached"), "{e}")
  }

  :reply(reply) = outcome else fail error.new(502, "the upstream gave no reply")
  ended_at = started_at + (Clock.monotonic() - began)

  if recorder.is_on {
    session = header.x_replay_session
    line =
      recording_file.line_for(session, Exchange { started_at, ended_at, request: outgoing, reply })

    // The upstream has acted, so this is saved even if the service has hung up. It isn't a `write`,
    // because an idempotency key here is meant for the upstream.
    tasks.uncanceled(30s, () => database.change(caller, (state, tx) => {
      if state.still_has(name, recorder) {
        state.recorded_lines.insert((recorder.tape(name), session, tx.new_id()), line)
      }
    }))
  }

  // The upstream is one that this server was set up with, and the service needs its whole reply.
  headers = exchange.header_lines(reply.headers)
  http.any_relay_trusted(u16(reply.status), headers, reply.body.bytes())
}

fn request_to_pass_on(request: Request, body: http.Body) -> exchange.Request {
  (_, tail) = request.target().trim_prefix("/via/").cut('/')
  lines: List<(Text, Text)> = request.headers_with_prefix("")
    .filter(((name, _)) => not name.equals_no_case_ascii(session_header))
    .map(((name, value)) => (name, value))

  outgoing = exchange.Request {
    method: request.method,
    path: "/{tail else ""}",
    headers: exchange.request_headers(lines),
    body: Body.of(body.bytes),
  }

  if sendable.why_unsendable(outgoing) is some(reason) {
    fail errors.with_detail(error.bad_request("this request can't be passed on"), reason)
  }

  outgoing
}
