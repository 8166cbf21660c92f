// The routes that start, show and delete replays.
import error
import format
import json { Json }
import settings
import system
import server/http { Request, Response, SignedIn }
import server/verbs { Verbs }
import ./check_queue
import ./cutoff
import ./paging { Page, Wanted }
import ./plan { IdPaths, KeyPlace, Plan, VolatileField }
import ./report { VerdictDetail, VerdictSummary }
import ./room
import ./runner
import ./state { Replay, State, database }
import ./tally
import ./upstream { Upstreams }

pub fn add_routes(edit router: http.Router<Text>) {
  router.read("GET /replays", list)
  router.read("GET /replays/:id/verdicts", list_verdicts)

  // These may parse a body as large as a recording, or remove a row for each of its exchanges.
  router.with(http.Options { cpu: 60s, memory: system.no_limit }, slow => {
    slow.write("POST /replays", start)
    slow.read("GET /replays/:id", show)
    slow.read("GET /replays/:id/verdicts/:index", show_verdict)
    slow.read("GET /replays/:id/ids", list_pairs)
    slow.write("DELETE /replays/:id", delete)
  })
}

type Status = running | matched | diverged

// `reads_only` is left out unless it's true.
data PlanView {
  recording: Text,
  session: Text,
  upstream: Text,
  causal_key: List<KeyPlace>,
  volatile: List<VolatileField>,
  ids: IdPaths?,
  reads_only: Bool?,
}

fn view_of(plan: Plan) -> PlanView {
  Plan { recording, session, upstream, causal_key, volatile, ids, reads_only } = plan
  PlanView {
    recording,
    session,
    upstream,
    causal_key,
    volatile,
    ids,
    reads_only: if reads_only { true } else { none },
  }
}

data Summary is Json {
  id: Text,
  status: Status,
  plan: PlanView,
  started_by: Text,
  started_at: Moment,
  exchange_count: Int,
  checked_count: Int,
  skipped_count: Int?,
  divergence_count: Int,
}

fn summary_of(state: State, id: Str) -> Summary {
  claim state.replays.row(id)?.exchange_count == result.exchange_count

  // A replay has matched just when every one of its exchanges has matched or been skipped.
  claim if tally.adds_up(state) {
    (result.status is :matched) == every index in 0..result.exchange_count {
      state.verdicts.row((id, index))?.finding is some(:matched | :skipped)
    }
  }

  // It's running just while one has no verdict. So otherwise they all have, and one diverged.
  claim if tally.adds_up(state) {
    (result.status is :running)
      == any index in 0..result.exchange_count { state.verdicts.row((id, index)) is none }
  }

  claim if tally.adds_up(state) {
    result.divergence_count == tally.divergences_before(state.verdicts, id, result.exchange_count)
  }

  Replay { plan, exchange_count, started_by, started_at } =
    state.replays.get(id) else panic("only a saved replay is shown")
  checked_count = state.verdicts.count_under(id)
  skipped_count: Int? = if plan.reads_only {
    state.verdicts.count_by(it => it.skipped, id)
  } else {
    none
  }

  progress = state.progress_of(id)
  divergence_count = progress.divergence_count

  // The exchanges that haven't been opened add no divergences to that count.
  proof tally.unchecked_add_nothing(state.verdicts, id, progress.opened_count, exchange_count)
  prove if tally.adds_up(state) and progress.open.first() is some(turn) {
    state.verdicts.row((id, turn.index)) is none
  }

  status: Status = if checked_count < exchange_count {
    :running
  } else if divergence_count > 0 {
    :diverged
  } else {
    :matched
  }

  Summary {
    id,
    status,
    plan: view_of(plan),
    started_by,
    started_at,
    exchange_count,
    checked_count,
    skipped_count,
    divergence_count,
  }
}

fn start(caller: SignedIn<Text>, request: Request, body: http.Later<Plan>) -> Response {
  // The library would ignore a query, so `?reads_only=true` would send the writes.
  if request.target().cut('?').1 is some(query) and not query.is_empty() {
    fail error.bad_request("options belong in the body, not the query", code: "query_not_allowed")
  }

  plan = body.read()
  settings.Given<Upstreams>.get().require_allowed(plan.upstream)
  room_size = room.size()
  database.write(request, caller, (state, tx) => {
    session = state.sessions.get((plan.recording, plan.session))
      else fail error.new(404, "there's no such recording or session", code: "no_such_session")

    id = tx.new_id()
    replay = Replay {
      plan,
      exchange_count: session.exchange_count,
      started_by: tx.user_id,
      started_at: tx.now,
    }

    if plan.reads_only and not has_a_read(state, replay) {
      fail error.bad_request("the session has no reads to check", code: "no_reads")
    }

    runner.start(edit state, edit tx, id, replay)
    room.reserve(edit state, id, replay, room_size)
    http.json_of(202, summary_of(state, id))
  })
}

fn has_a_read(state: State, replay: Replay) -> Bool {
  for index in 0..replay.exchange_count {
    if state.exchange(replay, index).request.is_read() { return true }
  }

  false
}

data Report is Json {
  summary: format.Flat<Summary>,
  retrying_because: Text?,
  first_divergence: report.Divergence?,
}

fn show(_: SignedIn<Text>, request: Request, id: Str) -> Report {
  queues = database.jobs()
  database.read(request, state => {
    replay = error.found(state.replays.get(id))
    Report {
      summary: format.Flat(summary_of(state, id)),
      retrying_because: check_queue.last_failure(queues, id),
      first_divergence: report.first_divergence(state, id, replay),
    }
  })
}

// The newest comes first.
fn list(_: SignedIn<Text>, request: Request, wanted: Wanted) -> Page<Summary> {
  database.read(request, state => {
    rows = state.replays.all().reversed()
    Page.of(rows.page(wanted.from, wanted.limit, (id, _) => summary_of(state, id)))
  })
}

fn list_verdicts(
  _: SignedIn<Text>,
  request: Request,
  id: Str,
  wanted: Wanted,
) -> Page<VerdictSummary> {
  database.read(request, state => {
    _ = error.found(state.replays.get(id))
    rows = state.verdicts.all().under(id)
    Page.of(
      rows.page(
        wanted.from,
        wanted.limit,
        ((_, index), verdict) => report.verdict_summary(index, verdict),
      )
    )
  })
}

fn list_pairs(_: SignedIn<Text>, request: Request, id: Str, wanted: Wanted) -> Page<report.Pair> {
  database.read(request, state => {
    _ = error.found(state.replays.get(id))
    report.pairs_page(state, id, wanted)
  })
}

data DifferencesWanted is http.Query { limit: u32 = 100 }

fn show_verdict(
  _: SignedIn<Text>,
  request: Request,
  id: Str,
  index: Int,
  wanted: DifferencesWanted,
) -> VerdictDetail {
  database.read(request, state => {
    replay = error.found(state.replays.get(id))
    verdict = error.found(state.verdicts.get((id, index)))
    report.verdict_detail(state, id, replay, index, verdict, wanted.limit)
  })
}

fn delete(caller: SignedIn<Text>, request: Request, id: Str) -> Response {
  response = database.write(request, caller, (state, tx) => {
    _ = error.found(state.replays.get(id))
    runner.remove(edit state, edit tx, id)
    http.empty(204)
  })

  cutoff.stop_deleted_replays()
  response
}
