// Checks one exchange, by sending its request and judging what comes of that. Nothing here changes
// the saved state.
import cores
import error
import logging
import settings
import tasks
import server/jobs
import server/saved_state
import ./check_queue { Check }
import ./exchange { Exchange, Reply, Request }
import ./following { Expectation, Outgoing }
import ./pairs { Made }
import ./plan { Plan }
import ./progress { Progress, Turn }
import ./state { Replay, State, database }
import ./upstream { Outcome, Upstreams }
import ./verdict { Finding }

// What a job found, and what came of its request if that was sent.
pub data Checked { finding: Finding, made: Made = Made {}, outcome: Outcome? = none }

// A request may take this much longer than it did in the recording.
const extra_time = 60s

// A check reads the state more than once, and its claims name this read.
fn state_to_send_from() -> Frozen<State> {
  claim last saved_state.Database<State>.state returned saved and identical(result, saved)

  database.state()
}

// What that read had for a job: its replay's plan, and its own exchange as it was recorded. Both
// are none if the replay had been deleted.
spec fn saved_plan(job: Check) -> Plan? {
  if last state_to_send_from returned saved { saved.replays.row(job.replay)?.plan } else { none }
}

spec fn saved_exchange(job: Check) -> Exchange? {
  if last state_to_send_from returned saved and saved_plan(job) is some(plan) {
    saved.exchanges.row((plan.recording, plan.session, job.index))
  } else {
    none
  }
}

spec fn is_what_came(live: Outcome) -> Bool {
  last Upstreams.send returned sent and identical(live, sent)
}

// Returns none if the replay has been deleted.
pub fn check_exchange(job: jobs.Job<Check>) -> Checked? {
  // An exchange is sent only if the saved progress has it as due, and so as having no verdict.
  claim before Upstreams.send(_, _, _, _) { Progress.due_turn(_, job.value.index) returned some(_) }

  // A replay of the reads never sends a write, whatever its ids do to a request.
  claim before Upstreams.send(_, _, request, _) {
    saved_plan(job.value) is some(plan)
      and (not plan.reads_only or request.method is "GET" | "HEAD" | "OPTIONS")
  }

  // It skips each of its writes, and nothing else is ever skipped.
  claim if succeeds and result is some(answer) {
    (saved_plan(job.value), saved_exchange(job.value)) is (some(plan), some(own))
      and (answer.finding is :skipped)
        == (plan.reads_only and own.request.method is not "GET" | "HEAD" | "OPTIONS")
  }

  claim if succeeds and result is some(answer) and answer.finding is :skipped {
    log_divergence never called
  }

  // What's sent is that exchange's request, as its ids leave it, once, to its replay's upstream.
  claim Upstreams.send.calls.size <= 1
  claim before outgoing_for(given, replay_id, plan, request) {
    last state_to_send_from returned saved
      and identical(given, saved)
      and replay_id == job.value.replay
      and identical(some(plan), saved_plan(job.value))
      and identical(some(request), saved_exchange(job.value)?.request)
  }

  claim before Upstreams.send(_, base, request, _) {
    saved_plan(job.value)?.upstream == base
      and last outgoing_for returned :send(followed)
      and identical(request, followed)
  }

  // What comes of it is judged against the same exchange's reply, as its ids leave that, by that
  // replay's volatile fields.
  claim before expectation_for(replay_id, plan, at, reply, live) {
    replay_id == job.value.replay
      and at == job.value.index
      and identical(some(plan), saved_plan(job.value))
      and identical(some(reply), saved_exchange(job.value)?.reply)
      and is_what_came(live)
  }

  claim before verdict.judge(expected, live, patterns) {
    saved_plan(job.value)?.volatile_patterns() == patterns
      and last expectation_for returned followed
      and identical(expected, followed.reply)
      and is_what_came(live)
  }

  // That finding is the job's answer, unless the request was skipped or withheld. Only a deleted
  // replay's job ends without one.
  claim if succeeds and result is some(answer) and answer.outcome is not none {
    any verdict.judge(_, _, _) returned found { identical(answer.finding, found) }
  }

  claim if succeeds and result is some(answer) {
    if answer.outcome is none {
      (answer.finding is :skipped
          or (last outgoing_for returned :withhold(fault)
            and answer.finding == :withheld(fault.reason, fault.maker)))
        and Upstreams.send never called
        and answer.made.is_empty()
    } else {
      last Upstreams.send returned sent
        and identical(answer.outcome, some(sent))
        and last expectation_for returned followed
        and identical(answer.made, followed.made)
    }
  }

  claim if succeeds and result is none {
    state_to_send_from returned _ and saved_plan(job.value) is none
  }

  Check { replay: id, index } = job.value
  state = state_to_send_from()
  replay = try state.replays.get(id)
  turn = state.progress_of(id).due_turn(index) else panic("only a due exchange has a job")
  recorded = state.exchange(replay, index)
  if replay.plan.skips(recorded.request) { return Checked { finding: :skipped } }

  request = match outgoing_for(state, id, replay.plan, recorded.request) {
    :send(request) => request
    :withhold(fault) => {
      finding = Finding.withheld(fault.reason, fault.maker)
      log_divergence(id, replay, turn, finding)
      return Checked { finding }
    }
  }

  // Held through a long wait, it would keep a deleted recorder's memory in use.
  drop(state)

  timeout = (recorded.ended_at - recorded.started_at) + extra_time
  outcome = settings.Given<Upstreams>.get().send(replay.plan.upstream, request, timeout)
  expected = expectation_for(id, replay.plan, index, recorded.reply, outcome)
  volatile = replay.plan.volatile_patterns()
  finding = compute(() => verdict.judge(expected.reply, outcome, volatile))
  prove finding is not :skipped

  log_divergence(id, replay, turn, finding)
  Checked { finding, made: expected.made, outcome }
}

// The helper threads refuse work while too much is waiting. A check that failed then would be sent
// again, so this waits.
inline fn compute<R: Copy + Owned>(work: pure fn() -> R allowing tasks.Pauses) -> R {
  loop {
    if cores.compute(work) is some(result) { return result }
    if tasks.sleep(10ms) is not :woke { fail error.other("the check was canceled") }
  }
}

fn outgoing_for(state: State, id: Str, plan: Plan, recorded: Request) -> Outgoing {
  claim if plan.ids is none { succeeds and identical(result, :send(recorded)) }
  claim if succeeds and result is :send(request) { request.method == recorded.method }

  paths = plan.ids else return :send(recorded)
  compute(() => following.outgoing(state, id, paths, recorded))
}

fn expectation_for(
  id: Str,
  plan: Plan,
  index: Size,
  recorded: Reply,
  outcome: Outcome,
) -> Expectation {
  claim if plan.ids is none {
    succeeds and identical(result.reply, recorded) and result.made.is_empty()
  }

  claim before following.expectation(given, _, _, _, _, _) {
    last saved_state.Database<State>.state returned saved and identical(given, saved)
  }

  paths = plan.ids else return Expectation { reply: recorded }
  state = database.state()
  if not state.replays.has(id) { fail error.other("the replay was deleted") }
  compute(() => following.expectation(state, id, paths, index, recorded, outcome))
}

fn log_divergence(id: Str, replay: Replay, turn: Turn, finding: Finding) {
  path = finding.pointer() else return
  logging.warn("divergence", [
    ("replay", "{id}"),
    ("session", "{replay.plan.session}"),
    ("key", "{turn.key}"),
    ("index", "{turn.index}"),
    ("path", "{path}"),
  ])
}

// Two makers that are under way together may be given one live id, which only the first to be
// saved can have. The other is judged again here, since a job that failed would send it again.
pub fn settled(
  state: State,
  id: Str,
  replay: Replay,
  turn: Turn,
  take checked: Checked,
) -> Checked {
  claim if replay.plan.ids is none or following.is_overtaken returned false {
    identical(result, old checked)
  }

  // A check that made no pairs, such as a skipped write's, is left as it is and isn't logged.
  claim if (old checked).made.is_empty() {
    identical(result, old checked) and log_divergence never called
  }

  // Otherwise the same outcome is judged, against the same exchange's reply.
  claim identical(result, old checked)
    or any verdict.judge(_, _, _) returned found { identical(result.finding, found) }
  claim before following.expectation(_, _, paths, at, reply, live) {
    replay.plan.ids == paths
      and at == turn.index
      and identical(reply, state.exchange(replay, turn.index).reply)
      and identical(some(live), (old checked).outcome)
  }

  claim before verdict.judge(expected, live, patterns) {
    last following.expectation returned followed
      and identical(expected, followed.reply)
      and identical(some(live), (old checked).outcome)
      and patterns == replay.plan.volatile_patterns()
  }

  paths = replay.plan.ids else return checked
  if not following.is_overtaken(state, id, checked.made) { return checked }

  outcome = checked.outcome else panic("only a reply makes pairs")
  recorded = state.exchange(replay, turn.index).reply
  expected = following.expectation(state, id, paths, turn.index, recorded, outcome)
  finding = verdict.judge(expected.reply, outcome, replay.plan.volatile_patterns())
  if finding.pointer() != checked.finding.pointer() { log_divergence(id, replay, turn, finding) }
  Checked { finding, made: expected.made, outcome }
}
