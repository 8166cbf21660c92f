// Runs replays. Each exchange that's due has one job, which sends it or skips it. The change that
// saves its verdict also removes that job, and adds the jobs that were waiting for it. So after a
// restart the saved jobs are just the exchanges that are due and have no verdict, in the replays
// that have room (see room.stet).
import cores
import error
import logging
import settings
import tasks
import server/http
import server/jobs { Queue }
import server/saved_state { Tx }
import ./causal_key
import ./check_queue { Check, Checks, is_job_added }
import ./exchange { Reply, Request }
import ./following { Expectation, Outgoing }
import ./makers
import ./pairs { Made }
import ./plan { Plan }
import ./progress { Progress, Turn }
import ./room
import ./state { Replay, State, database }
import ./tally
import ./upstream { Outcome, Upstreams }
import ./verdict { Finding, Verdict }

// What a job found, and what came of its request if that was sent.
data Checked { finding: Finding, made: Made = Made {}, outcome: Outcome? = none }

// A request may take this much longer than it did in the recording.
const extra_time = 60s

pub fn add_background_tasks(edit router: http.Router<Text>) {
  router.background(() => {
    room.share()
    Checks {}.run(database, :exact, check_until_deleted, save_verdict, check_queue.options())
  })

  router.background(room.resume_waiting_replays)
}

pub fn start(edit state: State, edit tx: Tx, id: Str, replay: Replay) {
  // Each exchange that's due at the start gets a job.
  claim every index: Size {
    if is_due(state, id, index) { is_job_added(id, index) }
  }

  if replay.plan.ids is some(paths) {
    found = makers.of(
      replay.exchange_count,
      paths.request_patterns(),
      paths.reply_patterns(),
      index => state.exchange(replay, index),
    )
    state.makers.insert(id, Frozen.of(found))
  }

  var progress = Progress()
  open_exchanges(state, id, replay, edit progress)
  check_queue.add_newly_due_jobs(edit tx, id, progress, were_due: [])
  state.replays.insert(id, replay)
  state.progress.insert(id, progress)
  proof tally.unchecked_add_nothing(state.verdicts, id, 0, state.progress_of(id).opened_count)
}

// A watch on the store for each check would slow every save.
const deleted = tasks.Notify.new()

fn is_deleted(id: Str) -> Bool { not database.state().replays.has(id) }

// Call this once a replay's removal has been saved. The requests that it has under way may
// still reach the upstream.
pub fn cut_off_deleted() { deleted.wake_all() }

// No more of its requests are sent.
pub fn remove(edit state: State, edit tx: Tx, id: Str) {
  check_queue.remove_jobs(edit tx, id)
  state.replays.remove(id)
  state.progress.remove(id)
  room.release(edit state, id)
  state.makers.remove(id)
  _ = state.made.remove_range(:under(id))
  _ = state.verdicts.remove_range(:under(id))
}

// Call this once as the server starts. The saved jobs are what resume each replay.
pub fn log_resumed_replays() {
  state = database.state()
  for row in state.replays.all() {
    (id, replay) = (row.key(), row.value())
    progress = state.progress_of(id)
    next = progress.open.first() else continue
    logging.info("replay resumed", [
      ("replay", "{id}"),
      ("session", "{replay.plan.session}"),
      ("key", "{next.key}"),
      ("index", "{next.index}"),
    ])
  }
}

spec fn is_due(state: State, id: Str, index: Size) -> Bool {
  state.progress.row(id) is some(progress) and progress.due_turn(index) is not none
}

spec fn waits_for_makers(state: State, id: Str, progress: Progress, turn: Turn) -> Bool {
  every other in progress.open {
    if other.index < turn.index
        and state.makers.row(id)?.needed_by.get(turn.index) is some(needed)
        and needed.has(other.index) {
      turn.makers.has(other.index)
    }
  }
}

fn open_exchanges(state: State, id: Str, replay: Replay, edit progress: Progress) {
  // It only adds to the open exchanges, and leaves one open unless the session is at its end.
  claim every index: Int {
    progress.has_verdict(index) == (old progress).has_verdict(index)
  }

  claim (old progress).open.is_prefix_of(progress.open)
  claim every index: Size {
    if (old progress).due_turn(index) is not none { progress.due_turn(index) is not none }
  }

  claim progress.opened_count - progress.open.size
    == old progress.opened_count - old progress.open.size
  claim progress.first_divergence == old progress.first_divergence
  claim progress.divergence_count == old progress.divergence_count
  claim progress.opened_count <= max(replay.exchange_count, old progress.opened_count)
  claim progress.open.size > 0 or progress.opened_count >= replay.exchange_count

  claim every turn in progress.open {
    (old progress).open.has(turn) or state.is_turn_of(replay, turn)
  }

  // An exchange that it opens waits for each of its ids' makers that has no verdict.
  claim every turn in progress.open {
    turn.index < old progress.opened_count or waits_for_makers(state, id, progress, turn)
  }

  places = replay.plan.key_places()
  while progress.opened_count < replay.exchange_count {
    next = state.exchange(replay, progress.opened_count)
    if not progress.can_open(next.started_at) { return }
    needed = state.makers_needed(id, progress.opened_count)
    progress.open_next(causal_key.of(next.request, places), next.ended_at, needed)
  }
}

// A deleted replay's room goes to others at once, so its requests can't be left to finish.
fn check_until_deleted(job: jobs.Job<Check>) -> Checked? {
  // Its answer is that of one check of this job. It has none only if the replay has been deleted.
  claim if succeeds and result is none { check_exchange returned none or is_deleted returned true }
  claim check_exchange.calls.size <= 1
  claim before check_exchange(checked) { checked.value == job.value }
  claim if succeeds and result is not none {
    any check_exchange(_) returned answer { identical(result, answer) }
  }

  id = job.value.replay
  tasks.cancel_when(
    () => check_exchange(job),
    () => _ = deleted.wait_until(forever, () => is_deleted(id)),
  ) catch e {
    if not is_deleted(id) { fail e }
    none
  }
}

// A check reads the state more than once, and its claims name this read.
fn state_to_send_from() -> Frozen<State> {
  claim last saved_state.Database<State>.state returned saved and identical(result, saved)

  database.state()
}

// Returns none if the replay has been deleted.
fn check_exchange(job: jobs.Job<Check>) -> Checked? {
  // An exchange is sent only if the saved progress has it as due, and so as having no verdict.
  claim before Upstreams.send(_, _, _, _) { Progress.due_turn(_, job.value.index) returned some(_) }

  // A replay of the reads never sends a write, whatever its ids do to a request.
  claim before Upstreams.send(_, _, request, _) {
    last state_to_send_from returned saved
      and saved.replays.row(job.value.replay) is some(it)
      and (not it.plan.reads_only or request.method is "GET" | "HEAD" | "OPTIONS")
  }

  // It skips each of its writes, and nothing else is ever skipped.
  claim if succeeds and result is some(answer) {
    last state_to_send_from returned saved
      and saved.replays.row(job.value.replay) is some(it)
      and saved.exchanges.row((it.plan.recording, it.plan.session, job.value.index)) is some(own)
      and (answer.finding is :skipped)
        == (it.plan.reads_only and own.request.method is not "GET" | "HEAD" | "OPTIONS")
  }

  claim if succeeds and result is some(answer) and answer.finding is :skipped {
    log_divergence never called
  }

  // What's sent is that exchange's request, as its ids leave it, once, to its replay's upstream.
  claim Upstreams.send.calls.size <= 1
  claim before outgoing_for(given, replay_id, plan, request) {
    last state_to_send_from returned saved
      and saved.replays.row(job.value.replay) is some(it)
      and identical((given, replay_id, plan), (saved, job.value.replay, it.plan))
      and identical(request, saved.exchange(it, job.value.index).request)
  }

  claim before Upstreams.send(_, base, request, _) {
    last state_to_send_from returned saved
      and saved.replays.row(job.value.replay) is some(it)
      and base == it.plan.upstream
      and last outgoing_for returned :send(followed)
      and identical(request, followed)
  }

  // What comes of it is judged against the same exchange's reply, as its ids leave that, by that
  // replay's volatile fields.
  claim before expectation_for(replay_id, plan, at, reply, live) {
    last state_to_send_from returned saved
      and saved.replays.row(job.value.replay) is some(it)
      and identical((replay_id, plan), (job.value.replay, it.plan))
      and at == job.value.index
      and identical(reply, saved.exchange(it, job.value.index).reply)
      and last Upstreams.send returned sent
      and identical(live, sent)
  }

  claim before verdict.judge(expected, live, patterns) {
    last state_to_send_from returned saved
      and saved.replays.row(job.value.replay) is some(it)
      and last expectation_for returned followed
      and identical(expected, followed.reply)
      and patterns == it.plan.patterns()
      and last Upstreams.send returned sent
      and identical(live, sent)
  }

  // That finding is the job's answer, unless the request was skipped or withheld. Only a deleted
  // replay's job ends without one.
  claim if succeeds and result is some(answer) and answer.outcome is not none {
    any verdict.judge(_, _, _) returned found { identical(answer.finding, found) }
  }

  claim if succeeds and result is some(answer) {
    if answer.outcome is none {
      (answer.finding is :skipped
          or (last outgoing_for returned :withhold(fault)
            and answer.finding == :withheld(fault.reason, fault.maker)))
        and Upstreams.send never called
        and answer.made.is_empty()
    } else {
      last Upstreams.send returned sent
        and identical(answer.outcome, some(sent))
        and last expectation_for returned followed
        and identical(answer.made, followed.made)
    }
  }

  claim if succeeds and result is none {
    last state_to_send_from returned saved and saved.replays.row(job.value.replay) is none
  }

  Check { replay: id, index } = job.value
  state = state_to_send_from()
  replay = try state.replays.get(id)
  turn = state.progress_of(id).due_turn(index) else panic("only a due exchange has a job")
  recorded = state.exchange(replay, index)
  if replay.plan.skips(recorded.request) { return Checked { finding: :skipped } }

  request = match outgoing_for(state, id, replay.plan, recorded.request) {
    :send(request) => request
    :withhold(fault) => {
      finding = Finding.withheld(fault.reason, fault.maker)
      log_divergence(id, replay, turn, finding)
      return Checked { finding }
    }
  }

  // Held through a long wait, it would keep a deleted recorder's memory in use.
  drop(state)

  timeout = (recorded.ended_at - recorded.started_at) + extra_time
  outcome = settings.Given<Upstreams>.get().send(replay.plan.upstream, request, timeout)
  expected = expectation_for(id, replay.plan, index, recorded.reply, outcome)
  volatile = replay.plan.patterns()
  finding = compute(() => verdict.judge(expected.reply, outcome, volatile))
  prove finding is not :skipped

  log_divergence(id, replay, turn, finding)
  Checked { finding, made: expected.made, outcome }
}

// The helper threads refuse work while too much is waiting. A check that failed then would be sent
// again, so this waits.
inline fn compute<R: Copy + Owned>(work: pure fn() -> R allowing tasks.Pauses) -> R {
  loop {
    if cores.compute(work) is some(result) { return result }
    if tasks.sleep(10ms) is not :woke { fail error.other("the check was canceled") }
  }
}

fn outgoing_for(state: State, id: Str, plan: Plan, recorded: Request) -> Outgoing {
  claim if plan.ids is none { succeeds and identical(result, :send(recorded)) }
  claim if succeeds and result is :send(request) { request.method == recorded.method }

  paths = plan.ids else return :send(recorded)
  compute(() => following.outgoing(state, id, paths, recorded))
}

fn expectation_for(
  id: Str,
  plan: Plan,
  index: Size,
  recorded: Reply,
  outcome: Outcome,
) -> Expectation {
  claim if plan.ids is none {
    succeeds and identical(result.reply, recorded) and result.made.is_empty()
  }

  claim before following.expectation(given, _, _, _, _, _) {
    last saved_state.Database<State>.state returned saved and identical(given, saved)
  }

  paths = plan.ids else return Expectation { reply: recorded }
  state = database.state()
  if not state.replays.has(id) { fail error.other("the replay was deleted") }
  compute(() => following.expectation(state, id, paths, index, recorded, outcome))
}

fn log_divergence(id: Str, replay: Replay, turn: Turn, finding: Finding) {
  path = finding.pointer() else return
  logging.warn("divergence", [
    ("replay", "{id}"),
    ("session", "{replay.plan.session}"),
    ("key", "{turn.key}"),
    ("index", "{turn.index}"),
    ("path", "{path}"),
  ])
}

// Two makers that are under way together may be given one live id, which only the first to be
// saved can have. The other is judged again here, since a job that failed would send it again.
fn settled(state: State, id: Str, replay: Replay, turn: Turn, take checked: Checked) -> Checked {
  claim if replay.plan.ids is none or following.is_overtaken returned false {
    identical(result, old checked)
  }

  // A check that made no pairs, such as a skipped write's, is left as it is and isn't logged.
  claim if (old checked).made.is_empty() {
    identical(result, old checked) and log_divergence never called
  }

  // Otherwise the same outcome is judged, against the same exchange's reply.
  claim identical(result, old checked)
    or any verdict.judge(_, _, _) returned found { identical(result.finding, found) }
  claim before following.expectation(_, _, paths, at, reply, live) {
    replay.plan.ids == paths
      and at == turn.index
      and identical(reply, state.exchange(replay, turn.index).reply)
      and identical(some(live), (old checked).outcome)
  }

  claim before verdict.judge(expected, live, patterns) {
    last following.expectation returned followed
      and identical(expected, followed.reply)
      and identical(some(live), (old checked).outcome)
      and patterns == replay.plan.patterns()
  }

  paths = replay.plan.ids else return checked
  if not following.is_overtaken(state, id, checked.made) { return checked }

  outcome = checked.outcome else panic("only a reply makes pairs")
  recorded = state.exchange(replay, turn.index).reply
  expected = following.expectation(state, id, paths, turn.index, recorded, outcome)
  finding = verdict.judge(expected.reply, outcome, replay.plan.patterns())
  if finding.pointer() != checked.finding.pointer() { log_divergence(id, replay, turn, finding) }
  Checked { finding, made: expected.made, outcome }
}

fn save_verdict(edit state: State, edit tx: Tx, job: Check, answer: Checked?) {
  // The finding is saved for the exchange whose job it was, once it's settled.
  claim if answer is not none and (old state).replays.row(job.replay) is not none {
    state.verdicts.row((job.replay, job.index)) is some(saved)
      and last settled returned found
      and identical(saved.finding, found.finding)
  }

  claim before settled(_, id, replay, turn, checked) {
    id == job.replay
      and identical(some(replay), (old state).replays.row(id))
      and turn.index == job.index
      and identical(some(checked), answer)
  }

  // The exchanges that are due afterward are just those that keep their job and those that get one.
  claim if answer is not none and (old state).replays.row(job.replay) is not none {
    every index: Size {
      if is_due(old state, job.replay, index) {
        is_due(state, job.replay, index) == (index != job.index)
          and not is_job_added(job.replay, index)
      } else {
        is_due(state, job.replay, index) == is_job_added(job.replay, index)
      }
    }
  }

  Check { replay: id, index } = job
  checked = answer else return
  replay = state.replays.get(id) else return
  var progress = state.progress_of(id)
  turn = progress.due_turn(index) else panic("only a due exchange has a job")
  Checked { finding, made, .. } = settled(state, id, replay, turn, checked)
  if not made.is_empty() { state.made.insert((id, index), Frozen.of(made)) }

  // A key's exchanges are checked one at a time, so the live reply at each position within the key
  // answers the request that was recorded at that position.
  position = state.verdicts.count_by(it => it.key, (id, turn.key))
  state.verdicts.insert((id, index), Verdict { key: turn.key, position, finding })

  were_due = progress.due_indexes()
  progress.close(index, has_diverged: finding.is_divergence())
  open_exchanges(state, id, replay, edit progress)
  check_queue.add_newly_due_jobs(edit tx, id, progress, were_due)
  if progress.open.is_empty() { room.release(edit state, id) }

  // The count of divergences goes up by this verdict alone.
  prove if tally.adds_up(old state) {
    progress.divergence_count == tally.divergences_before(state.verdicts, id, progress.opened_count)
  } by {
    (earlier, opened_count) = ((old state).verdicts, (old state).progress_of(id).opened_count)
    tally.unchecked_add_nothing(earlier, id, opened_count, progress.opened_count)
    tally.one_more_verdict(earlier, state.verdicts, id, index, progress.opened_count)
  }

  state.progress.put(id, progress)
}
