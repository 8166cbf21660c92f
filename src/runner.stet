// Takes each replay from its start to its end. Each exchange that's due has one job, which checks
// it. The change that saves its verdict also removes that job, and adds the jobs that were waiting
// for it. So after a restart the saved jobs are just the exchanges that are due and have no
// verdict, in the replays that have room (see room.stet).
import logging
import server/http
import server/jobs { Queue }
import server/saved_state { Tx }
import ./causal_key
import ./check_queue { Check, Checks, is_job_added }
import ./checking { Checked, settled }
import ./cutoff { check_until_deleted }
import ./makers
import ./progress { Progress, Turn }
import ./room
import ./state { Replay, State, database }
import ./tally
import ./verdict { Verdict }

pub fn add_background_tasks(edit router: http.Router<Text>) {
  router.background(() => {
    room.share()  // This comes first, so that a replay which has to wait sends nothing.
    Checks {}.run(database, :exact, check_until_deleted, save_verdict, check_queue.options())
  })

  router.background(room.resume_waiting_replays)
}

// Call this once as the server starts. The saved jobs are what resume each replay.
pub fn log_resumed_replays() {
  state = database.state()
  for row in state.replays.all() {
    (id, replay) = (row.key(), row.value())
    progress = state.progress_of(id)
    next = progress.open.first() else continue
    logging.info("replay resumed", [
      ("replay", "{id}"),
      ("session", "{replay.plan.session}"),
      ("key", "{next.key}"),
      ("index", "{next.index}"),
    ])
  }
}

spec fn is_due(state: State, id: Str, index: Size) -> Bool {
  state.progress.row(id) is some(progress) and progress.due_turn(index) is not none
}

pub fn start(edit state: State, edit tx: Tx, id: Str, replay: Replay) {
  // Each exchange that's due at the start gets a job.
  claim every index: Size {
    if is_due(state, id, index) { is_job_added(id, index) }
  }

  if replay.plan.ids is some(paths) {
    found = makers.of(
      replay.exchange_count,
      paths.request_patterns(),
      paths.reply_patterns(),
      index => state.exchange(replay, index),
    )
    state.makers.insert(id, Frozen.of(found))
  }

  var progress = Progress()
  open_exchanges(state, id, replay, edit progress)
  check_queue.add_newly_due_jobs(edit tx, id, progress, were_due: [])
  state.replays.insert(id, replay)
  state.progress.insert(id, progress)
  proof tally.unchecked_add_nothing(state.verdicts, id, 0, state.progress_of(id).opened_count)
}

fn save_verdict(edit state: State, edit tx: Tx, job: Check, answer: Checked?) {
  // The finding is saved for the exchange whose job it was, once it's settled.
  claim if answer is not none and (old state).replays.row(job.replay) is not none {
    state.verdicts.row((job.replay, job.index)) is some(saved)
      and last settled returned found
      and identical(saved.finding, found.finding)
  }

  claim before settled(_, id, replay, turn, checked) {
    id == job.replay
      and identical(some(replay), (old state).replays.row(id))
      and turn.index == job.index
      and identical(some(checked), answer)
  }

  // The exchanges that are due afterward are just those that keep their job and those that get one.
  claim if answer is not none and (old state).replays.row(job.replay) is not none {
    every index: Size {
      if is_due(old state, job.replay, index) {
        is_due(state, job.replay, index) == (index != job.index)
          and not is_job_added(job.replay, index)
      } else {
        is_due(state, job.replay, index) == is_job_added(job.replay, index)
      }
    }
  }

  Check { replay: id, index } = job
  checked = answer else return
  replay = state.replays.get(id) else return
  var progress = state.progress_of(id)
  turn = progress.due_turn(index) else panic("only a due exchange has a job")
  Checked { finding, made, .. } = settled(state, id, replay, turn, checked)
  if not made.is_empty() { state.made.insert((id, index), Frozen.of(made)) }

  // A key's exchanges are checked one at a time, so the live reply at each position within the key
  // answers the request that was recorded at that position.
  position = state.verdicts.count_by(it => it.key, (id, turn.key))
  state.verdicts.insert((id, index), Verdict { key: turn.key, position, finding })

  were_due = progress.due_indexes()
  progress.close(index, has_diverged: finding.is_divergence())
  open_exchanges(state, id, replay, edit progress)
  check_queue.add_newly_due_jobs(edit tx, id, progress, were_due)
  if progress.open.is_empty() { room.release(edit state, id) }

  // The count of divergences goes up by this verdict alone.
  prove if tally.adds_up(old state) {
    progress.divergence_count == tally.divergences_before(state.verdicts, id, progress.opened_count)
  } by {
    (earlier, opened_count) = ((old state).verdicts, (old state).progress_of(id).opened_count)
    tally.unchecked_add_nothing(earlier, id, opened_count, progress.opened_count)
    tally.one_more_verdict(earlier, state.verdicts, id, index, progress.opened_count)
  }

  state.progress.put(id, progress)
}

// No more of its requests are sent.
pub fn remove(edit state: State, edit tx: Tx, id: Str) {
  check_queue.remove_jobs(edit tx, id)
  state.replays.remove(id)
  state.progress.remove(id)
  room.release(edit state, id)
  state.makers.remove(id)
  _ = state.made.remove_range(:under(id))
  _ = state.verdicts.remove_range(:under(id))
}

spec fn waits_for_makers(state: State, id: Str, progress: Progress, turn: Turn) -> Bool {
  every other in progress.open {
    if other.index < turn.index
        and state.makers.row(id)?.needed_by.get(turn.index) is some(needed)
        and needed.has(other.index) {
      turn.makers.has(other.index)
    }
  }
}

fn open_exchanges(state: State, id: Str, replay: Replay, edit progress: Progress) {
  // It only adds to the open exchanges, and leaves one open unless the session is at its end.
  claim every index: Int {
    progress.has_verdict(index) == (old progress).has_verdict(index)
  }

  claim (old progress).open.is_prefix_of(progress.open)
  claim every index: Size {
    if (old progress).due_turn(index) is not none { progress.due_turn(index) is not none }
  }

  claim progress.opened_count - progress.open.size
    == old progress.opened_count - old progress.open.size
  claim progress.first_divergence == old progress.first_divergence
  claim progress.divergence_count == old progress.divergence_count
  claim progress.opened_count <= max(replay.exchange_count, old progress.opened_count)
  claim progress.open.size > 0 or progress.opened_count >= replay.exchange_count

  claim every turn in progress.open {
    (old progress).open.has(turn) or state.is_turn_of(replay, turn)
  }

  // An exchange that it opens waits for each of its ids' makers that has no verdict.
  claim every turn in progress.open {
    turn.index < old progress.opened_count or waits_for_makers(state, id, progress, turn)
  }

  places = replay.plan.key_places()
  while progress.opened_count < replay.exchange_count {
    next = state.exchange(replay, progress.opened_count)
    if not progress.can_open(next.started_at) { return }
    needed = state.makers_needed(id, progress.opened_count)
    progress.open_next(causal_key.of(next.request, places), next.ended_at, needed)
  }
}
