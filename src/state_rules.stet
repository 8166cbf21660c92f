// The rules that every change to the stored data follows, by what they guard. Each looks only at
// the rows that changed. All are checked on every change, and one that has a `proved require` is
// also proved of every route and job.
import server/saved_state { Tx }
import ./check_queue { job_count }
import ./progress { Progress }
import ./state { Replay, State, has_diverged, max_lines_removed }

pub fn check_recorders(before: State, after: State, edit tx: Tx) {
  State { recorders, recorded_lines, discarded_tapes, .. } = after

  // Nothing limits a recorder's size, so a change that grew with it would one day be refused.
  removes_few = before.recorded_lines.size() - recorded_lines.size() <= max_lines_removed
  tx.guard_rule("a change removes only so many recorded lines", removes_few)

  starts_empty = recorders.all_changes(before.recorders, (name, was, now) => {
    tape = now?.tape(name) else return true
    tape == was?.tape(name)
      or (recorded_lines.count_under(tape) == 0 and not discarded_tapes.has(tape))
  })

  tx.guard_rule("a new recorder has none of an earlier one's lines", starts_empty)

  is_discarded = recorders.all_changes(before.recorders, (name, was, now) => {
    tape = was?.tape(name) else return true
    (tape == now?.tape(name)) != discarded_tapes.has(tape)
  })
    and discarded_tapes.all_changes(before.discarded_tapes, (tape, _, now) => {
      now is not none or recorded_lines.count_under(tape) == 0
    })

  tx.guard_rule("a deleted recorder's tape is discarded until it's empty", is_discarded)
}

pub fn check_recordings(before: State, after: State, edit tx: Tx) {
  State { recordings, sessions, exchanges, .. } = after

  is_fixed = recordings.all_changes(before.recordings, (_, was, now) => was is none or now is none)
    and sessions.all_changes(
      before.sessions,
      ((name, _), _, _) => comes_or_goes(before, after, name),
    )
    and exchanges.all_changes(
      before.exchanges,
      ((name, _, _), _, _) => comes_or_goes(before, after, name),
    )

  tx.guard_rule("a recording never changes once it's uploaded", is_fixed)

  is_unused = recordings.all_changes(before.recordings, (name, _, now) => {
    now is not none or after.replays.count_by(it => it.recording, name) == 0
  })

  tx.guard_rule(
    "a recording is kept while it has replays",
    is_unused,
    message: "Delete its replays first.",
  )

  sessions_are_whole = sessions.all_changes(before.sessions, (key, _, now) => {
    exchanges.count_under(key) == (now?.exchange_count else 0)
  })

  tx.guard_rule("a session counts all of its exchanges", sessions_are_whole)
}

fn comes_or_goes(before: State, after: State, recording: Str) -> Bool {
  before.recordings.has(recording) != after.recordings.has(recording)
}

pub fn check_replays(before: State, after: State, edit tx: Tx) {
  State { replays, sessions, .. } = after

  plan_is_fixed = replays.all_changes(before.replays, (_, was, now) => was is none or now is none)
  tx.guard_rule("a replay's plan never changes", plan_is_fixed)

  // A replay's status is about `exchange_count` exchanges, so that has to be all of them.
  covers_session = replays.all_changes(before.replays, (_, _, now) => {
    Replay { plan, exchange_count, .. } = now else return true
    sessions.get((plan.recording, plan.session))?.exchange_count == exchange_count
  })

  kept_whole = tx.keeps_rule("a replay is of its whole session", covers_session)
  proved require kept_whole
}

pub fn check_ids(before: State, after: State, edit tx: Tx) {
  State { makers, made, replays, verdicts, .. } = after

  makers_are_fixed = makers.all_changes(before.makers, (id, was, now) => {
    before.replays.has(id) == (was is not none)
      and replays.has(id) == (now is not none)
      and (was is none or now is none)
  })

  tx.guard_rule("an id's maker never changes", makers_are_fixed)

  pairs_stay =
    made.all_changes(before.made, ((id, _), was, _) => was is none or not replays.has(id))
  kept_pairs = tx.keeps_rule("a pair stays as it is until its replay is deleted", pairs_stay)
  proved require kept_pairs

  // An id has one maker, so it can't get a second pair. The index keeps two from sharing one.
  is_by_maker = made.all_changes(before.made, ((id, index), _, now) => {
    new = now else return true
    listed = makers.get(id) else return false
    verdicts.has((id, index))
      and not before.verdicts.has((id, index))
      and new.pairs.all((name, _) => listed.by_id.get(name) is some(maker) and maker == index)
  })

  tx.guard_rule("an id is paired only with its maker's verdict", is_by_maker)
}

pub fn check_verdicts(before: State, after: State, edit tx: Tx) {
  State { verdicts, progress, replays, .. } = after

  is_final =
    verdicts.all_changes(before.verdicts, ((id, _), was, _) => was is none or not replays.has(id))
  kept_final = tx.keeps_rule("a verdict stays as it is until its replay is deleted", is_final)
  proved require kept_final

  was_due = verdicts.all_changes(before.verdicts, ((id, index), _, now) => {
    verdict = now else return true
    before.progress.get(id)?.due_turn(index)?.key == verdict.key
  })

  kept_due = tx.keeps_rule("a verdict is for the earliest unchecked exchange of its key", was_due)
  proved require kept_due

  is_closed = verdicts.all_changes(before.verdicts, ((id, index), _, now) => {
    now is none or progress.get(id)?.has_verdict(index) == true
  })

  kept_closed = tx.keeps_rule("an exchange that gets a verdict is no longer open", is_closed)
  proved require kept_closed

  only_goes_on = progress.all_changes(before.progress, (id, was, now) => {
    later = now else return not replays.has(id)
    earlier = was else return true
    later.opened_count >= earlier.opened_count
      and later.open.all(turn => not earlier.has_verdict(turn.index))
  })

  kept_going_on = tx.keeps_rule("a replay never reopens an exchange", only_goes_on)
  proved require kept_going_on
}

// A proof can't see into the queue, so the claims about jobs end at `add_job`, and these count
// them.
pub fn check_jobs_and_room(before: State, after: State, edit tx: Tx) {
  State { progress, widths, waiting, .. } = after

  // A replay that's waiting for room has exchanges due and no jobs. But with no jobs it gets no
  // verdicts, so its progress doesn't change and this rule doesn't look at it. The next rule counts
  // its jobs as it begins and stops waiting.
  has_its_jobs =
    progress.all_changes(before.progress, (id, _, now) => job_count(tx, id) == due_count(now))
  tx.guard_rule("a replay whose progress changes has a job for each due exchange", has_its_jobs)

  waits_jobless = waiting.all_changes(before.waiting, (id, _, now) => {
    job_count(tx, id) == if now is none { due_count(progress.get(id)) } else { 0 }
  })

  tx.guard_rule(
    "a replay has no jobs while it waits for room, and then has them all",
    waits_jobless,
  )

  has_its_room = progress.all_changes(before.progress, (id, _, now) => {
    if widths.get(id) is some(width) { 0 < due_count(now) <= width } else { due_count(now) == 0 }
  })

  tx.guard_rule("a replay has room for all that's due, until it ends", has_its_room)
}

// A replay that has been deleted has no progress, and nothing due.
fn due_count(progress: Progress?) -> Int { progress?.due_indexes().size else 0 }

pub fn check_first_divergence(before: State, after: State, edit tx: Tx) {
  State { verdicts, progress, .. } = after

  // Together, these two make the reported divergence the earliest.
  none_is_earlier = verdicts.all_changes(before.verdicts, ((id, index), _, now) => {
    if not has_diverged(now) { return true }
    progress.get(id)?.first_divergence is some(first) and first <= index
  })

  kept_earliest = tx.keeps_rule("no divergence is earlier than the first", none_is_earlier)
  proved require kept_earliest

  only_moves_back = progress.all_changes(before.progress, (id, was, now) => {
    if now is none or now?.first_divergence == was?.first_divergence { return true }
    now?.first_divergence is some(first)
      and has_diverged(verdicts.get((id, first)))
      and (if was?.first_divergence is some(earlier) { first < earlier } else { true })
  })

  kept_first =
    tx.keeps_rule("the first divergence gives way only to an earlier one", only_moves_back)
  proved require kept_first

  stays_final = progress.all_changes(before.progress, (_, was, now) => {
    (some(earlier), some(later)) = (was, now) else return true
    if not earlier.has_final_divergence() { return true }
    later.has_final_divergence() and later.first_divergence == earlier.first_divergence
  })

  kept_divergence = tx.keeps_rule("a final divergence never gives way", stays_final)
  proved require kept_divergence
}

// An exchange is opened with its own request's key, and keeps that until it's closed.
pub spec fn opens_with_right_keys(before: State, after: State) -> Bool {
  every id: Text {
    if after.progress.row(id) is some(now) {
      every turn in now.open {
        (before.progress.row(id) is some(was) and was.open.has(turn))
          or (after.replays.row(id) is some(replay) and after.is_turn_of(replay, turn))
      }
    }
  }
}
