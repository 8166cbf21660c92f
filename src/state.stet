// The stored data, and the rules that every change to it follows. The operators are one team, and
// share all of it.
import server/attachments
import server/saved_state { Tx }
import server/store
import ./causal_key
import ./exchange { Exchange, Request }
import ./ids { Id }
import ./makers { Makers }
import ./pairs { Made }
import ./plan { Plan }
import ./progress { Progress, Turn }
import ./runner
import ./tally
import ./verdict { Verdict }
import ./check_queue

// `id` tells it apart from a deleted one that had the same name. Only a recorder that was made by
// an earlier release lacks `has_own_tape`.
pub data Recorder { upstream: Text, is_on: Bool, id: Text = "", has_own_tape: Bool = false }

// Returns what its lines are stored under. No later recorder has the same tape, so a deleted one's
// lines are out of sight at once, however long it takes to remove them.
pub fn Recorder.tape(self, name: Str) -> Text {
  if @has_own_tape { @id } else { name }
}

pub const max_lines_removed = 500

pub data DiscardedIndexes { due: store.Due }

pub DiscardedIndexes is store.Indexes<Text, Moment> {
  fn add_keys(edit self, _tape: Text, due: Moment) { @due.add(due) }
}

// `file` is the upload exactly as it came. Its exchanges are also kept as rows, so that a replay
// can go on from any of them without reading the file again.
pub data Recording { file: attachments.File, uploaded_by: Text, uploaded_at: Moment }

pub data Session { exchange_count: Size }

pub data Replay { plan: Plan, exchange_count: Size, started_by: Text, started_at: Moment }

pub data ReplayIndexes { recording: store.Index<Text> }

pub ReplayIndexes is store.Indexes<Text, Replay> {
  fn add_keys(edit self, _id: Text, replay: Replay) { @recording.add(replay.plan.recording) }
}

pub data VerdictIndexes {
  key: store.Index<(Text, Text)>,  // by replay and causal key
  skipped: store.Index<Text>,      // by replay
}

pub VerdictIndexes is store.Indexes<(Text, Int), Verdict> {
  fn add_keys(edit self, id: (Text, Int), verdict: Verdict) {
    @key.add((id.0, verdict.key))
    if verdict.finding is :skipped { @skipped.add(id.0) }
  }
}

pub data MadeIndexes { live: store.Index<(Text, Text)> }

pub MadeIndexes is store.Indexes<(Text, Int), Frozen<Made>> {
  fn add_keys(edit self, id: (Text, Int), made: Frozen<Made>) {
    for _, live in made.pairs { @live.add_unique(key_for_live_id(id.0, live)) }
  }
}

// The quote keeps a short id apart from a long one's hash.
pub fn key_for_live_id(replay_id: Str, live: Id) -> (Text, Text) {
  (replay_id, causal_key.shortened("\"{live.name}"))
}

// An exchange's index is its place in its session's recording order, from 0.
pub type State {
  // By name.
  pub recorders: store.Table<Text, Recorder> = store.Table(),
  // By tape, session and an id that rises with each line.
  pub recorded_lines: store.Table<(Text, Text, Text), Text> = store.Table(),
  // The tapes of deleted recorders, with when to remove more of their lines.
  pub discarded_tapes: store.Table<Text, Moment, store.InMemory, DiscardedIndexes> = store.Table(),
  // By name.
  pub recordings: store.Table<Text, Recording> = store.Table(),
  // By recording and name.
  pub sessions: store.Table<(Text, Text), Session> = store.Table(),
  // By recording, session and index.
  pub exchanges: store.Table<(Text, Text, Int), Exchange> = store.Table(),
  // By id.
  pub replays: store.Table<Text, Replay, store.InMemory, ReplayIndexes> = store.Table(),
  // By replay. It's apart from the replay's row because every verdict rewrites it.
  pub progress: store.Table<Text, Progress> = store.Table(),
  // By replay, for those that are running. It's the room that's kept for each one's requests.
  pub widths: store.Table<Text, Size> = store.Table(),
  // The running replays that don't have their room yet.
  pub waiting: store.Table<Text, ()> = store.Table(),
  // By replay and index.
  pub verdicts: store.Table<(Text, Int), Verdict, store.InMemory, VerdictIndexes> = store.Table(),
  // By replay, for those that follow ids.
  pub makers: store.Table<Text, Frozen<Makers>> = store.Table(),
  // By replay and the maker's index. A row for each id would be more than one change may write.
  pub made: store.Table<(Text, Int), Frozen<Made>, store.InMemory, MadeIndexes> = store.Table(),
}

pub State is store.Tables

pub const database = saved_state.Database<State>.new()

// Returns false if the task is canceled, or reaches its deadline, before the saved state passes.
pub fn wait_until(test: pure fn(State) -> Bool) -> Bool {
  loop {
    watch = database.watch(test) catch _ { panic("a test of rows in memory can't fail") }
    if test(database.state()) { return true }
    if not watch.key.wait_until(forever, () => watch.is_due()) { return false }
  }
}

// Whether a recorder that was read earlier hasn't been deleted since.
pub fn State.still_has(self, name: Str, recorder: Recorder) -> Bool {
  @recorders.get(name)?.id == recorder.id
}

pub fn State.exchange(self, replay: Replay, index: Int) -> Exchange {
  // The runner and its claims both call this, so only this claim would notice a mistake in it.
  claim identical(@exchanges.row((replay.plan.recording, replay.plan.session, index)), some(result))

  @exchanges.get((replay.plan.recording, replay.plan.session, index))
    else panic("a recording is kept while it has replays")
}

pub fn State.progress_of(self, replay_id: Str) -> Progress {
  @progress.get(replay_id) else panic("every replay has its progress")
}

pub fn State.makers_of(self, replay_id: Str) -> Frozen<Makers> {
  @makers.get(replay_id) else panic("a replay that follows ids has its makers")
}

// Returns the exchanges whose verdicts the one at `index` waits for, because they make its ids.
pub fn State.makers_needed(self, replay_id: Str, index: Size) -> List<Size> {
  makers = @makers.get(replay_id) else return []
  makers.needed_by.get(index) else []
}

// Whether a turn has the key and the time of the replay's exchange at its index.
pub spec fn State.is_turn_of(self, replay: Replay, turn: Turn) -> Bool {
  @exchanges.row((replay.plan.recording, replay.plan.session, turn.index)) is some(recorded)
    and key_of(recorded.request, replay.plan) == turn.key
    and recorded.ended_at == turn.ended_at
}

// The result is optional only so that a proof needn't show that the JSON parser returns.
fn key_of(request: Request, plan: Plan) -> Text? { causal_key.of(request, plan.key_places()) }

pub State is saved_state.Stored {
  keeps_files = true
  keeps_jobs = true

  fn rules(before: State, after: State, edit tx: Tx) {
    // A new table won't compile until it's listed here.
    State {
      recorders,
      recorded_lines,
      discarded_tapes,
      recordings,
      sessions,
      exchanges,
      replays,
      progress,
      widths,
      waiting,
      verdicts,
      makers,
      made,
    } = after

    // Nothing limits a recorder's size, so a change that grew with it would one day be refused.
    removes_few = before.recorded_lines.size() - recorded_lines.size() <= max_lines_removed
    tx.guard_rule("a change removes only so many recorded lines", removes_few)

    starts_empty = recorders.all_changes(before.recorders, (name, was, now) => {
      tape = now?.tape(name) else return true
      tape == was?.tape(name)
        or (recorded_lines.count_under(tape) == 0 and not discarded_tapes.has(tape))
    })

    tx.guard_rule("a new recorder has none of an earlier one's lines", starts_empty)

    is_discarded = recorders.all_changes(before.recorders, (name, was, now) => {
      tape = was?.tape(name) else return true
      (tape == now?.tape(name)) != discarded_tapes.has(tape)
    })
      and discarded_tapes.all_changes(before.discarded_tapes, (tape, _, now) => {
        now is not none or recorded_lines.count_under(tape) == 0
      })

    tx.guard_rule("a deleted recorder's tape is discarded until it's empty", is_discarded)

    is_fixed = recordings.all_changes(
      before.recordings,
      (_, was, now) => was is none or now is none,
    )
      and sessions.all_changes(
        before.sessions,
        ((name, _), _, _) => comes_or_goes(before, after, name),
      )
      and exchanges.all_changes(
        before.exchanges,
        ((name, _, _), _, _) => comes_or_goes(before, after, name),
      )

    tx.guard_rule("a recording never changes once it's uploaded", is_fixed)

    is_unused = recordings.all_changes(before.recordings, (name, _, now) => {
      now is not none or after.replays.count_by(it => it.recording, name) == 0
    })

    tx.guard_rule(
      "a recording is kept while it has replays",
      is_unused,
      message: "Delete its replays first.",
    )

    plan_is_fixed = replays.all_changes(before.replays, (_, was, now) => was is none or now is none)
    tx.guard_rule("a replay's plan never changes", plan_is_fixed)

    makers_are_fixed = makers.all_changes(before.makers, (id, was, now) => {
      before.replays.has(id) == (was is not none)
        and replays.has(id) == (now is not none)
        and (was is none or now is none)
    })

    tx.guard_rule("an id's maker never changes", makers_are_fixed)

    // A replay's status is about `exchange_count` exchanges, so these two see that it's all of
    // them.
    sessions_are_whole = sessions.all_changes(before.sessions, (key, _, now) => {
      exchanges.count_under(key) == (now?.exchange_count else 0)
    })

    tx.guard_rule("a session counts all of its exchanges", sessions_are_whole)

    covers_session = replays.all_changes(before.replays, (_, _, now) => {
      Replay { plan, exchange_count, .. } = now else return true
      sessions.get((plan.recording, plan.session))?.exchange_count == exchange_count
    })

    kept_whole = tx.keeps_rule("a replay is of its whole session", covers_session)
    proved require kept_whole

    is_final =
      verdicts.all_changes(before.verdicts, ((id, _), was, _) => was is none or not replays.has(id))
    kept_final = tx.keeps_rule("a verdict stays as it is until its replay is deleted", is_final)
    proved require kept_final

    pairs_stay =
      made.all_changes(before.made, ((id, _), was, _) => was is none or not replays.has(id))
    kept_pairs = tx.keeps_rule("a pair stays as it is until its replay is deleted", pairs_stay)
    proved require kept_pairs

    // An id has one maker, so it can't get a second pair. The index keeps two from sharing one.
    is_by_maker = made.all_changes(before.made, ((id, index), _, now) => {
      new = now else return true
      listed = makers.get(id) else return false
      verdicts.has((id, index))
        and not before.verdicts.has((id, index))
        and new.pairs.all((name, _) => listed.by_id.get(name) is some(maker) and maker == index)
    })

    tx.guard_rule("an id is paired only with its maker's verdict", is_by_maker)

    was_due = verdicts.all_changes(before.verdicts, ((id, index), _, now) => {
      verdict = now else return true
      before.progress.get(id)?.due_turn(index)?.key == verdict.key
    })

    kept_due = tx.keeps_rule("a verdict is for the earliest unchecked exchange of its key", was_due)
    proved require kept_due

    is_closed = verdicts.all_changes(before.verdicts, ((id, index), _, now) => {
      now is none or progress.get(id)?.has_verdict(index) == true
    })

    kept_closed = tx.keeps_rule("an exchange that gets a verdict is no longer open", is_closed)
    proved require kept_closed

    only_goes_on = progress.all_changes(before.progress, (id, was, now) => {
      later = now else return not replays.has(id)
      earlier = was else return true
      later.opened_count >= earlier.opened_count
        and later.open.all(turn => not earlier.has_verdict(turn.index))
    })

    kept_going_on = tx.keeps_rule("a replay never reopens an exchange", only_goes_on)
    proved require kept_going_on

    // A proof can't see into the queue, so the claims in runner.stet end at its `add`.
    has_its_jobs = progress.all_changes(before.progress, (id, _, now) => {
      check_queue.job_count(tx, id) == (now?.due_indexes().size else 0)
    })

    tx.guard_rule("a replay has as many jobs as it has exchanges that are due", has_its_jobs)

    has_its_room = progress.all_changes(before.progress, (id, _, now) => {
      due_count = now?.due_indexes().size else 0
      if widths.get(id) is some(width) { 0 < due_count <= width } else { due_count == 0 }
    })

    tx.guard_rule("a replay has room for all that's due, until it ends", has_its_room)

    waits_jobless = waiting.all_changes(before.waiting, (id, _, now) => {
      due_count = progress.get(id)?.due_indexes().size else 0
      check_queue.job_count(tx, id) == if now is none { due_count } else { 0 }
    })

    tx.guard_rule(
      "a replay has no jobs while it waits for room, and then has them all",
      waits_jobless,
    )

    // Together, these two make the reported divergence the earliest.
    none_is_earlier = verdicts.all_changes(before.verdicts, ((id, index), _, now) => {
      if not has_diverged(now) { return true }
      progress.get(id)?.first_divergence is some(first) and first <= index
    })

    kept_earliest = tx.keeps_rule("no divergence is earlier than the first", none_is_earlier)
    proved require kept_earliest

    only_moves_back = progress.all_changes(before.progress, (id, was, now) => {
      if now is none or now?.first_divergence == was?.first_divergence { return true }
      now?.first_divergence is some(first)
        and has_diverged(verdicts.get((id, first)))
        and (if was?.first_divergence is some(earlier) { first < earlier } else { true })
    })

    kept_first =
      tx.keeps_rule("the first divergence gives way only to an earlier one", only_moves_back)
    proved require kept_first

    stays_final = progress.all_changes(before.progress, (_, was, now) => {
      (some(earlier), some(later)) = (was, now) else return true
      if not earlier.has_final_divergence() { return true }
      later.has_final_divergence() and later.first_divergence == earlier.first_divergence
    })

    kept_divergence = tx.keeps_rule("a final divergence never gives way", stays_final)
    proved require kept_divergence

    // These would be slow to check, so they're proved and never run.
    if not tx.skips_proof {
      proved require if tally.adds_up(before) { tally.adds_up(after) }
      proved require opens_with_right_keys(before, after)
    }
  }
}

// An exchange is opened with its own request's key, and keeps that until it's closed.
spec fn opens_with_right_keys(before: State, after: State) -> Bool {
  every id: Text {
    if after.progress.row(id) is some(now) {
      every turn in now.open {
        (before.progress.row(id) is some(was) and was.open.has(turn))
          or (after.replays.row(id) is some(replay) and after.is_turn_of(replay, turn))
      }
    }
  }
}

fn comes_or_goes(before: State, after: State, recording: Str) -> Bool {
  before.recordings.has(recording) != after.recordings.has(recording)
}

pub fn has_diverged(verdict: Verdict?) -> Bool {
  verdict is some(it) and it.finding.is_divergence()
}
