// The stored data. The operators are one team, and share all of it. state_rules.stet has the rules
// that every change to it follows.
import server/attachments
import server/saved_state { Tx }
import server/store
import ./causal_key
import ./exchange { Exchange, Request }
import ./ids { Id }
import ./index_keys
import ./makers { Makers }
import ./pairs { Made }
import ./plan { Plan }
import ./progress { Progress, Turn }
import ./runner
import ./state_rules
import ./tally
import ./verdict { Verdict }

// `id` tells it apart from a deleted one that had the same name. Only a recorder that was made by
// an earlier release lacks `has_own_tape`.
pub data Recorder { upstream: Text, is_on: Bool, id: Text = "", has_own_tape: Bool = false }

// Returns what its lines are stored under. No later recorder has the same tape, so a deleted one's
// lines are out of sight at once, however long it takes to remove them.
pub fn Recorder.tape(self, name: Str) -> Text {
  if @has_own_tape { @id } else { name }
}

pub const max_lines_removed = 500

pub data DiscardedIndexes { due: store.Due }

pub DiscardedIndexes is store.Indexes<Text, Moment> {
  fn add_keys(edit self, _tape: Text, due: Moment) { @due.add(due) }
}

// `file` is the upload exactly as it came. Its exchanges are also kept as rows, so that a replay
// can go on from any of them without reading the file again.
pub data Recording { file: attachments.File, uploaded_by: Text, uploaded_at: Moment }

pub data Session { exchange_count: Size }

pub data Replay { plan: Plan, exchange_count: Size, started_by: Text, started_at: Moment }

pub data ReplayIndexes { recording: store.Index<Text> }

pub ReplayIndexes is store.Indexes<Text, Replay> {
  fn add_keys(edit self, _id: Text, replay: Replay) { @recording.add(replay.plan.recording) }
}

pub data VerdictIndexes {
  key: store.Index<(Text, Text)>,  // by replay and causal key
  skipped: store.Index<Text>,      // by replay
}

pub VerdictIndexes is store.Indexes<(Text, Int), Verdict> {
  fn add_keys(edit self, id: (Text, Int), verdict: Verdict) {
    @key.add((id.0, verdict.key))
    if verdict.finding is :skipped { @skipped.add(id.0) }
  }
}

pub data MadeIndexes { live: store.Index<(Text, Text)> }

pub MadeIndexes is store.Indexes<(Text, Int), Frozen<Made>> {
  fn add_keys(edit self, id: (Text, Int), made: Frozen<Made>) {
    for _, live in made.pairs { @live.add_unique(key_for_live_id(id.0, live)) }
  }
}

// The quote keeps a short id apart from a long one's hash.
pub fn key_for_live_id(replay_id: Str, live: Id) -> (Text, Text) {
  (replay_id, index_keys.shortened("\"{live.name}"))
}

// An exchange's index is its place in its session's recording order, from 0.
pub type State {
  // By name.
  pub recorders: store.Table<Text, Recorder> = store.Table(),
  // By tape, session and an id that rises with each line.
  pub recorded_lines: store.Table<(Text, Text, Text), Text> = store.Table(),
  // The tapes of deleted recorders, with when to remove more of their lines.
  pub discarded_tapes: store.Table<Text, Moment, store.InMemory, DiscardedIndexes> = store.Table(),
  // By name.
  pub recordings: store.Table<Text, Recording> = store.Table(),
  // By recording and name.
  pub sessions: store.Table<(Text, Text), Session> = store.Table(),
  // By recording, session and index.
  pub exchanges: store.Table<(Text, Text, Int), Exchange> = store.Table(),
  // By id.
  pub replays: store.Table<Text, Replay, store.InMemory, ReplayIndexes> = store.Table(),
  // By replay. It's apart from the replay's row because every verdict rewrites it.
  pub progress: store.Table<Text, Progress> = store.Table(),
  // By replay, for those that are running. It's the room that's kept for each one's requests.
  pub widths: store.Table<Text, Size> = store.Table(),
  // The running replays that don't have their room yet.
  pub waiting: store.Table<Text, ()> = store.Table(),
  // By replay and index.
  pub verdicts: store.Table<(Text, Int), Verdict, store.InMemory, VerdictIndexes> = store.Table(),
  // By replay, for those that follow ids.
  pub makers: store.Table<Text, Frozen<Makers>> = store.Table(),
  // By replay and the maker's index. A row for each id would be more than one change may write.
  pub made: store.Table<(Text, Int), Frozen<Made>, store.InMemory, MadeIndexes> = store.Table(),
}

pub State is store.Tables

pub const database = saved_state.Database<State>.new()

// Returns false if the task is canceled, or reaches its deadline, before the saved state passes.
pub fn wait_until(test: pure fn(State) -> Bool) -> Bool {
  loop {
    watch = database.watch(test) catch _ { panic("a test of rows in memory can't fail") }
    if test(database.state()) { return true }
    if not watch.key.wait_until(forever, () => watch.is_due()) { return false }
  }
}

// Whether a recorder that was read earlier hasn't been deleted since.
pub fn State.still_has(self, name: Str, recorder: Recorder) -> Bool {
  @recorders.get(name)?.id == recorder.id
}

pub fn State.exchange(self, replay: Replay, index: Int) -> Exchange {
  // The runner and its claims both call this, so only this claim would notice a mistake in it.
  claim identical(@exchanges.row((replay.plan.recording, replay.plan.session, index)), some(result))

  @exchanges.get((replay.plan.recording, replay.plan.session, index))
    else panic("a recording is kept while it has replays")
}

pub fn State.progress_of(self, replay_id: Str) -> Progress {
  @progress.get(replay_id) else panic("every replay has its progress")
}

pub fn State.makers_of(self, replay_id: Str) -> Frozen<Makers> {
  @makers.get(replay_id) else panic("a replay that follows ids has its makers")
}

// Returns the exchanges whose verdicts the one at `index` waits for, because they make its ids.
pub fn State.makers_needed(self, replay_id: Str, index: Size) -> List<Size> {
  makers = @makers.get(replay_id) else return []
  makers.needed_by.get(index) else []
}

// Whether a turn has the key and the time of the replay's exchange at its index.
pub spec fn State.is_turn_of(self, replay: Replay, turn: Turn) -> Bool {
  @exchanges.row((replay.plan.recording, replay.plan.session, turn.index)) is some(recorded)
    and key_of(recorded.request, replay.plan) == turn.key
    and recorded.ended_at == turn.ended_at
}

// The result is optional only so that a proof needn't show that the JSON parser returns.
fn key_of(request: Request, plan: Plan) -> Text? { causal_key.of(request, plan.key_places()) }

pub State is saved_state.Stored {
  keeps_files = true
  keeps_jobs = true

  fn rules(before: State, after: State, edit tx: Tx) {
    // A new table won't compile until it's listed here, so that it isn't left without rules.
    State {
      recorders: _,
      recorded_lines: _,
      discarded_tapes: _,
      recordings: _,
      sessions: _,
      exchanges: _,
      replays: _,
      progress: _,
      widths: _,
      waiting: _,
      verdicts: _,
      makers: _,
      made: _,
    } = after

    state_rules.check_recorders(before, after, edit tx)
    state_rules.check_recordings(before, after, edit tx)
    state_rules.check_replays(before, after, edit tx)
    state_rules.check_ids(before, after, edit tx)
    state_rules.check_verdicts(before, after, edit tx)
    state_rules.check_jobs_and_room(before, after, edit tx)
    state_rules.check_first_divergence(before, after, edit tx)

    // These would be slow to check, so they're proved and never run.
    if not tx.skips_proof {
      proved require if tally.adds_up(before) { tally.adds_up(after) }
      proved require state_rules.opens_with_right_keys(before, after)
    }
  }
}

pub fn has_diverged(verdict: Verdict?) -> Bool {
  verdict is some(it) and it.finding.is_divergence()
}
