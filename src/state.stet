// The stored data, and the rules that every change to it follows. The operators are one team, and
// share all of it.
import server/attachments
import server/saved_state { Tx }
import server/store
import ./exchange { Exchange }
import ./plan { Plan }
import ./progress { Progress }
import ./verdict { Verdict }

pub data Recorder { upstream: Text, is_on: Bool }

// `file` is the upload exactly as it came. Its exchanges are also kept as rows, so that a replay
// can go on from any of them without reading the file again.
pub data Recording { file: attachments.File, uploaded_by: Text, uploaded_at: Moment }

pub data Session { exchange_count: Size }

pub data Replay { plan: Plan, exchange_count: Size, started_by: Text, started_at: Moment }

pub data ReplayIndexes { recording: store.Index<Text> }

pub ReplayIndexes is store.Indexes<Text, Replay> {
  fn add_keys(edit self, _id: Text, replay: Replay) { @recording.add(replay.plan.recording) }
}

pub data VerdictIndexes { key: store.Index<(Text, Text)> }  // by replay and causal key

pub VerdictIndexes is store.Indexes<(Text, Int), Verdict> {
  fn add_keys(edit self, id: (Text, Int), verdict: Verdict) { @key.add((id.0, verdict.key)) }
}

// An exchange's index is its place in its session's recording order, from 0.
pub type State {
  // By name.
  pub recorders: store.Table<Text, Recorder> = store.Table(),
  // By recorder, session and an id that rises with each line.
  pub recorded_lines: store.Table<(Text, Text, Text), Text> = store.Table(),
  // By name.
  pub recordings: store.Table<Text, Recording> = store.Table(),
  // By recording and name.
  pub sessions: store.Table<(Text, Text), Session> = store.Table(),
  // By recording, session and index.
  pub exchanges: store.Table<(Text, Text, Int), Exchange> = store.Table(),
  // By id.
  pub replays: store.Table<Text, Replay, store.InMemory, ReplayIndexes> = store.Table(),
  // By replay. It's apart from the replay's row because every verdict rewrites it.
  pub progress: store.Table<Text, Progress> = store.Table(),
  // By replay and index.
  pub verdicts: store.Table<(Text, Int), Verdict, store.InMemory, VerdictIndexes> = store.Table(),
}

pub State is store.Tables

pub const database = saved_state.Database<State>.new()

pub fn State.exchange(self, replay: Replay, index: Int) -> Exchange {
  @exchanges.get((replay.plan.recording, replay.plan.session, index))
    else panic("a recording is kept while it has replays")
}

pub fn State.progress_of(self, replay_id: Str) -> Progress {
  @progress.get(replay_id) else panic("every replay has its progress")
}

pub State is saved_state.Stored {
  keeps_files = true
  keeps_jobs = true

  fn rules(before: State, after: State, edit tx: Tx) {
    // A new table won't compile until it's listed here.
    State {
      recorders: _,
      recorded_lines: _,
      recordings,
      sessions,
      exchanges,
      replays: _,
      progress: _,
      verdicts: _,
    } = after

    is_fixed = recordings.all_changes(
      before.recordings,
      (_, was, now) => was is none or now is none,
    )
      and sessions.all_changes(
        before.sessions,
        ((name, _), _, _) => comes_or_goes(before, after, name),
      )
      and exchanges.all_changes(
        before.exchanges,
        ((name, _, _), _, _) => comes_or_goes(before, after, name),
      )

    tx.guard_rule("a recording never changes once it's uploaded", is_fixed)

    is_unused = recordings.all_changes(before.recordings, (name, _, now) => {
      now is not none or after.replays.count_by(it => it.recording, name) == 0
    })

    tx.guard_rule(
      "a recording is kept while it has replays",
      is_unused,
      message: "Delete its replays first.",
    )
  }
}

fn comes_or_goes(before: State, after: State, recording: Str) -> Bool {
  before.recordings.has(recording) != after.recordings.has(recording)
}
