// The stored data, and the rules that every change to it follows. The operators are one team, and
// share all of it.
import server/attachments
import server/saved_state { Tx }
import server/store
import ./exchange { Exchange }

// `file` is the upload exactly as it came. Its exchanges are also kept as rows, so that a replay
// can go on from any of them without reading the file again.
pub data Recording { file: attachments.File, uploaded_by: Text, uploaded_at: Moment }

pub data Session { exchange_count: Size }

pub type State {
  pub recordings: store.Table<Text, Recording> = store.Table(),      // by name
  pub sessions: store.Table<(Text, Text), Session> = store.Table(),  // by recording and name
  // By recording, session and index. An exchange's index is its place in recording order, from 0.
  pub exchanges: store.Table<(Text, Text, Int), Exchange> = store.Table(),
}

pub State is store.Tables

pub const database = saved_state.Database<State>.new()

pub State is saved_state.Stored {
  keeps_files = true

  fn rules(before: State, after: State, edit tx: Tx) {
    // A new table won't compile until it's listed here.
    State { recordings, sessions, exchanges } = after

    is_fixed = recordings.all_changes(
      before.recordings,
      (_, was, now) => was is none or now is none,
    )
      and sessions.all_changes(
        before.sessions,
        ((name, _), _, _) => comes_or_goes(before, after, name),
      )
      and exchanges.all_changes(
        before.exchanges,
        ((name, _, _), _, _) => comes_or_goes(before, after, name),
      )
    tx.guard_rule("a recording never changes once it's uploaded", is_fixed)
  }
}

fn comes_or_goes(before: State, after: State, recording: Str) -> Bool {
  before.recordings.has(recording) != after.recordings.has(recording)
}
