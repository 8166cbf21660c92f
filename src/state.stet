// The stored data, and the rules that every change to it follows. The operators are one team, and
// share all of it.
import server/attachments
import server/saved_state { Tx }
import server/store

// `file` is the upload exactly as it came.
pub data Recording { file: attachments.File, uploaded_by: Text, uploaded_at: Moment }

pub type State {
  pub recordings: store.Table<Text, Recording> = store.Table(),  // by name
}

pub State is store.Tables

pub const database = saved_state.Database<State>.new()

pub State is saved_state.Stored {
  keeps_files = true

  fn rules(before: State, after: State, edit tx: Tx) {
    // A new table won't compile until it's listed here.
    State { recordings } = after

    is_fixed =
      recordings.all_changes(before.recordings, (_, was, now) => was is none or now is none)
    tx.guard_rule("a recording is never replaced", is_fixed)
  }
}
