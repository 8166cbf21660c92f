// Room for the replays' requests. If one were held back while another that it overlapped went
// ahead, a long poll could miss its write, and the upstream would get the blame. So for as long as
// a replay runs, room is kept for its *width*, which is the most that it can have under way at
// once.
//
// A replay starts only if its width fits beside the others'. But a server may restart with less
// room. The oldest replays then go first, and the rest wait until there's room for them.
import error
import server/http
import server/rules
import ./causal_key
import ./check_queue
import ./progress { max_open }
import ./state { Replay, State, database, wait_until }

// Each request under way may also hold a reply in memory.
const max_size = 1_024

// Returns how many requests all replays together may have under way. The server's own connections
// may take three quarters of the limit on open files, and this fits in what's left.
pub fn size() -> Int {
  capacity = http.capacity() else panic("replays run only while the server does")
  (capacity.max_connections / 4).clamp(max_open, max_size)
}

// Keeps room for a new replay. If there's too little, this fails the change that starts it.
pub fn reserve(edit state: State, id: Str, replay: Replay, room_size: Int) {
  state.widths.insert(id, width_of_replay(state, replay))
  if state.widths.all().values().sum() > room_size {
    fail error.new(503, "there's no room for another replay", code: "no_room")
  }
}

// Call this when a replay ends or is deleted.
pub fn release(edit state: State, id: Str) {
  state.widths.remove(id)
  state.waiting.remove(id)
}

// Makes the replays that don't fit wait, and lets those that now fit go on. One that's waiting has
// no jobs, since they would crowd out those of the others. It gets them all back in one change, so
// they go together.
pub fn share() {
  room_size = size()
  if misplaced(database.state(), room_size).is_empty() { return }
  database.change(rules.no_caller(), (state, tx) => {
    tx.allow_when_full()
    for id in misplaced(state, room_size) {
      if state.waiting.has(id) {
        state.waiting.remove(id)
        check_queue.add_newly_due_jobs(edit tx, id, state.progress_of(id), were_due: [])
      } else {
        state.waiting.insert(id, ())
        check_queue.remove_jobs(edit tx, id)
      }
    }
  })
}

// Replays begin waiting only as the server starts, so this ends when none is left.
pub fn resume_waiting_replays() {
  room_size = size()
  loop {
    share()
    if database.state().waiting.size() == 0 { return }
    has_news =
      wait_until(state => state.waiting.size() == 0 or not misplaced(state, room_size).is_empty())
    if not has_news { return }
  }
}

// Returns the replays that have to begin waiting, or can stop.
fn misplaced(state: State, room_size: Int) -> List<Text> {
  var used = 0, ids = List<Text>()
  for row in state.widths.all() {
    used += row.value()
    if state.waiting.has(row.key()) != (used > room_size) { ids.push(row.key()) }
  }

  ids
}

// Upgrades the data of an earlier release, which kept no room for a running replay.
pub fn add_missing_widths() {
  state = database.state()
  for row in state.replays.all() {
    id = row.key()
    if state.widths.has(id) or state.progress_of(id).open.is_empty() { continue }
    width = width_of_replay(state, row.value())
    database.change(rules.no_caller(), (saved, tx) => {
      tx.allow_when_full()
      saved.widths.insert(id, width)
    })
  }
}

fn width_of_replay(state: State, replay: Replay) -> Size {
  places = replay.plan.key_places()
  width_of(replay.exchange_count, index => {
    recorded = state.exchange(replay, index)
    (causal_key.of(recorded.request, places), recorded.started_at, recorded.ended_at)
  })
}

// `turn_at` gives an exchange's key, and when it started and ended in the recording.
fn width_of(exchange_count: Size, turn_at: fn(Size) -> (Text, Moment, Moment)) -> Size {
  // Exchanges that are due together have different keys, and overlapped the last to be opened.
  var busy_until = Map<Text, Moment>(), width: Size = 0
  for index in 0..exchange_count {
    (key, started_at, ended_at) = turn_at(index)
    busy_until.retain((_, end) => end > started_at)
    busy_until[key] = max(ended_at, busy_until.get(key) else ended_at)
    width = max(width, busy_until.size)
    if width == max_open { break }
  }

  width
}
