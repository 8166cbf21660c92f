// Room for the replays' requests. If one were held back while another that it overlapped went
// ahead, a long poll could miss its write, and the upstream would get the blame. So for as long as
// a replay runs, room is kept for its *width*, which is the most that it can have under way at
// once.
import server/http
import ./causal_key
import ./progress { max_open }
import ./state { Replay, State }

// Each request under way may also hold a reply in memory.
const max_size = 1_024

// Returns how many requests all replays together may have under way. The server's own connections
// may take three quarters of the limit on open files, and this fits in what's left.
pub fn size() -> Int {
  capacity = http.capacity() else panic("replays run only while the server does")
  (capacity.max_connections / 4).clamp(max_open, max_size)
}

pub fn in_use(state: State) -> Int { state.widths.all().values().sum() }

// A replay starts only if it fits. But a server may restart with less room, and the oldest then go
// first while the rest wait. Returns those that have to begin waiting, or can stop.
pub fn misplaced(state: State, room_size: Int) -> List<Text> {
  var used = 0, ids = List<Text>()
  for row in state.widths.all() {
    used += row.value()
    if state.waiting.has(row.key()) != (used > room_size) { ids.push(row.key()) }
  }

  ids
}

pub fn width_of_replay(state: State, replay: Replay) -> Size {
  places = replay.plan.key_places()
  width_of(replay.exchange_count, index => {
    recorded = state.exchange(replay, index)
    (causal_key.of(recorded.request, places), recorded.started_at, recorded.ended_at)
  })
}

// `turn_at` gives an exchange's key, and when it started and ended in the recording.
pub fn width_of(exchange_count: Size, turn_at: fn(Size) -> (Text, Moment, Moment)) -> Size {
  // Exchanges that are due together have different keys, and overlapped the last to be opened.
  var busy_until = Map<Text, Moment>(), width: Size = 0
  for index in 0..exchange_count {
    (key, started_at, ended_at) = turn_at(index)
    busy_until.retain((_, end) => end > started_at)
    busy_until[key] = max(ended_at, busy_until.get(key) else ended_at)
    width = max(width, busy_until.size)
    if width == max_open { break }
  }

  width
}
