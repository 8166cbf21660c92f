// Where a replay has got to, and which of its exchanges may be sent now.
//
// Exchanges are opened in recording order, and stay open until they have a verdict. One is opened
// only while it overlapped all the open ones in the recording, so requests run together in a replay
// only if they did then. Of the open exchanges with one key, only the earliest is due to be sent.
// Nor is one due while another that makes one of its ids is open.
import server/store

pub const max_open = 64

// An open exchange. `ended_at` is when its reply came in the recording. `makers` has those of its
// ids' makers that were open when it was opened. The others have had their verdicts.
pub data Turn { index: Size, key: Text, ended_at: Moment, makers: List<Size> = [] }

// Whether this has to wait for the verdict of an earlier exchange.
fn Turn.follows(self, earlier: Turn) -> Bool { earlier.key == @key or @makers.has(earlier.index) }

pub type Progress {
  pub readonly opened_count: Size = 0,
  pub readonly open: List<Turn> = [],
  pub readonly divergence_count: Size = 0,
  pub readonly first_divergence: Size? = none,
}
  claim every turn in @open { turn.index < @opened_count }
  // allow(slow-guard): at most `max_open` are open.
  claim every i in 0..@open.size {
    every j in 0..i { @open[j].index < @open[i].index }
  }

pub Progress is store.Row
pub Progress is Equal

pub fn Progress.new() -> Progress { Progress {} }

pub fn Progress.has_verdict(self, index: Int) -> Bool {
  0 <= index < @opened_count and not @open.any(turn => turn.index == index)
}

// Whether there's a divergence, and no exchange before it is left to diverge too.
pub fn Progress.has_final_divergence(self) -> Bool {
  first = @first_divergence else return false
  first < @opened_count and @open.all(turn => turn.index > first)
}

// Whether the next exchange may be opened, given when it started in the recording.
pub fn Progress.can_open(self, started_at: Moment) -> Bool {
  // A request waits for every reply that had come before it was sent in the recording.
  claim if result {
    every turn in @open { turn.ended_at > started_at }
  }

  // A replay that's waiting for nothing always goes on.
  claim if @open.is_empty() { result }

  @open.size < max_open and @open.all(turn => started_at < turn.ended_at)
}

pub fn Progress.open_next(edit self, key: Str, ended_at: Moment, makers: [Size] = []) {
  claim every index: Int { @has_verdict(index) == (old self).has_verdict(index) }
  claim @open.last() is some(turn)
    and @open == old @open + [turn]
    and turn == Turn { index: old @opened_count, key, ended_at, makers: turn.makers }
    and every earlier in old @open { turn.makers.has(earlier.index) == makers.has(earlier.index) }
  claim @opened_count == old @opened_count + 1
  claim @first_divergence == old @first_divergence and @divergence_count == old @divergence_count

  open_makers = @open.map(turn => turn.index).filter(index => makers.has(index))
  @open.push(Turn { index: @opened_count, key, ended_at, makers: open_makers })
  @opened_count += 1
}

// Returns the exchange's turn if it may be sent now.
pub fn Progress.due_turn(self, index: Int) -> Turn? {
  // An exchange that has a verdict isn't sent again.
  claim if @has_verdict(index) { result is none }

  // Nor is one sent while an earlier one with its key, or a maker of its ids, lacks a verdict.
  claim if result is some(due) {
    due.index == index and @open.has(due) and every turn in @open {
      if turn.key == due.key or due.makers.has(turn.index) { turn.index >= index }
    }
  }

  // Nothing else holds an open exchange back.
  claim every turn in @open {
    if turn.index == index and @open.all(other => {
      (other.key != turn.key and not turn.makers.has(other.index)) or other.index >= index
    }) {
      result is not none
    }
  }

  at = try @open.find_where(turn => turn.index == index)
  if @open[..at].any(earlier => @open[at].follows(earlier)) { none } else { @open[at] }
}

pub fn Progress.due_indexes(self) -> List<Size> {
  claim every index: Size { result.has(index) == (@due_turn(index) is not none) }

  // The earliest open exchange never waits, so a replay that has any open has one due.
  claim if @open.first() is some(turn) { result.has(turn.index) }

  @open.map(turn => turn.index).filter(index => @due_turn(index) is not none)
}

pub fn Progress.close(edit self, index: Size, has_diverged: Bool) {
  require @due_turn(index) is not none

  // This exchange gets its verdict, and no other gains or loses one.
  claim every other: Int {
    @has_verdict(other) == (other == index or (old self).has_verdict(other))
  }

  claim @opened_count == old @opened_count and @open.size == old @open.size - 1
  claim @divergence_count == old @divergence_count + Int(has_diverged)

  // Any other that was due may be under way, and stays due.
  claim every other: Size {
    if other != index and (old self).due_turn(other) is not none { @due_turn(other) is not none }
  }

  // The first divergence is the earliest in recording order, and not the first to come back.
  claim @first_divergence
    == if not has_diverged {
      old @first_divergence
    } else if old @first_divergence is some(earlier) and earlier < index {
      some(earlier)
    } else {
      some(index)
    }

  @open.retain(turn => turn.index != index)
  if has_diverged {
    @divergence_count += 1
    @first_divergence = min(index, @first_divergence else index)
  }
}
