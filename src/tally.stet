// How each replay's progress follows from its verdicts. `State.rules` proves that every change
// keeps this true, so a claim about a report can speak of the verdicts themselves.
import server/store
import ./progress { Progress }
import ./state { Replay, ReplayIndexes, State, VerdictIndexes, has_diverged }
import ./verdict { Verdict }

type Replays = store.Table<Text, Replay, store.InMemory, ReplayIndexes>
type Progresses = store.Table<Text, Progress>
type Verdicts = store.Table<(Text, Int), Verdict, store.InMemory, VerdictIndexes>

// Its parts are given only the tables that they read, so a change to any other needs no proof.
pub spec fn adds_up(state: State) -> Bool {
  goes_to_the_end(state.replays, state.progress)
    and closed_have_verdicts(state.progress, state.verdicts)
    and first_is_earliest(state.progress, state.verdicts)
    and verdicts_are_counted(state.progress, state.verdicts)
    and divergences_are_counted(state.progress, state.verdicts)
}

pub proof fn new_state_adds_up() { claim adds_up(State {}) }

// Until a replay has opened all of its exchanges, it always has one open.
spec fn goes_to_the_end(replays: Replays, progresses: Progresses) -> Bool {
  every id: Text {
    if replays.row(id) is some(replay) {
      progresses.row(id) is some(progress)
        and progress.opened_count <= replay.exchange_count
        and (progress.open.size > 0 or progress.opened_count == replay.exchange_count)
    }
  }
}

// The exchanges that have verdicts are just those that have been opened and closed.
spec fn closed_have_verdicts(progresses: Progresses, verdicts: Verdicts) -> Bool {
  every id: Text {
    every index: Int {
      (verdicts.row((id, index)) is not none)
        == (progresses.row(id) is some(progress) and progress.has_verdict(index))
    }
  }
}

spec fn first_is_earliest(progresses: Progresses, verdicts: Verdicts) -> Bool {
  every id: Text {
    if progresses.row(id) is some(progress) {
      (if progress.first_divergence is some(first) { has_diverged(verdicts.row((id, first))) })
        and every index: Int {
          if has_diverged(verdicts.row((id, index))) {
            progress.first_divergence is some(first) and first <= index
          }
        }
    }
  }
}

spec fn verdicts_are_counted(progresses: Progresses, verdicts: Verdicts) -> Bool {
  every id: Text {
    verdicts.count_in(:under(id))
      == if progresses.row(id) is some(progress) {
        progress.opened_count - progress.open.size
      } else {
        0
      }
  }
}

spec fn divergences_are_counted(progresses: Progresses, verdicts: Verdicts) -> Bool {
  every id: Text {
    if progresses.row(id) is some(progress) {
      progress.divergence_count == divergences_before(verdicts, id, progress.opened_count)
    }
  }
}

// How many of a replay's first `end` exchanges have a verdict of diverged.
pub spec fn divergences_before(verdicts: Verdicts, id: Text, end: Size) -> Int {
  claim result >= 0
  claim (result == 0) == every index in 0..end { not has_diverged(verdicts.row((id, index))) }

  if end == 0 { return 0 }
  divergences_before(verdicts, id, end - 1) + Int(has_diverged(verdicts.row((id, end - 1))))
}

pub proof fn same_verdicts_same_count(was: Verdicts, now: Verdicts, id: Text, end: Size) {
  about divergences_before(was, id, end), divergences_before(now, id, end)
  claim if every index in 0..end {
    has_diverged(was.row((id, index))) == has_diverged(now.row((id, index)))
  } {
    divergences_before(now, id, end) == divergences_before(was, id, end)
  }
}

pub proof fn one_more_verdict(was: Verdicts, now: Verdicts, id: Text, at: Size, end: Size) {
  require now.differs_only_at(was, (id, at)), was.row((id, at)) is none
  claim divergences_before(now, id, end)
    == divergences_before(was, id, end) + Int(at < end and has_diverged(now.row((id, at))))
}

pub proof fn unchecked_add_nothing(verdicts: Verdicts, id: Text, start: Size, end: Size) {
  claim if start <= end and every index in start..end { verdicts.row((id, index)) is none } {
    divergences_before(verdicts, id, end) == divergences_before(verdicts, id, start)
  }
}
