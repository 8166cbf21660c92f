// These tests break each rule on purpose. The routes never do, so nothing else would notice if a
// rule were weakened or removed.
import server/attachments
import ./exchange { Exchange, Reply, Request }
import ./ids { Id }
import ./makers { Makers }
import ./pairs { Made }
import ./plan { Plan }
import ./state { Recorder, Recording, Session }
import ./verdict { Finding, Verdict }

const now = Moment.epoch()
const diverged: Finding = :no_reply("lost")

fn recording(contents: Str) -> Recording {
  Recording { file: attachments.fake_file(contents), uploaded_by: "ann", uploaded_at: now }
}

fn exchange_at(path: Str) -> Exchange {
  Exchange {
    started_at: now,
    ended_at: now,
    request: Request { method: "GET", path },
    reply: Reply { status: 200 },
  }
}

fn replay_of(session: Str) -> Replay {
  plan = Plan { recording: "monday", session, upstream: "http://live" }
  Replay { plan, exchange_count: 4, started_by: "ann", started_at: now }
}

// A replay whose four exchanges have the keys a, a, b and c. Only b's has a verdict, and it
// diverged.
fn running() -> State {
  var state = State {}, progress = Progress()
  state.recordings.insert("monday", recording("one"))
  state.sessions.insert(("monday", "s1"), Session { exchange_count: 4 })
  state.exchanges.insert(("monday", "s1", 0), exchange_at("/a"))
  state.replays.insert("r", replay_of("s1"))
  for key in ["a", "a", "b", "c"] { progress.open_next(key, now) }
  state.progress.insert("r", progress)
  settle(edit state, 2, "b", diverged)
  state
}

fn put_verdict(edit state: State, index: Int, key: Str, finding: Finding) {
  state.verdicts.put(("r", index), Verdict { key, position: 0, finding })
}

fn close(edit state: State, index: Size, has_diverged: Bool) {
  expect state.progress.update("r", progress => progress.close(index, has_diverged))
}

fn settle(edit state: State, index: Size, key: Str, finding: Finding) {
  put_verdict(edit state, index, key, finding)
  close(edit state, index, finding.is_divergence())
}

// Returns the rule that a change breaks, if it leaves a job for each due exchange but those listed,
// and that much room while the replay is running.
fn broken_rule(
  before: State,
  make_edit: fn(edit State),
  jobless: [Size] = [],
  width: Size = 4,
) -> Text? {
  var after = copy before, tx = saved_state.fake_tx("ann", now)
  make_edit(edit after)
  if after.progress.get("r") is some(progress) {
    check_queue.add_newly_due_jobs(edit tx, "r", progress, jobless)
    if not progress.open.is_empty() { after.widths.put("r", width) }
  }

  saved_state.run_rules(before, after, edit tx)
  (tx.broken_rule?.text()).map(line => copy Str(line))
}

fn is_allowed(make_edit: fn(edit State)) -> Bool { broken_rule(running(), make_edit) is none }

// Recorders

test "a change removes only so many recorded lines" {
  count = max_lines_removed + each(0, 1)
  var before = running()
  for index in 0..count { before.recorded_lines.insert(("shop", "s", "{index}"), "") }
  broken = broken_rule(before, state => _ = state.recorded_lines.remove_range(:all))
  expect (broken is none) == (count == max_lines_removed)
}

// shop has one line. If it's from an earlier release, that's stored under its name.
fn recording_on(has_own_tape: Bool) -> State {
  var state = State {}
  state.recorders.insert("shop", Recorder { upstream: "", is_on: true, id: "1", has_own_tape })
  state.recorded_lines.insert((if has_own_tape { "1" } else { "shop" }, "s", "2"), "")
  state
}

test "a deleted recorder's tape is discarded until it's empty, and no new recorder gets it" {
  has_own_tape = each(true, false)
  tape: Text = if has_own_tape { "1" } else { "shop" }
  var before = recording_on(has_own_tape)
  expect broken_rule(before, state => state.recorders.remove("shop")) is not none
  expect broken_rule(before, state => {
    state.recorders.remove("shop")
    state.discarded_tapes.insert(tape, now)
  }) is none

  before.recorders.remove("shop")
  before.discarded_tapes.insert(tape, now)
  expect broken_rule(before, state => state.discarded_tapes.remove(tape)) is not none

  same = Recorder { upstream: "", is_on: true, id: "1", has_own_tape }
  expect broken_rule(before, state => state.recorders.insert("shop", same)) is not none
  new = Recorder { ..same, id: "3", has_own_tape: true }
  expect broken_rule(before, state => state.recorders.insert("shop", new)) is none
}

// Recordings and replays

test "a recording never changes, and is kept while it has replays" {
  expect is_allowed(state => state.recordings.insert("tuesday", recording("two")))
  expect not is_allowed(state => state.recordings.put("monday", recording("two")))
  expect not is_allowed(state => state.sessions.remove(("monday", "s1")))
  expect not is_allowed(state => state.exchanges.put(("monday", "s1", 0), exchange_at("/b")))
  expect not is_allowed(state => state.recordings.remove("monday"))
}

test "a session counts all of its exchanges, and a replay is of all of them" {
  exchange_count: Size = each(0, 1, 2)
  is_uploaded = is_allowed(state => {
    state.recordings.insert("tuesday", recording("two"))
    state.sessions.insert(("tuesday", "s1"), Session { exchange_count })
    state.exchanges.insert(("tuesday", "s1", 0), exchange_at("/a"))
  })

  expect is_uploaded == (exchange_count == 1)

  replay = Replay { ..replay_of("s1"), exchange_count: 3 + exchange_count }
  expect is_allowed(state => state.replays.insert("r2", replay)) == (replay.exchange_count == 4)
}

test "a replay's plan and its verdicts never change" {
  expect not is_allowed(state => state.replays.put("r", replay_of("s2")))
  expect not is_allowed(state => put_verdict(edit state, 2, "b", :matched))
  expect not is_allowed(state => state.verdicts.remove(("r", 2)))
}

// Ids

test "a replay's makers come and go with it, and never change" {
  none_made = Frozen.of(Makers {})
  var before = running()
  expect not is_allowed(state => state.makers.insert("r", none_made))

  before.makers.insert("r", Frozen.of(Makers { by_id: Map.of_pairs([("A", 0)]) }))
  expect broken_rule(before, state => state.makers.put("r", none_made))
    == "an id's maker never changes"
  expect broken_rule(before, state => state.makers.remove("r")) == "an id's maker never changes"
}

fn pair(edit state: State, index: Int, recorded: Str, live: Str) {
  state.made.put(("r", index), Frozen.of(Made {
    pairs: Map.of_pairs([(recorded, Id { name: live })]),
  }))
}

test "an id is paired only with its maker's verdict, and then stays paired" {
  var before = running()
  before.makers.insert("r", Frozen.of(Makers { by_id: Map.of_pairs([("A", 0), ("B", 2)]) }))
  (name, gets_verdict) = (each("A", "B", "C"), each(true, false))
  broken = broken_rule(before, state => {
    pair(edit state, 0, name, "X")
    if gets_verdict { settle(edit state, 0, "a", :matched) }
  })

  expect (broken is none) == (name == "A" and gets_verdict)
  expect broken_rule(before, state => pair(edit state, 2, "B", "X")) is not none

  pair(edit before, 2, "B", "X")
  stays = "a pair stays as it is until its replay is deleted"
  expect broken_rule(before, state => pair(edit state, 2, "B", "Y")) == stays
  expect broken_rule(before, state => state.made.remove(("r", 2))) == stays
}

test "two makers in one replay can't share a live id, however long it is" {
  live = "x".repeat(each(1, 50_000))
  var state = running()
  pair(edit state, 2, "B", live)
  again = Frozen.of(Made { pairs: Map.of_pairs([("A", Id { name: live })]) })
  expect state.made.has_conflict(("r", 0), again) and not state.made.has_conflict(("r2", 0), again)
}

// Verdicts

test "a verdict is for the earliest unchecked exchange of its key" {
  expect is_allowed(state => settle(edit state, 0, "a", :matched))
  expect not is_allowed(state => settle(edit state, 0, "c", :matched))
  expect not is_allowed(state => {
    close(edit state, 0, false)
    settle(edit state, 1, "a", :matched)
  })
}

test "an exchange that has a verdict is closed, and stays closed" {
  expect not is_allowed(state => put_verdict(edit state, 0, "a", :matched))
  expect not is_allowed(state => state.progress.remove("r"))

  var reopened = Progress()
  for key in ["a", "b", "c", "d"] { reopened.open_next(key, now) }
  reopened.close(2, true)
  expect is_allowed(state => state.progress.put("r", reopened))

  var before = running()
  settle(edit before, 0, "a", :matched)
  expect broken_rule(before, state => state.progress.put("r", reopened))
    == "a replay never reopens an exchange"
}

// Jobs and room

test "an exchange that's due can't be left without a job" {
  expect broken_rule(running(), state => settle(edit state, 0, "a", :matched), jobless: [1])
    == "a replay whose progress changes has a job for each due exchange"
}

test "a replay has room for all that's due, until it ends" {
  rule = "a replay has room for all that's due, until it ends"
  width: Size = each(1, 2)
  broken = broken_rule(running(), state => settle(edit state, 0, "a", :matched), width: width)
  expect broken == if width == 1 { some(rule) } else { none }

  var before = running()
  for index in 0..2 { settle(edit before, Size(index), "a", :matched) }
  before.widths.put("r", width)
  expect broken_rule(before, state => settle(edit state, 3, "c", :matched)) == rule
}

test "a replay has no jobs while it waits for room, and then has them all" {
  has_jobs = each(true, false)
  jobless: List<Size> = if has_jobs { [] } else { [0, 3] }
  var before = running()
  expect (broken_rule(before, state => state.waiting.insert("r", ()), jobless) is none) != has_jobs

  before.waiting.insert("r", ())
  expect (broken_rule(before, state => state.waiting.remove("r"), jobless) is none) == has_jobs
}

// The first divergence

test "the first divergence is the earliest, and is a divergence" {
  expect is_allowed(state => settle(edit state, 3, "c", diverged))
  (has_diverged, is_noted) = (each(true, false), each(true, false))
  is_accepted = is_allowed(state => {
    put_verdict(edit state, 0, "a", if has_diverged { diverged } else { :matched })
    close(edit state, 0, is_noted)
  })

  expect is_accepted == (has_diverged == is_noted)
  expect not is_allowed(state => state.progress.put("r", Progress()))
}

test "a divergence is final once each earlier exchange has a verdict, and then it stays" {
  var before = running()
  for index in 0..2 {
    expect not before.progress_of("r").has_final_divergence()
    settle(edit before, Size(index), "a", :matched)
  }

  expect before.progress_of("r").has_final_divergence()

  // To get past the other rules, this takes a divergence that the progress had overlooked.
  put_verdict(edit before, 1, "a", diverged)
  var moved = Progress()
  for key in ["a", "a", "b", "c"] { moved.open_next(key, now) }
  for index in 0..3 { moved.close(Size(index), index > 0) }
  expect broken_rule(before, state => state.progress.put("r", moved))
    == "a final divergence never gives way"
}
