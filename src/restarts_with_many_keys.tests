// Replays sessions with several keys through crashes, and holds every report against a plain model.
import json
import server/scenarios {
  Checkpoint, FakeResponse, PeerRequest, Peers, checkpoint, kill, power_loss, wait,
}
import ./restart_steps { Step, look_after_each }
import ./samples { PlanBody, line, reads_only }
import ./scenes { operator, report_when_done, start_replay, upload, with_server }

// Answers /orders/KEY/INDEX with that index, after `?ms`. So a reply matches only its own
// exchange, however many times that's sent.
shared type Orders {}

Orders is Peers {
  fn respond(edit self, request: PeerRequest) -> FakeResponse {
    ["GET" | "POST", "orders", _, index] = request.route else return FakeResponse { status: 404 }
    FakeResponse { body: "[{index}]", delay_ms: request.query.get("ms")?.to_int() else 0 }
  }
}

with scenarios, Peers = Orders {}

type Key = a | b | c
type Seconds = Int where 0 <= it <= 4

// An exchange, and how the live upstream will answer it. The one at index i starts at i ms, and
// overlaps all the later ones unless it `ends_at_once`.
data Planned {
  key: Key,
  takes: Seconds,
  diverges: Bool = false,
  ends_at_once: Bool = false,
  is_write: Bool = false,
}

// What an operator has seen of a replay so far.
data Watch {
  replay: Text,
  session: List<Planned>,
  is_reads_only: Bool,
  started: Checkpoint,
  last_look: Checkpoint,
  verdicts: Map<Int, Text> = Map(),
  final_divergence: Text? = none,
}

fn begin(session: [Planned], is_reads_only: Bool = false) -> Watch {
  var file = ""
  for index, planned in session {
    path = "/orders/{planned.key.name}/{index}?ms={planned.takes * 1_000}"
    end = if planned.ends_at_once { index } else { 99 }
    reply: Text = if planned.diverges { "[-1]" } else { "[{index}]" }
    file.add(line(path, index, end, reply, method: if planned.is_write { "POST" } else { "GET" }))
  }

  upload(file)
  started = checkpoint()
  replay = start_replay(if is_reads_only { reads_only } else { PlanBody {} })
  Watch { replay, session, is_reads_only, started, last_look: started }
}

// The indexes of the exchanges that have reached the upstream, in order.
fn sent(since: Checkpoint) -> List<Int> {
  since.outgoing_calls("").map(call => {
    call.text.cut('?').0.cut_last('/').1?.to_int() else panic("an unknown request")
  })
}

fn Watch.skips(self, index: Int) -> Bool { @is_reads_only and @session[index].is_write }

fn Watch.diverged(self) -> List<Int> {
  @verdicts.keys().filter(index => @verdicts[index] == "diverged").sorted()
}

// Reads the report and the verdicts, and checks them against the session and all that was seen
// before. While the server is down or failing, there's nothing to see.
fn Watch.look(edit self) {
  report = operator().get(@replay)
  listed = operator().get("{@replay}/verdicts")
  if report.end is not :status(200) or listed.end is not :status(200) { return }

  // An exchange that had a verdict hasn't been sent again, and each key's are sent in order.
  expect sent(@last_look).all(index => not @verdicts.has(index))
  for key in Key.all {
    expect sent(@started).filter(index => @session[index].key == key).is_sorted()
  }

  expect not sent(@started).any(index => @skips(index))

  var verdicts = Map<Int, Text>()
  for item in 0..listed.int_at("items.size") {
    index = listed.int_at("items.{item}.index")
    key = @session[index].key
    expect listed.text_at("items.{item}.key") == key.name
    expect listed.int_at("items.{item}.position") == @session[..index].count(it => it.key == key)
    verdicts[index] = listed.text_at("items.{item}.verdict")
    expect (verdicts[index] == "skipped") == @skips(index)
  }

  expect @verdicts.all((index, verdict) => verdicts.get(index) == verdict)
  (@verdicts, @last_look) = (verdicts, checkpoint())

  // If a verdict came between the two reads, they show different moments.
  if report.int_at("checked_count") == @verdicts.size { @check_report(report) }
}

fn Watch.check_report(edit self, report: scenarios.Reply) {
  diverged = @diverged()
  expect report.int_at("divergence_count") == diverged.size
  if @is_reads_only {
    expect report.int_at("skipped_count") == @verdicts.count((index, _) => @skips(index))
  }

  expect report.text_at("status")
    == if @verdicts.size < @session.size {
      "running"
    } else if diverged.is_empty() {
      "matched"
    } else {
      "diverged"
    }

  some(first) = diverged.first() else {
    expect not report.contains("first_divergence")
    return
  }

  is_final = @verdicts.count((index, _) => index < first) == first
  expect report.int_at("first_divergence.index") == first
  expect report.json_at("first_divergence.is_final") == json.encode(is_final)

  // Once it's final, no part of it changes.
  if @final_divergence is some(shown) { expect report.json_at("first_divergence") == shown }
  if is_final { @final_divergence = report.json_at("first_divergence") }
}

fn Watch.finish(edit self) {
  report = report_when_done(@replay)
  @look()
  @check_report(report)
  expect @verdicts.size == @session.size
  for index in 0..@session.size {
    if @skips(index) { expect not @started.was_logged("index={index} path=") }
  }
}

type Steps = List<Step> where it.size <= 6
type Session = List<Planned> where 1 <= it.size <= 7

fn replay_through(steps: [Step], session: [Planned], is_reads_only: Bool) {
  var watch = begin(session, is_reads_only)
  look_after_each(steps, () => watch.look())
  watch.finish()
  for index, planned in session {
    expect watch.diverged().has(index) == (planned.diverges and not watch.skips(index))
  }
}

test "any session gets the same verdicts, whenever the server restarts" (
  session: Session,
  steps: Steps,
) {
  set_time_limit(120s)
  with_server(() => replay_through(steps, session, is_reads_only: false))
}

test "any session with a read has just its writes skipped, whenever the server restarts" (
  session: Session,
  a_read: u8,
  steps: Steps,
) {
  set_time_limit(120s)
  var with_a_read: List<Planned> = copy session
  with_a_read[Int(a_read) % session.size].is_write = false
  with_server(() => replay_through(steps, with_a_read, is_reads_only: true))
}

// All three keys are under way at first. Exchange 2 diverges after a second, and 0 after four.
const overtaken: List<Planned> = [
  Planned { key: :a, takes: 4, diverges: true },
  Planned { key: :b, takes: 2 },
  Planned { key: :c, takes: 1, diverges: true },
  Planned { key: :b, takes: 1 },
  Planned { key: :c, takes: 2 },
  Planned { key: :a, takes: 0 },
]

test "after a restart, the first divergence gives way to an earlier one that was under way" {
  with_server(() => {
    var watch = begin(overtaken)
    wait(1500ms)
    watch.look()
    expect watch.verdicts.keys() == [2] and watch.final_divergence is none

    if each(true, false) { kill() } else { power_loss() }
    wait(10s)
    since = checkpoint()
    scenarios.start([])
    wait(500ms)
    expect sent(since).sorted() == [0, 1, 4]

    watch.finish()
    expect watch.diverged() == [0, 2] and sent(since).sorted() == [0, 1, 3, 4, 5]
  })
}

// Replays `overtaken` with faults from just after its later divergence, and then loses power.
fn replay_overtaken(with_faults: fn(fn())) -> Watch {
  var watch = begin(overtaken)
  wait(1500ms)
  watch.look()
  expect watch.diverged() == [2]

  with_faults(
    () => for _ in 0..3 {
      wait(1s)
      watch.look()
    }
  )

  watch.look()
  power_loss()
  scenarios.start([])
  watch.finish()
  watch
}

test "crashes and a failing disk change no verdict, with three keys under way" {
  set_time_limit(120s)
  with_server(() => {
    watch = replay_overtaken(
      scene => simulate(
        only: [:crash, :power_loss, :disk_full, :cancel, :task_panic, :clock_jump],
        scene,
      )
    )
    expect watch.diverged() == [0, 2]
  })
}

// A lost reply or a 500 from the upstream is a divergence, so here any exchange may get one.
test "whatever fails, with three keys under way, no divergence is missed" {
  set_time_limit(120s)
  with_server(() => {
    watch = replay_overtaken(scene => simulate(scene))
    expect watch.diverged().has(0) and watch.diverged().has(2)
  })
}

test "whatever fails, no write is sent or diverges in a replay of the reads" {
  set_time_limit(120s)
  with_server(() => {
    session: [Planned] = [
      Planned { key: :a, takes: 1 },
      Planned { key: :b, takes: 1, diverges: true },
      Planned { key: :a, takes: 0, diverges: true, is_write: true },
      Planned { key: :b, takes: 0, is_write: true },
      Planned { key: :a, takes: 1 },
    ]
    var watch = begin(session, is_reads_only: true)
    simulate(
      () => for _ in 0..2 {
        wait(1100ms)
        watch.look()
      }
    )

    power_loss()
    scenarios.start([])
    watch.finish()
    expect watch.diverged().has(1)
  })
}
