// Replays sessions with several keys through crashes, and holds every report against a plain model.
import json
import server/scenarios {
  Checkpoint, FakeResponse, PeerRequest, Peers, checkpoint, kill, power_loss, send_sigterm, wait,
}
import ./samples { line }
import ./scenes { operator, report_when_done, start_replay, upload, with_server }

// Answers GET /orders/KEY/INDEX with that index, after `?ms`. So a reply matches only its own
// exchange, however many times that's sent.
shared type Orders {}

Orders is Peers {
  fn respond(edit self, request: PeerRequest) -> FakeResponse {
    ["GET", "orders", _, index] = request.route else return FakeResponse { status: 404 }
    FakeResponse { body: "[{index}]", delay_ms: request.query.get("ms")?.to_int() else 0 }
  }
}

with scenarios, Peers = Orders {}

type Key = a | b | c
type Seconds = Int where 0 <= it <= 4

// An exchange, and how the live upstream will answer it. The one at index i starts at i ms, and
// overlaps all the later ones unless it `ends_at_once`.
data Planned { key: Key, takes: Seconds, diverges: Bool = false, ends_at_once: Bool = false }

// What an operator has seen of a replay so far.
data Watch {
  replay: Text,
  session: List<Planned>,
  started: Checkpoint,
  last_look: Checkpoint,
  verdicts: Map<Int, Text> = Map(),
  final_divergence: Text? = none,
}

fn begin(session: [Planned]) -> Watch {
  var file = ""
  for index, planned in session {
    path = "/orders/{planned.key.name}/{index}?ms={planned.takes * 1_000}"
    end = if planned.ends_at_once { index } else { 99 }
    file.add(line(path, index, end, if planned.diverges { "[-1]" } else { "[{index}]" }))
  }

  upload(file)
  started = checkpoint()
  Watch { replay: start_replay(), session, started, last_look: started }
}

// The indexes of the exchanges that have reached the upstream, in order.
fn sent(since: Checkpoint) -> List<Int> {
  since.outgoing_calls("GET").map(call => {
    call.text.cut('?').0.cut_last('/').1?.to_int() else panic("an unknown request")
  })
}

fn Watch.diverged(self) -> List<Int> {
  @verdicts.keys().filter(index => @verdicts[index] == "diverged").sorted()
}

// Reads the report and the verdicts, and checks them against the session and all that was seen
// before. While the server is down or failing, there's nothing to see.
fn Watch.look(edit self) {
  report = operator().get(@replay)
  listed = operator().get("{@replay}/verdicts")
  if report.end is not :status(200) or listed.end is not :status(200) { return }

  // An exchange that had a verdict hasn't been sent again, and each key's are sent in order.
  expect sent(@last_look).all(index => not @verdicts.has(index))
  for key in Key.all {
    expect sent(@started).filter(index => @session[index].key == key).is_sorted()
  }

  var verdicts = Map<Int, Text>()
  for item in 0..listed.int_at("items.size") {
    index = listed.int_at("items.{item}.index")
    key = @session[index].key
    expect listed.text_at("items.{item}.key") == key.name
    expect listed.int_at("items.{item}.position") == @session[..index].count(it => it.key == key)
    verdicts[index] = listed.text_at("items.{item}.verdict")
  }

  expect @verdicts.all((index, verdict) => verdicts.get(index) == verdict)
  (@verdicts, @last_look) = (verdicts, checkpoint())

  // If a verdict came between the two reads, they show different moments.
  if report.int_at("checked_count") == @verdicts.size { @check_report(report) }
}

fn Watch.check_report(edit self, report: scenarios.Reply) {
  diverged = @diverged()
  expect report.int_at("divergence_count") == diverged.size
  expect report.text_at("status")
    == if @verdicts.size < @session.size {
      "running"
    } else if diverged.is_empty() {
      "matched"
    } else {
      "diverged"
    }

  some(first) = diverged.first() else {
    expect not report.contains("first_divergence")
    return
  }

  is_final = @verdicts.count((index, _) => index < first) == first
  expect report.int_at("first_divergence.index") == first
  expect report.json_at("first_divergence.is_final") == json.encode(is_final)

  // Once it's final, no part of it changes.
  if @final_divergence is some(shown) { expect report.json_at("first_divergence") == shown }
  if is_final { @final_divergence = report.json_at("first_divergence") }
}

fn Watch.finish(edit self) {
  report = report_when_done(@replay)
  @look()
  @check_report(report)
  expect @verdicts.size == @session.size
}

type Step = pass(Seconds) | kill | lose_power | shut_down
type Steps = List<Step> where it.size <= 6
type Session = List<Planned> where 1 <= it.size <= 7

test "any session gets the same verdicts, whenever the server restarts" (
  session: Session,
  steps: Steps,
) {
  set_time_limit(120s)
  with_server(() => {
    var watch = begin(session)
    for step in steps {
      match step {
        :pass(seconds) => wait(1s * seconds + 300ms)
        :kill => kill()
        :lose_power => power_loss()
        :shut_down => send_sigterm()
      }

      if step is not :pass(_) { scenarios.start([]) }
      watch.look()
    }

    watch.finish()
    for index, planned in session { expect watch.diverged().has(index) == planned.diverges }
  })
}

// All three keys are under way at first. Exchange 2 diverges after a second, and 0 after four.
const overtaken: List<Planned> = [
  Planned { key: :a, takes: 4, diverges: true },
  Planned { key: :b, takes: 2 },
  Planned { key: :c, takes: 1, diverges: true },
  Planned { key: :b, takes: 1 },
  Planned { key: :c, takes: 2 },
  Planned { key: :a, takes: 0 },
]

test "after a restart, the first divergence gives way to an earlier one that was under way" {
  with_server(() => {
    var watch = begin(overtaken)
    wait(1500ms)
    watch.look()
    expect watch.verdicts.keys() == [2] and watch.final_divergence is none

    if each(true, false) { kill() } else { power_loss() }
    wait(10s)
    since = checkpoint()
    scenarios.start([])
    wait(500ms)
    expect sent(since).sorted() == [0, 1, 4]

    watch.finish()
    expect watch.diverged() == [0, 2] and sent(since).sorted() == [0, 1, 3, 4, 5]
  })
}

// Replays `overtaken` with faults from just after its later divergence, and then loses power.
fn replay_overtaken(with_faults: fn(fn())) -> Watch {
  var watch = begin(overtaken)
  wait(1500ms)
  watch.look()
  expect watch.diverged() == [2]

  with_faults(
    () => for _ in 0..3 {
      wait(1s)
      watch.look()
    }
  )

  watch.look()
  power_loss()
  scenarios.start([])
  watch.finish()
  watch
}

test "crashes and a failing disk change no verdict, with three keys under way" {
  set_time_limit(120s)
  with_server(() => {
    watch = replay_overtaken(
      scene => simulate(
        only: [:crash, :power_loss, :disk_full, :cancel, :task_panic, :clock_jump],
        scene,
      )
    )
    expect watch.diverged() == [0, 2]
  })
}

// A lost reply or a 500 from the upstream is a divergence, so here any exchange may get one.
test "whatever fails, with three keys under way, no divergence is missed" {
  set_time_limit(120s)
  with_server(() => {
    watch = replay_overtaken(scene => simulate(scene))
    expect watch.diverged().has(0) and watch.diverged().has(2)
  })
}
