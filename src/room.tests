import server/scenarios { FakeResponse, PeerRequest, Peers, wait }
import ./progress { Progress }
import ./samples { PlanBody, line }
import ./scenes { operator, post_plan, report_when_done, start_replay, upload, with_server }
import ./scripted { Scripted }
import ./timelines { Recorded, open_all, timed }

// Widths

fn width_of_session(session: [Recorded]) -> Size {
  width_of(session.size, index => {
    it = session[index]
    (it.key_text(), Moment.from_ms(it.start), Moment.from_ms(it.start + it.length))
  })
}

test "a session's width is the most keys that overlapped, and at most 64" {
  expect width_of_session([timed(0, 0, 1), timed(1, 1, 1), timed(2, 2, 0), timed(0, 2, 1)]) == 1
  expect width_of_session([timed(0, 0, 6), timed(0, 1, 5), timed(0, 2, 4)]) == 1
  expect width_of_session([timed(0, 0, 6), timed(0, 0, 1), timed(1, 2, 1), timed(2, 3, 1)]) == 2
  expect width_of(100, index => ("{index}", Moment.epoch(), Moment.from_ms(1))) == 64
}

test "in any order of replies, no more exchanges are due at once than the session's width" (
  unsorted: List<Recorded>,
  choices: List<u8>,
) {
  session = unsorted.sorted_by(it => it.start)
  var progress = Progress()
  for checked_count in 0..session.size {
    open_all(edit progress, session)
    due = progress.due_indexes()
    expect 1 <= due.size <= width_of_session(session)
    progress.close(due[Int(choices.get(checked_count) else 0) % due.size], false)
  }
}

test "a replay's own 65th request waits for one of the first 64 to be answered"
    with Peers = Scripted {} {
  with_server(() => {
    paths = List.filled_by(65, key => "/{key}")
    upload(paths.map(path => line(path, 0, 1)).join(""))
    for path in paths {
      Peers.by_call["GET {path}"] = FakeResponse {
        delay_ms: if path == "/5" { 10_000 } else { 30_000 },
      }
    }

    replay = start_replay(PlanBody { causal_key: ["/path/0"] })
    wait(9s)
    expect Peers.paths().sorted() == paths[..64].sorted()
    wait(2s)
    expect Peers.paths()[64..] == ["/64"]

    expect report_when_done(replay).text_at("status") == "matched"
    expect Peers.paths().sorted() == paths.sorted()
  })
}

// Replays beside one another, until the server has no room for more

// Takes 30 s over each request. Each replay has a path of its own there, which is its number.
shared type Slow { heard_at: Map<Text, List<Moment>> = Map() }

Slow is Peers {
  fn respond(edit self, request: PeerRequest) -> FakeResponse {
    @heard_at.get_or_insert(request.route[1], []).push(request.at)
    FakeResponse { delay_ms: 30_000 }
  }
}

with scenarios, Peers = Slow {}

// A replay whose `width` requests all overlapped, each under a key of its own.
data Started { path: Text, number: Int, width: Int }

// Returns none if there's no room for it.
fn try_start(number: Int, width: Int) -> Started? {
  file = List.filled_by(Size(width), key => line("/orders/{key}", 0, 1)).join("")
  _ = operator().put("/recordings/{width}", file, :text)
  upstream = "{scenarios.peer_address("live")}/{number}"
  reply = post_plan(PlanBody { recording: "{width}", upstream })
  if reply.status() == 503 { return none }
  expect reply.status() == 202
  Started { path: "/replays/{reply.text_at("id")}", number, width }
}

fn Started.expect_sent_together(self) {
  times = Peers.heard_at.get("{@number}") else []
  expect times.size == @width and times[times.size - 1] - times[0] < 1s
}

test "a replay is refused just while the running ones leave it no room" {
  set_time_limit(120s)
  with_server(() => {
    first = try_start(0, 62) else panic("the first replay has room")
    for number in 1..16 { expect try_start(number, 64) is not none }
    expect try_start(16, 3) is none and try_start(17, 2) is not none and try_start(18, 1) is none

    if each(true, false) { expect operator().delete(first.path).status() == 204 } else { wait(31s) }
    last = try_start(19, 62) else panic("there's room again")
    wait(1s)
    last.expect_sent_together()
  })
}

type Width = Int where 1 <= it <= 64
type Step = start(Width) | start_widest | delete(u8) | pass_20s
type Steps = List<Step> where it.size <= 5
type Crowd = Int where 0 <= it <= 16

test "at any load, a replay's overlapping requests go together, or it's refused and sends nothing" (
  crowd: Crowd,
  steps: Steps,
) {
  set_time_limit(120s)
  with_server(() => {
    var replays = List<Started>(), refused = List<Int>()
    for number, step in List.filled(crowd, Step.start_widest) + steps + [:start(2)] {
      match step {
        :start(_) | :start_widest => {
          width = if step is :start(it) { it } else { 64 }
          if try_start(number, width) is some(it) { replays.push(it) } else { refused.push(number) }
        }
        :delete(pick) => if not replays.is_empty() {
          expect operator().delete(replays.remove(Int(pick) % replays.size).path).status() == 204
        }
        :pass_20s => wait(20s)
      }
    }

    wait(2m)
    for replay in replays {
      expect operator().get(replay.path).text_at("status") == "matched"
      replay.expect_sent_together()
    }

    expect refused.all(number => not Peers.heard_at.has("{number}"))
    expect operator().get("/replays").int_at("items.size") == replays.size
  })
}
