// Replays any session against a shop that makes up its own ids, through restarts and faults. The
// shop's ids are also ones that were recorded, so an id that isn't followed hits the wrong order.
import server/scenarios { FakeResponse, PeerRequest, Peers, power_loss, wait }
import ./restart_steps { Step, look_after_each }
import ./samples { Ids, PlanBody, line }
import ./scenes { operator, report_when_done, start_replay, upload, with_server }

// GET /new/INDEX makes an order, and GET /read/INDEX/ID reads one. Each takes `?ms`. If it
// `repeats_ids`, it gives each id to two orders.
shared type Shop { order_count: Int = 0, repeats_ids: Bool = false, heard: List<Heard> = [] }

// The exchange that was sent, and the id that it made or read.
data Heard { index: Int, id: Int }

Shop is Peers {
  fn respond(edit self, request: PeerRequest) -> FakeResponse {
    number = if request.route[1] == "new" {
      @order_count += 1
      if @repeats_ids { @order_count / 2 } else { @order_count }
    } else {
      request.route[3].to_int() else panic("an id is a number")
    }

    @heard.push(Heard { index: request.route[2].to_int() else panic("no index"), id: number })
    FakeResponse { body: "[{number}]", delay_ms: request.query.get("ms")?.to_int() else 0 }
  }
}

with scenarios, Peers = Shop {}

type Seconds = Int where 0 <= it <= 2

// An exchange that `reads` one of the orders before it, or else makes one. It overlaps all the
// later ones unless it `ends_at_once`. An order's recorded id is the index of its maker.
data Planned { reads: u8? = none, takes: Seconds = 1, ends_at_once: Bool = false }

fn maker_for(session: [Planned], index: Int) -> Int {
  pick = session[index].reads else return index
  orders = List.filled_by(Size(index), at => at).filter(at => at == 0 or session[at].reads is none)
  if orders.is_empty() { index } else { orders[Int(pick) % orders.size] }
}

fn begin(session: [Planned]) -> Text {
  var file = ""
  for index, planned in session {
    maker = maker_for(session, index)
    path = if maker == index { "/new/{index}" } else { "/read/{index}/{maker}" }
    end = if planned.ends_at_once { index } else { 99 }
    file.add(line("{path}?ms={planned.takes * 1_000}", index, end, "[{maker}]"))
  }

  upload(file)
  start_replay(PlanBody { ids: Ids { in_replies: ["/body/0"], in_requests: ["/path/2"] } })
}

// Reads the pairs, and checks them against those that were seen before.
fn look(replay: Str, edit pairs: Map<Int, Int>) {
  listed = operator().get("{replay}/ids")
  if listed.end is not :status(200) { return }

  var now = Map<Int, Int>()
  for at in 0..listed.int_at("items.size") {
    recorded = listed.int_at("items.{at}.recorded")
    expect listed.int_at("items.{at}.index") == recorded and not now.has(recorded)
    now[recorded] = listed.int_at("items.{at}.live")
  }

  expect Set.of(now.values()).size == now.size
  expect pairs.all((recorded, live) => now.get(recorded) == live)
  pairs = now
}

// Returns the indexes of the exchanges that diverged.
fn finish(replay: Str, session: [Planned], edit pairs: Map<Int, Int>) -> List<Int> {
  expect report_when_done(replay).int_at("checked_count") == session.size
  look(replay, edit pairs)

  // Each pair is an id that its own maker was given, and no other id was ever asked for.
  expect pairs.all((index, id) => Peers.heard.has(Heard { index, id }))
  for heard in Peers.heard {
    maker = maker_for(session, heard.index)
    if maker != heard.index { expect pairs.get(maker) == heard.id }
  }

  verdicts = operator().get("{replay}/verdicts")
  List
    .filled_by(session.size, at => at)
    .filter(at => verdicts.text_at("items.{at}.verdict") == "diverged")
}

type Steps = List<Step> where it.size <= 4
type Session = List<Planned> where 1 <= it.size <= 7

test "each order is read by its own live id, whenever the server restarts" (
  session: Session,
  steps: Steps,
  repeats_ids: Bool,
) {
  set_time_limit(120s)
  with_server(() => {
    Peers.repeats_ids = repeats_ids
    replay = begin(session)
    var pairs = Map<Int, Int>()
    look_after_each(steps, () => look(replay, edit pairs))

    diverged = finish(replay, session, edit pairs)
    for index in 0..session.size {
      expect diverged.has(index) == not pairs.has(maker_for(session, index))
    }

    if not repeats_ids { expect diverged.is_empty() }
    if steps.all(step => step is :pass(_)) {
      expect Set.of(Peers.heard.map(it => it.index)).size == Peers.heard.size
    }
  })
}

test "whatever fails, a pair never changes, and an id is sent only as its pair" {
  set_time_limit(120s)
  with_server(() => {
    Peers.repeats_ids = true
    session = List.filled(3, Planned {}) + List.filled_by(3, at => Planned { reads: u8(at) })
    replay = begin(session)
    var pairs = Map<Int, Int>()
    simulate(
      () => for _ in 0..2 {
        wait(1100ms)
        look(replay, edit pairs)
      }
    )

    power_loss()
    scenarios.start([])
    _ = finish(replay, session, edit pairs)
  })
}
