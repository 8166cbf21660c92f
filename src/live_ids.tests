// Replays that follow the ids that the live upstream makes up.
import server/scenarios { FakeResponse, PeerRequest, Peers, peer_address, wait }
import ./exchange { Exchange, Reply, Request }
import ./recording_file
import ./scenes { operator, plan, report_when_done, start_replay, upload, with_server }

// Gives these answers in turn, and then `{}`.
shared type Scripted { answers: List<FakeResponse> = [], heard: List<PeerRequest> = [] }

Scripted is Peers {
  fn respond(edit self, request: PeerRequest) -> FakeResponse {
    @heard.push(request)
    @answers.get(@heard.size - 1) else FakeResponse {}
  }
}

with scenarios, Peers = Scripted {}

fn answer_with(bodies: [Str]) { Peers.answers = bodies.map(body => FakeResponse { body }) }

// `call` is a method and a path.
fn recorded(call: Str, reply: Str = `{}`, body: Str = "", from: Int = 0, to: Int = 0) -> Exchange {
  (method, path) = call.cut(' ')
  Exchange {
    started_at: Moment.from_ms(from),
    ended_at: Moment.from_ms(to),
    request: Request { method, path: path else panic("a call has a path"), body: :text(body) },
    reply: Reply { status: 200, body: :text(reply) },
  }
}

fn upload_session(session: [Exchange]) {
  upload(session.map(it => recording_file.line_for("s1", it)).join(""))
}

const usual_ids = `{"in_replies":["/body/id"],"in_requests":["/path/1","/body/order_id"]}`

fn plan_with(ids: Str) -> Text {
  plan(peer_address("live")).trim_suffix("\}") + ",\"ids\":{ids}}"
}

// Returns the replay's path.
fn start(ids: Str = usual_ids, volatile: Str = "/body/at") -> Text {
  started = operator().post("/replays", plan_with(ids).replace("/body/at", volatile))
  expect started.status() == 202
  "/replays/{started.text_at("id")}"
}

fn heard() -> List<Text> {
  Peers.heard.map(request => "/" + request.route[1..].join("/"))
}

const made_a = `{"id":"A"}`

test "a replay is refused if a path for ids is bad, and shows its ids only if it has them" {
  with_server(() => {
    upload_session([recorded("POST /orders", made_a)])
    for path in ["/status", "/path/1", "/query/a", "/*", "body/id", "/body/~", ""] {
      refused = operator().post("/replays", plan_with("\{\"in_replies\":[\"{path}\"]}"))
      expect refused.status() == 400 and refused.text_at("field") == "ids.in_replies[0]"
    }

    for path in ["/status", "/*", "path/1", "/query/~3"] {
      expect operator().post("/replays", plan_with("\{\"in_requests\":[\"{path}\"]}")).status()
        == 400
    }

    expect operator().get(start()).json_at("plan.ids") == usual_ids
    expect not operator().get(start_replay()).contains(`"ids"`)
  })
}

test "an exchange waits for the maker of an id in its request or reply, though they overlapped" {
  with_server(() => {
    user = each(recorded("GET /orders/A"), recorded("GET /orders/last", made_a))
    upload_session([
      recorded("POST /orders", made_a, from: 0, to: 100),
      Exchange { ..user, started_at: Moment.from_ms(50), ended_at: Moment.from_ms(120) },
      recorded("GET /stock/9", from: 60, to: 110),
    ])
    Peers.answers = List.filled(2, FakeResponse { body: made_a, delay_ms: 5_000 })
    replay = start()
    wait(4s)
    expect heard().sorted() == ["/orders", "/stock/9"]

    _ = report_when_done(replay)
    expect heard()[2..] == [user.request.path]
  })
}
