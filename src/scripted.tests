// A fake upstream that's told what to answer, and remembers what it heard.
import server/scenarios { FakeResponse, PeerRequest, Peers }

// A call is a method and a path. One that's in `by_call` always gets that answer. Otherwise the nth
// request gets the nth answer of `in_turn`, or `{}` once those have run out.
pub shared type Scripted {
  pub by_call: Map<Text, FakeResponse> = Map(),
  pub in_turn: List<FakeResponse> = [],
  pub heard: List<PeerRequest> = [],
}

pub Scripted is Peers {
  fn respond(edit self, request: PeerRequest) -> FakeResponse {
    @heard.push(request)
    @by_call.get(call_in(request)) else @in_turn.get(@heard.size - 1) else FakeResponse {}
  }
}

pub fn Scripted.calls(self) -> List<Text> { @heard.map(request => call_in(request)) }

pub fn Scripted.paths(self) -> List<Text> { @heard.map(request => path_in(request)) }

fn call_in(request: PeerRequest) -> Text { "{request.route[0]} {path_in(request)}" }

fn path_in(request: PeerRequest) -> Text { "/" + request.route[1..].join("/") }
