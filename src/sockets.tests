// What the tests share that run the server on fake sockets, to script each byte of its upstream.
import system { FakeEnv }
import tasks
import server/fakes
import ./main
import ./scenes { token }

pub const live = "http://127.0.0.1:9000"

pub fn environment() -> FakeEnv {
  FakeEnv {
    vars: Map.of_pairs([("OPERATOR_TOKENS", "ann:{token}"), ("UPSTREAMS", live), ("DATA", "data")]),
  }
}

// Returns the body of the server's response.
pub fn call(method: Str, path: Str, body: Str = "") -> Text {
  head = "{method} {path} HTTP/1.1\r\nhost: localhost\r\nconnection: close\r\n"
    + "authorization: Bearer {token}\r\ncontent-type: application/json\r\n"
    + "content-length: {body.size}\r\n\r\n"
  (response, _) = fakes.send_request(8080, head + body, false, 0)
  response.cut_text("\r\n\r\n").1 else response
}

// Runs the server until it gets SIGTERM, with `operate` beside it.
pub fn serve_until(stop_at: Duration, operate: concurrent fn() -> Text) -> Text {
  fakes.reset_process()
  with Signal = fakes.FakeSignal { at_ms: stop_at.ms() } {
    tasks.all(
      () => main.main(),
      () => {
        _ = tasks.sleep(1s)
        operate()
      },
    ).1
  }
}
