// Runs the server against an upstream whose every byte and delay is scripted.
import fake_net
import system { FakeDisk, FakeEnv }
import tasks
import test_peers { PeerEvent, Step, with_peers }
import server/fakes
import ./samples { line }
import ./scenes { plan }

const token = "a-token-for-the-tests"

fn environment() -> FakeEnv {
  FakeEnv {
    vars: Map.of_pairs([
      ("OPERATOR_TOKENS", "ann:{token}"),
      ("UPSTREAMS", "http://127.0.0.1:9000"),
      ("DATA", "data"),
    ]),
  }
}

with fake_net, Env = environment(), Fs, Disk, FileInfo, FileControl = FakeDisk.new()

// Returns the body of the server's response.
fn call(method: Str, path: Str, body: Str = "") -> Text {
  head = "{method} {path} HTTP/1.1\r\nhost: localhost\r\nconnection: close\r\n"
    + "authorization: Bearer {token}\r\ncontent-type: application/json\r\n"
    + "content-length: {body.size}\r\n\r\n"
  (response, _) = fakes.send_request(8080, head + body, false, 0)
  response.cut_text("\r\n\r\n").1 else response
}

// Runs the server until it gets SIGTERM, with `operate` beside it.
fn serve_until(stop_at: Duration, operate: concurrent fn() -> Text) -> Text {
  fakes.reset_process()
  with Signal = fakes.FakeSignal { at_ms: stop_at.ms() } {
    tasks.all(
      () => main(),
      () => {
        _ = tasks.sleep(1s)
        operate()
      },
    ).1
  }
}

// All four overlapped in the recording. Each reply has its request's path.
const paths: List<Text> = ["/orders/a/1", "/orders/b/1", "/orders/a/2", "/orders/b/2"]

fn reply_to(path: Str) -> Text { "[\"{path}\"]" }

test "replies that come out of order are paired, and after SIGTERM only the rest are sent" {
  var heard = List<Text>()
  run = with_peers(
    10m,
    [test_peers.Server { port: 9000 }],
    [],
    (event, received) => {
      request = test_peers.read_http_message(edit received) else return []
      path = request.words().get(1) else panic("a request has a path")
      heard.push(path)

      // Key a's first reply comes after both of b's, and its second is too late for the first run.
      delay_ms = match path {
        "/orders/a/1" => 3_000
        "/orders/a/2" if event.at_ms < 10_000 => 300_000
        else => 100
      }

      test_peers.response_steps(delay_ms, 200, reply_to(path))
    },
    () => {
      _ = serve_until(10s, () => {
        _ = call(
          "PUT",
          "/recordings/monday",
          paths.map(path => line(path, 0, 9, reply_to(path))).join(""),
        )
        call("POST", "/replays", plan("http://127.0.0.1:9000"))
      })

      serve_until(2m, () => {
        _ = tasks.sleep(5s)
        call("GET", "/replays")
      })
    },
  )

  expect heard[..2].sorted() == ["/orders/a/1", "/orders/b/1"]
  expect heard[2..] == ["/orders/b/2", "/orders/a/2", "/orders/a/2"]
  expect run.result is some(replays) and replays.contains(`"status":"matched"`)
}
