// Runs the server against an upstream whose every byte and delay is scripted.
import fake_net
import json
import system { FakeDisk }
import tasks
import test_peers { with_peers }
import ./samples { PlanBody, line }
import ./sockets { call, environment, live, serve_until }

with fake_net, Env = environment(), Fs, Disk, FileInfo, FileControl = FakeDisk.new()

// All four overlapped in the recording. Each reply has its request's path.
const paths: List<Text> = ["/orders/a/1", "/orders/b/1", "/orders/a/2", "/orders/b/2"]

fn reply_to(path: Str) -> Text { "[\"{path}\"]" }

test "replies that come out of order are paired, and after SIGTERM only the rest are sent" {
  var heard = List<Text>()
  run = with_peers(
    10m,
    [test_peers.Server { port: 9000 }],
    [],
    (event, received) => {
      request = test_peers.read_http_message(edit received) else return []
      path = request.words().get(1) else panic("a request has a path")
      heard.push(path)

      // Key a's first reply comes after both of b's, and its second is too late for the first run.
      delay_ms = match path {
        "/orders/a/1" => 3_000
        "/orders/a/2" if event.at_ms < 10_000 => 300_000
        else => 100
      }

      test_peers.response_steps(delay_ms, 200, reply_to(path))
    },
    () => {
      _ = serve_until(10s, () => {
        _ = call(
          "PUT",
          "/recordings/monday",
          paths.map(path => line(path, 0, 9, reply_to(path))).join(""),
        )
        call("POST", "/replays", json.encode(PlanBody { upstream: live }))
      })

      serve_until(2m, () => {
        _ = tasks.sleep(5s)
        call("GET", "/replays")
      })
    },
  )

  expect heard[..2].sorted() == ["/orders/a/1", "/orders/b/1"]
  expect heard[2..] == ["/orders/b/2", "/orders/a/2", "/orders/a/2"]
  expect run.result is some(replays) and replays.contains(`"status":"matched"`)
}
