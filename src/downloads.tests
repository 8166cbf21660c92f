// Downloads a recorder's lines to a client that stops reading part of the way through.
import json
import server/scenarios { Reply, peer_address, wait }
import ./scenes { operator, token, with_server }

with scenarios

// It's more than the server reads from the store at once.
const line_count = 1_001

fn turn_on() {
  settings = json.object().put("upstream", peer_address("live")).put("is_on", true).finish()
  expect operator().put("/recorders/shop", settings).status() == 200
}

fn record(count: Int, path: Str) {
  service = operator().with_header("x-replay-session", "s")
  for index in 0..count {
    expect service.get("/via/shop{path}/{index}").status() == 200
  }
}

fn delete() { expect operator().delete("/recorders/shop").status() == 204 }

fn download_around(query: Str, meanwhile: fn()) -> Reply {
  request = "GET /recorders/shop/recording{query} HTTP/1.1\r\n"
    + "host: localhost\r\nauthorization: Bearer {token}\r\n\r\n"
  _ = scenarios.write("download", request, 0s)
  wait(1s)
  meanwhile()
  scenarios.write("download", "", 5s)[0]
}

test "a download breaks off if its recorder is deleted, and never has a new one's lines" {
  set_time_limit(120s)
  with_server(() => {
    turn_on()
    record(line_count, "/old")
    download = download_around(each("", "?session=s"), () => {
      delete()
      turn_on()
      record(3, "/new")
    })

    expect download.end is :truncated and not download.contains("/new/")
    fresh = operator().get("/recorders/shop/recording").body
    expect fresh.lines().size == 3 and not fresh.contains("/old/")
  })
}
