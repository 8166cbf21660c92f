// These find each route by themselves, including any that's added later.
import json
import server/access_test { Customer }
import server/request_search
import server/scenarios { anonymous, fill_in_path, peer_address, served_routes }
import ./samples { line }
import ./scenes { operator, start_replay, with_server }

with scenarios

test "every route but the health check needs an operator's token" {
  with_server(() => {
    stranger =
      each(anonymous(), anonymous().with_header("authorization", "Bearer [REDACTED]"))
    expect not served_routes().is_empty()
    for (method, pattern) in served_routes() {
      if pattern == "/healthz" { continue }
      for path in fill_in_path(pattern, ["0"]) {
        expect stranger.call(method, path, "").status() == 401
      }
    }
  })
}

// Uses each part of the server once, so that the search has working requests to vary.
fn set_up(name: Str) -> Customer {
  ann = operator()
  upstream = peer_address("live")
  _ = ann.put(
    "/recorders/{name}",
    json.object().put("upstream", upstream).put("is_on", true).finish(),
  )
  _ = ann.post("/via/{name}/orders/a", "[]")
  _ = ann.put("/recordings/monday", line("/orders/a", 0, 2) + line("/orders/b", 1, 2, "[]"), :text)
  _ = ann.get("{start_replay()}/verdicts/0")
  Customer { people: [ann] }
}

test "no sequence of requests breaks a rule, panics or gets a 500" (seed: request_search.Seed) {
  set_time_limit(5m)
  request_search.run(with_server, seed, set_up)
}
