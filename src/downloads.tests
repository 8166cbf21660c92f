// Downloads a recorder's lines to a client that stops reading part of the way through.
import server/scenarios { Reply, wait }
import ./scenes { operator, token, turn_off, turn_on, with_server }

with scenarios

// It's more than the server reads from the store at once.
const line_count = 1_001

fn record(count: Int, path: Str) {
  service = operator().with_header("x-replay-session", "s")
  for index in 0..count {
    expect service.get("/via/shop{path}/{index}").status() == 200
  }
}

fn download_around(query: Str, meanwhile: fn()) -> Reply {
  request = "GET /recorders/shop/recording{query} HTTP/1.1\r\n"
    + "host: localhost\r\nauthorization: Bearer {token}\r\n\r\n"
  _ = scenarios.write("download", request, 0s)
  wait(1s)
  meanwhile()
  scenarios.write("download", "", 5s)[0]
}

test "a download breaks off if its recorder is deleted, and never has a new one's lines" {
  set_time_limit(120s)
  with_server(() => {
    turn_on("shop")
    record(line_count, "/old")
    download = download_around(each("", "?session=s"), () => {
      expect operator().delete("/recorders/shop").status() == 204
      turn_on("shop")
      record(3, "/new")
    })

    expect download.end is :truncated and not download.body.contains("/new/")
    fresh = operator().get("/recorders/shop/recording").body
    expect fresh.lines().size == 3 and not fresh.contains("/old/")
  })
}

type Change = turn_off | make_and_record | delete | delete_another
type Changes = List<Change> where it.size <= 3

fn apply(change: Change) {
  match change {
    :turn_off => turn_off("shop")
    :make_and_record => {
      turn_on("shop")
      record(1, "/new")
    }
    :delete => _ = operator().delete("/recorders/shop")
    :delete_another => {
      turn_on("sho")
      expect operator().delete("/recorders/sho").status() == 204
    }
  }
}

test "a download that ends cleanly is whole, whatever happens to its recorder meanwhile" (
  changes: Changes,
  is_one_session: Bool,
) {
  set_time_limit(120s)
  with_server(() => {
    turn_on("shop")
    record(line_count, "/old")
    whole = operator().get("/recorders/shop/recording").body
    expect whole.lines().size == line_count

    query: Str = if is_one_session { "?session=s" } else { "" }
    download = download_around(query, () => for change in changes { apply(change) })
    if changes.has(:delete) {
      expect download.end is :truncated or download.body == whole
      expect not download.body.contains("/new/")
    } else {
      expect download.status() == 200 and download.body.starts_with(whole)
    }
  })
}
