import tasks
import server/scenarios { Reply, anonymous, power_loss, start, stored_rows }
import ./samples { line }
import ./scenes { operator, with_server }

with scenarios

fn put(name: Str, file: Str) -> Reply { operator().put("/recordings/{name}", file, :text) }

test "an upload outlasts a power loss, and can be repeated but not replaced" {
  with_server(() => {
    file = line("/a", 0, 1) + line("/b", 0, 1, session: "s2") + line("/c", 1, 2, session: "s2")
    expect anonymous().put("/recordings/monday", file, :text).status() == 401
    expect put("monday", file).status() == 201

    power_loss()
    start([])
    expect put("monday", file).status() == 200
    expect put("monday", line("/other", 0, 1)).status() == 409
    expect operator().get("/recordings/monday").body == file
    expect operator().get("/recordings").int_at("items.0.session_count") == 2
    expect operator().get("/recordings/monday/sessions").json_at("items")
      == `[{"name":"s1","exchange_count":1},{"name":"s2","exchange_count":2}]`
  })
}

test "when two uploads want the same name, only one gets it" {
  with_server(() => {
    statuses =
      simulate(only: [], () => tasks.map_index(2, i => put("monday", line("/{i}", 0, 1)).status()))
    expect statuses.sorted() == [201, 409]
  })
}

test "a bad recording is refused whole, with the number of its line" {
  with_server(() => {
    refusal = put("monday", line("/a", 0, 1) + line("/b", 2, 1))
    expect refusal.status() == 400
    expect refusal.text_at("message") == "line 2 isn't valid"
    expect refusal.text_at("detail") == "ended_at is before started_at"
    expect put("monday", "\n").status() == 400
    expect operator().get("/recordings").int_at("items.size") == 0
  })
}

test "deleting a recording removes its exchanges, and no other's" {
  with_server(() => {
    for name in ["mon", "monday"] { expect put(name, line("/a", 0, 1)).status() == 201 }
    expect operator().delete("/recordings/mon").status() == 204
    expect operator().delete("/recordings/mon").status() == 404
    expect operator().get("/recordings/mon").status() == 404
    expect operator().get("/recordings/mon/sessions").status() == 404
    expect stored_rows("exchanges").size == 1 and stored_rows("sessions").size == 1
  })
}
