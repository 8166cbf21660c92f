// Deletes a recorder that has more lines than one change may remove, through crashes and faults.
import tasks
import server/scenarios { Reply, becomes_true, kill, power_loss, set_disk_fault, stored_rows, wait }
import ./scenes { operator, set_recorder, turn_on, with_server }
import ./state { max_lines_removed }

with scenarios

fn record(name: Str, count: Int, path: Str) {
  turn_on(name)
  for index in 0..count {
    service = operator().with_header("x-replay-session", "s{index % 3}")
    expect service.post("/via/{name}{path}", "[]").status() == 200
  }
}

// Expects that shop has all of its `count` old lines or none, and that the store keeps no others.
fn expect_whole_or_gone(count: Int, deletion: Reply) {
  is_gone = operator().get("/recorders/shop/recording").status() == 404
  if deletion.end is :status(204) { expect is_gone }
  kept = if is_gone { 0 } else { count }

  record("shop", 2, "/new")
  expect becomes_true(2m, () => stored_rows("recorded_lines").size == kept + 2 + 3)
  lines = operator().get("/recorders/shop/recording").body
  expect lines.count("/old") == kept and lines.count("/new") == 2
  expect set_recorder("shop").int_at("exchange_count") == kept + 2
  expect set_recorder("shop-2").int_at("exchange_count") == 3
}

test "a recorder of any size is deleted, and then the store has none of its lines" {
  set_time_limit(120s)
  with_server(() => {
    count = each(0, 1, max_lines_removed, 2 * max_lines_removed + 1)
    record("shop", count, "/old")
    record("shop-2", 3, "/other")
    deletion = operator().delete("/recorders/shop")
    expect deletion.status() == 204 and stored_rows("recorded_lines").size == 3
    expect_whole_or_gone(count, deletion)
  })
}

test "after a crash at any point of a delete, the recorder is whole or gone" {
  set_time_limit(120s)
  with_server(() => {
    count = 2 * max_lines_removed + 1
    record("shop", count, "/old")
    record("shop-2", 3, "/other")
    set_disk_fault(:slow(1s))
    (deletion, _) = tasks.all(
      () => operator().delete("/recorders/shop"),
      () => {
        wait(500ms + 1s * each(0..5))
        if each(true, false) { kill() } else { power_loss() }
      },
    )

    set_disk_fault(:ok)
    scenarios.start([])
    expect_whole_or_gone(count, deletion)
  })
}

test "whatever fails during a delete, the recorder is whole or gone" {
  set_time_limit(120s)
  with_server(() => {
    record("shop", 2, "/old")
    record("shop-2", 3, "/other")
    deletion = simulate(() => operator().delete("/recorders/shop"))
    power_loss()
    scenarios.start([])
    expect_whole_or_gone(2, deletion)
  })
}

test "a new recorder that records while the old one's lines are being removed has just its own" {
  set_time_limit(120s)
  with_server(() => {
    record("shop", 4 * max_lines_removed, "/old")
    set_disk_fault(:slow(1s))
    (deletion, _) = tasks.all(
      () => operator().delete("/recorders/shop"),
      () => {
        wait(500ms)
        record("shop", 1, "/new")
        expect operator().get("/recorders/shop/recording").body.lines().size == 1
      },
    )

    expect deletion.status() == 204
    expect becomes_true(1m, () => stored_rows("recorded_lines").size == 1)
    expect operator().get("/recorders/shop/recording").body.contains("/new")
  })
}
