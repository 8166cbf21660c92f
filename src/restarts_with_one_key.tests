// Replays a session with one key through restarts, outages and a failing disk.
import server/scenarios {
  Checkpoint, checkpoint, kill, power_loss, send_sigterm, set_disk_fault, set_peer, wait,
}
import ./samples { line }
import ./scenes { operator, report_when_done, start_replay, upload, with_server }

with scenarios

// The default peer answers `{}`, so only the exchange at index 1 diverges. Each query is its index.
fn upload_session(count: Int) {
  var file = ""
  for i in 0..count {
    file.add(line("/orders/a?{i}.", i, i + 1, if i == 1 { `{"n":1}` } else { `{}` }))
  }

  upload(file)
}

// The indexes of the exchanges that have reached the upstream, in order.
fn sent(since: Checkpoint) -> List<Int> {
  since.outgoing_calls("GET").map(call => {
    [0, 1, 2, 3].find_where(i => call.contains("?{i}.")) else panic("an unknown request")
  })
}

test "a replay resumes at its next unchecked exchange, and logs that" {
  with_server(() => {
    upload_session(4)
    set_peer("live", :slow(10s))
    replay = start_replay()
    wait(25s)
    expect operator().get(replay).int_at("checked_count") == 2

    if each(true, false) { kill() } else { power_loss() }
    wait(10s)
    since = checkpoint()
    scenarios.start([])
    report = report_when_done(replay)
    expect sent(since) == [2, 3]
    expect since.log_lines().count(it => it.contains("replay resumed")) == 1
    expect since.was_logged(`session="s1" key="a" index=2`)
    expect report.int_at("first_divergence.index") == 1 and report.int_at("divergence_count") == 1
  })
}

test "a request that a shutdown cuts off gets no verdict until it's sent again" {
  with_server(() => {
    upload_session(1)
    set_peer("live", :stall)
    replay = start_replay()
    wait(1s)
    send_sigterm()

    set_peer("live", :ok)
    scenarios.start([])
    expect report_when_done(replay).text_at("status") == "matched"
  })
}

test "a finished replay isn't resumed" {
  with_server(() => {
    upload_session(2)
    _ = report_when_done(start_replay())
    kill()
    since = checkpoint()
    scenarios.start([])
    wait(1m)
    expect sent(since).is_empty() and not since.was_logged("replay resumed")
  })
}

test "a replay waits for an upstream that's down, and says so" {
  with_server(() => {
    upload_session(1)
    set_peer("live", :down)
    replay = start_replay()
    wait(100h, jumps: 10)
    waiting = operator().get(replay)
    expect waiting.text_at("status") == "running" and waiting.int_at("checked_count") == 0
    expect waiting.text_at("retrying_because").contains("the upstream wasn't reached")

    set_peer("live", :ok)
    report = report_when_done(replay)
    expect report.text_at("status") == "matched" and not report.contains("retrying_because")
  })
}

test "a full disk pauses a replay, and nothing is sent twice" {
  with_server(() => {
    upload_session(3)
    set_peer("live", :slow(1s))
    since = checkpoint()
    replay = start_replay()
    set_disk_fault(:full)
    wait(2m)
    set_disk_fault(:ok)
    expect report_when_done(replay).int_at("checked_count") == 3
    expect sent(since) == [0, 1, 2]
  })
}

test "whatever fails, each exchange is checked, and none is sent once it has a verdict" {
  set_time_limit(120s)
  with_server(() => {
    upload_session(3)
    set_peer("live", :slow(1s))
    start = checkpoint()
    replay = start_replay()
    simulate(() => wait(2500ms))

    checked = operator().get(replay).int_at("checked_count")
    since = checkpoint()
    power_loss()
    scenarios.start([])
    expect report_when_done(replay).int_at("checked_count") == 3
    expect sent(since).all(index => index >= checked)

    // With one key, an exchange is sent only once the one before it has a verdict.
    expect sent(start).is_sorted()
  })
}
