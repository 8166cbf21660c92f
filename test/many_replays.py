#!/usr/bin/env python3
"""Runs many replays at once on the built server, whose memory and open files then limit it."""
import concurrent.futures
import contextlib
import http.server
import json
import resource
import threading
import time

from harness import DOWN, PORT, UPSTREAM, UPSTREAM_TOKEN, call, line, report_when_done, restart, run, send

# The upstream may read a killed server's requests long after the next server has started. So each
# has a token of its own, and `heard` has only the paths that the latest one sent.
heard_by_token = {}
written_by_token = {}
burst = threading.Event()


class Upstream(http.server.BaseHTTPRequestHandler):
    protocol_version = "HTTP/1.1"

    def do_GET(self):
        token = self.headers["authorization"].removeprefix("Bearer ")
        heard_by_token[token].append(self.path)
        written = written_by_token[token]
        self.rfile.read(int(self.headers.get("content-length", 0)))
        body = b""
        if self.path == "/poll":
            body = b"event" if written.wait(2) else b"nothing"
        elif self.path == "/write":
            written.set()
        elif self.path.endswith("/burst"):
            burst.wait(30)
            body = b"[%s0]" % (b"0," * 20_000)
        elif self.path in ("/quick", "/slow"):
            time.sleep(0.2 if self.path == "/quick" else 5)
        else:
            self.close_connection = True
            with contextlib.suppress(ConnectionError):
                self.rfile.read(1)  # It stays under way until the server hangs up.
            return
        try:
            self.send_response_only(200)
            self.send_header("content-length", len(body))
            self.end_headers()
            self.wfile.write(body)
        except ConnectionError:
            pass  # The server has been killed.

    do_POST = do_GET

    def log_message(self, *_):
        pass


class UpstreamServer(http.server.ThreadingHTTPServer):
    request_queue_size = 2_048


def restart_with_new_token(open_files=None, is_empty=False):
    global heard
    token = f"{UPSTREAM_TOKEN}-{len(heard_by_token)}"
    heard = heard_by_token[token] = []
    written_by_token[token] = threading.Event()
    restart(is_empty, open_files=open_files, upstream_token=token)


def begin_afresh(open_files=None):
    restart_with_new_token(open_files, is_empty=True)
    call("PUT", "/recordings/wide", "".join(line("s", f"/{key}", 0) for key in range(64)), 201)
    poll = line("s", "/poll", 1, "event") + line("s", "/write", 1, posted="{}")
    call("PUT", "/recordings/poll", poll, 201)
    call("PUT", "/recordings/late_poll", line("s", "/slow", 0) + poll, 201)
    call("PUT", "/recordings/narrow", "".join(line("s", "/quick", second) for second in range(5)), 201)


def try_replay(recording, upstream=UPSTREAM):
    """Returns the replay's path, or None if it's refused for lack of room."""
    plan = {"recording": recording, "session": "s", "upstream": upstream, "causal_key": ["/path/0"]}
    status, text = send("POST", "/replays", json.dumps(plan))
    assert status == 202 or (status == 503 and "no_room" in text), (status, text)
    return "/replays/" + json.loads(text)["id"] if status == 202 else None


def wait_to_hear(count):
    deadline = time.monotonic() + 25
    while len(heard) < count:
        assert time.monotonic() < deadline, len(heard)
        time.sleep(0.01)


def long_poll_is_never_held_apart_from_its_write():
    for others, open_files in (6, None), (10, None), (20, None), (2, 1_024), (4, 1_024):
        begin_afresh(open_files)
        started = list(filter(None, (try_replay("wide") for _ in range(others))))
        wait_to_hear(64 * len(started))
        if replay := try_replay("poll"):
            assert report_when_done(replay)["status"] == "matched", (others, open_files)
        else:
            time.sleep(0.5)
            assert "/poll" not in heard and "/write" not in heard


def deleted_replays_give_their_room_back():
    begin_afresh(open_files=1_024)
    for _ in range(6):  # Their requests together would take more files than there are.
        heard.clear()
        replays = [try_replay("wide") for _ in range(3)]
        assert all(replays) and not try_replay("poll")
        wait_to_hear(3 * 64)
        for replay in replays:
            call("DELETE", replay, status=204)
    assert report_when_done(try_replay("poll"))["status"] == "matched"


def replays_keep_their_room_while_their_upstream_is_down():
    begin_afresh()
    call("PUT", "/recordings/one", line("s", "/quick", 0), 201)
    others = [try_replay("wide", DOWN) for _ in range(16)]
    assert all(others) and not try_replay("one")
    restart_with_new_token()
    assert not try_replay("one")
    assert len(json.loads(call("GET", "/replays"))["items"]) == 16

    call("DELETE", others[0], status=204)
    assert report_when_done(try_replay("one"))["status"] == "matched"
    assert sum(paths.count("/quick") for paths in list(heard_by_token.values())[-2:]) == 1, "a refused replay was sent"


def resumed_replays_wait_their_turn_if_there_is_less_room():
    begin_afresh()
    others = [try_replay("wide") for _ in range(15)]
    replay = try_replay("late_poll")
    restart_with_new_token(open_files=512)
    wait_to_hear(64)
    time.sleep(1.5)
    assert len(heard) == 64 and not try_replay("narrow")
    assert "retrying_because" not in call("GET", others[-1])

    restart_with_new_token(open_files=1_024)
    wait_to_hear(3 * 64)
    for other in others:
        call("DELETE", other, status=204)
    assert report_when_done(replay)["status"] == "matched"


def replies_that_come_all_at_once_are_kept():
    begin_afresh()
    reply = "[%s0]" % ("0," * 20_000)
    call("PUT", "/recordings/burst", "".join(line("s", f"/{key}/burst", 0, reply, posted="{}") for key in range(64)), 201)
    replays = list(filter(None, (try_replay("burst") for _ in range(16))))
    wait_to_hear(64 * len(replays))
    burst.set()
    assert replays and all(report_when_done(replay)["status"] == "matched" for replay in replays)
    assert len(heard) == 64 * len(replays), "a write was sent again"


def narrow_replays_run_side_by_side():
    begin_afresh()
    began = time.monotonic()
    with concurrent.futures.ThreadPoolExecutor(60) as pool:
        replays = list(pool.map(try_replay, ["narrow"] * 60))
    assert all(replays) and all(report_when_done(replay)["status"] == "matched" for replay in replays)
    assert time.monotonic() - began < 5

    assert all(try_replay("narrow", DOWN) for _ in range(100))
    began = time.monotonic()
    assert report_when_done(try_replay("narrow"))["status"] == "matched"
    assert time.monotonic() - began < 5


most_files = resource.getrlimit(resource.RLIMIT_NOFILE)[1]
resource.setrlimit(resource.RLIMIT_NOFILE, (most_files, most_files))
threading.Thread(target=UpstreamServer(("127.0.0.1", PORT + 1), Upstream).serve_forever, daemon=True).start()
run(
    narrow_replays_run_side_by_side,
    long_poll_is_never_held_apart_from_its_write,
    deleted_replays_give_their_room_back,
    replays_keep_their_room_while_their_upstream_is_down,
    resumed_replays_wait_their_turn_if_there_is_less_room,
    replies_that_come_all_at_once_are_kept,
)
