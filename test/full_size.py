#!/usr/bin/env python3
"""Runs the built server with real sockets and files, on the largest recordings that it accepts."""
import collections
import contextlib
import http.server
import json
import os
import threading

from harness import (
    PORT, UPSTREAM, UPSTREAM_TOKEN, call, line, report_when_done, restart, run, shut_down, start_replay, turn_on,
    wait_for,
)

MAX_BYTES = 16 << 20

# The long replay's length. The rest of its recording is another session.
REPLAYED = int(os.environ.get("REPLAYED", 3_000))

heard = collections.Counter()
bodies = {}


class Upstream(http.server.BaseHTTPRequestHandler):
    protocol_version = "HTTP/1.1"

    def do_GET(self):
        heard[self.path] += 1
        self.rfile.read(int(self.headers.get("content-length", 0)))
        is_ours = self.headers["authorization"] == f"Bearer {UPSTREAM_TOKEN}"
        body = bodies.get(self.path, "").encode()
        self.send_response_only(200 if is_ours else 401)
        self.send_header("content-length", len(body))
        self.end_headers()
        with contextlib.suppress(ConnectionError):  # The server hangs up on a reply that's too large.
            self.wfile.write(body)

    do_POST = do_GET

    def log_message(self, *_):
        pass


class UpstreamServer(http.server.ThreadingHTTPServer):
    request_queue_size = 128


def all_items(path):
    items, cursor = [], ""
    while cursor is not None:
        page = json.loads(call("GET", f"{path}?limit=1000&from={cursor}"))
        items += page["items"]
        cursor = page["next"]
    return items


def verdict_indexes(replay):
    return [verdict["index"] for verdict in all_items(f"{replay}/verdicts")]


def long_replay_survives_a_kill():
    def path_of(index):
        return f"/{index % 5}/{index}"

    # Eight requests overlap in each second, and they share five keys.
    lines, size = [], 0
    while size < MAX_BYTES - 200:
        index = len(lines)
        lines.append(line("s" if index < REPLAYED else "t", path_of(index), index // 8))
        size += len(lines[-1])
    recording = "".join(lines).ljust(MAX_BYTES)
    count = min(REPLAYED, len(lines))
    bodies[path_of(count - 9)] = bodies[path_of(count - 1)] = "changed"

    call("PUT", "/recordings/long", recording, 201)
    replay = start_replay("long")
    wait_for(replay, lambda report: report["checked_count"] > count // 3)
    checked = verdict_indexes(replay)
    restart()

    report = report_when_done(replay)
    assert report["checked_count"] == count and report["divergence_count"] == 2, report
    assert report["first_divergence"]["index"] == count - 9, report
    assert all(heard[path_of(index)] == 1 for index in checked), "a checked exchange was sent again"
    assert len(heard) == count and sum(heard.values()) <= count + 5, "only those in flight are repeated"
    assert call("GET", "/recordings/long") == recording
    call("DELETE", replay, status=204)
    call("DELETE", "/recordings/long", status=204)


def long_run_of_writes_is_skipped_through_a_kill():
    write, read = line("s", "/events", 0, posted="{}"), line("s", "/stock", 1)
    most = (MAX_BYTES - len(read)) // len(write)
    call("PUT", "/recordings/writes", write * most, 201)
    plan = {"recording": "writes", "session": "s", "upstream": UPSTREAM, "reads_only": True}
    assert "no_reads" in call("POST", "/replays", json.dumps(plan), 400)
    call("DELETE", "/recordings/writes", status=204)

    count = min(REPLAYED, most)
    call("PUT", "/recordings/writes", write * count + read, 201)
    replay = start_replay("writes", reads_only=True)
    wait_for(replay, lambda report: report["skipped_count"] > count // 3)
    restart()

    report = report_when_done(replay)
    assert (report["status"], report["checked_count"], report["skipped_count"]) == ("matched", count + 1, count), report
    assert "/events" not in heard and "/stock" in heard
    call("DELETE", replay, status=204)
    call("DELETE", "/recordings/writes", status=204)


def largest_reply_is_compared():
    row_count = 380_000

    def orders(at, last_total):
        rows = [{"id": index, "at": at, "total": 5} for index in range(row_count)]
        rows[-1]["total"] = last_total
        return json.dumps(rows, separators=(",", ":"))

    recording = line("s", "/large", 0, orders("old", 5))
    assert MAX_BYTES * 0.95 < len(recording) <= MAX_BYTES, len(recording)
    bodies["/large"] = orders("new", 6)
    call("PUT", "/recordings/large", recording, 201)
    replay = start_replay("large", ["/body/*/at"])
    divergence = report_when_done(replay)["first_divergence"]
    assert (divergence["path"], divergence["recorded"], divergence["live"]) == (f"/body/{row_count - 1}/total", 5, 6)
    assert len(json.loads(call("GET", f"{replay}/verdicts/0"))["differences"]) == 1


def write_with_densest_reply_is_sent_once():
    count = (MAX_BYTES - 1_000) // 2
    bodies["/dense"] = "[" + "0," * count + "1]"
    call("PUT", "/recordings/dense", line("s", "/dense", 0, "[" + "0," * count + "0]", posted="{}"), 201)
    replay = start_replay("dense")
    assert report_when_done(replay)["first_divergence"]["path"] == f"/body/{count}"
    assert heard["/dense"] == 1
    call("DELETE", replay, status=204)
    call("DELETE", "/recordings/dense", status=204)


def write_before_densest_request_is_sent_once():
    posted = '{"readings":[' + "0," * ((MAX_BYTES - 1_000) // 2) + '0],"order":7}'
    recording = line("s", "/small", 0, posted="{}") + line("s", "/readings", 1, posted=posted)
    call("PUT", "/recordings/readings", recording, 201)
    replay = start_replay("readings", key="/body/order")
    assert report_when_done(replay)["status"] == "matched"
    assert json.loads(call("GET", f"{replay}/verdicts"))["items"][1]["key"] == "7"
    assert heard["/small"] == heard["/readings"] == 1


def ids_of_largest_reply_are_followed():
    row_count = 380_000

    def orders(first_id):
        rows = [{"id": first_id + index, "at": "old", "total": 5} for index in range(row_count)]
        return json.dumps(rows, separators=(",", ":"))

    # Each live id but the last is also the next row's recorded one.
    recording = line("s", "/batch", 0, orders(0), posted="{}") + line("s", "/batch/7", 1, "[7]")
    assert MAX_BYTES * 0.95 < len(recording) <= MAX_BYTES, len(recording)
    bodies["/batch"], bodies["/batch/8"] = orders(1), "[7]"
    call("PUT", "/recordings/batch", recording, 201)
    replay = start_replay("batch", ids={"in_replies": ["/body/*/id", "/body/0"], "in_requests": ["/path/1"]})
    divergence = report_when_done(replay)["first_divergence"]
    assert (divergence["index"], divergence["expected"], divergence["sent_request"]["path"]) == (1, 8, "/batch/8")
    assert all_items(f"{replay}/ids") == [{"recorded": it, "live": it + 1, "index": 0} for it in range(row_count)]
    assert heard["/batch"] == 1
    call("DELETE", replay, status=204)
    call("DELETE", "/recordings/batch", status=204)


def write_that_makes_most_ids_is_sent_once():
    count = 2_230_000
    restart(memory=f"{1_024 + count // 1_024}M")  # README.md asks for 1 KiB more for each id

    def numbers(first):
        return json.dumps(list(range(first, first + count)), separators=(",", ":"))

    # The live reply differs at its end, so it's saved along with all of its pairs.
    recording = line("s", "/most", 0, numbers(0), posted="{}") + line("s", f"/most/{count - 1}", 1)
    assert MAX_BYTES * 0.99 < len(recording) <= MAX_BYTES, len(recording)
    bodies["/most"] = numbers(1)[:-1] + ",0]"
    call("PUT", "/recordings/most", recording, 201)
    replay = start_replay("most", ids={"in_replies": ["/body/*"], "in_requests": ["/path/1"]})
    assert report_when_done(replay)["divergence_count"] == 1
    assert json.loads(call("GET", f"{replay}/verdicts/0"))["differences"] == [{"path": f"/body/{count}", "live": 0}]
    assert heard["/most"] == heard[f"/most/{count}"] == 1


def largest_reply_is_recorded():
    bodies["/recorded"] = "x" * MAX_BYTES
    turn_on("shop")
    assert call("GET", "/via/shop/recorded") == bodies["/recorded"]
    assert json.loads(call("GET", "/recorders/shop/recording"))["reply"]["body"]["text"] == bodies["/recorded"]


def file_of_zeros_is_recorded():
    bodies["/zeros"] = "\0" * MAX_BYTES
    assert call("GET", "/via/shop/zeros") == bodies["/zeros"]


def reply_that_is_too_large_is_no_reply():
    bodies["/big"] = "x" * (MAX_BYTES + 1)
    turn_on("big")
    call("GET", "/via/big/big", status=502)
    assert heard["/big"] == 1 and turn_on("big")["exchange_count"] == 0

    call("PUT", "/recordings/big", line("s", "/big", 0, "ok"), 201)
    divergence = report_when_done(start_replay("big", ["/body"]))["first_divergence"]
    assert (divergence["path"], divergence["recorded"]) == ("/status", 200) and "live" not in divergence
    assert divergence["no_reply"] == "the reply was too large" and heard["/big"] == 2


def server_stops_cleanly():
    assert shut_down() == 0


threading.Thread(target=UpstreamServer(("127.0.0.1", PORT + 1), Upstream).serve_forever, daemon=True).start()
run(
    long_replay_survives_a_kill,
    long_run_of_writes_is_skipped_through_a_kill,
    largest_reply_is_compared,
    write_with_densest_reply_is_sent_once,
    write_before_densest_request_is_sent_once,
    ids_of_largest_reply_are_followed,
    largest_reply_is_recorded,
    file_of_zeros_is_recorded,
    reply_that_is_too_large_is_no_reply,
    write_that_makes_most_ids_is_sent_once,
    server_stops_cleanly,
)
