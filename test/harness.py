"""What the scripts share: running their checks on the built server, and calling it as an operator."""
import http.client
import json
import os
import shutil
import subprocess
import time

PORT = int(os.environ["PORT"])
UPSTREAM = f"http://127.0.0.1:{PORT + 1}"
DOWN = f"http://127.0.0.1:{PORT + 2}"  # an upstream that never listens
TOKEN = "an-operator-token-for-the-test"
UPSTREAM_TOKEN = "the-upstream-token-for-the-test"

server = None


def start(memory="1G", open_files=None, upstream_token=UPSTREAM_TOKEN):
    global server
    settings = {"OPERATOR_TOKENS": f"ann:{TOKEN}", "UPSTREAMS": f"{UPSTREAM},{DOWN}", "UPSTREAM_TOKEN": upstream_token}
    settings["STET_MEMORY"] = memory  # what README.md asks for
    limit = ["sh", "-c", f'ulimit -n {open_files} && exec "$0"'] if open_files else []
    server = subprocess.Popen(limit + [os.environ["PROGRAM"]], env=os.environ | settings, stdout=subprocess.PIPE)
    assert server.stdout.readline(), "the server didn't start"


def restart(is_empty=False, **settings):
    """Kills the server, and starts it with these arguments of `start`."""
    server.kill()
    server.wait()
    if is_empty:
        shutil.rmtree("data")
    start(**settings)


def shut_down():
    """Sends SIGTERM, and returns the exit code."""
    server.terminate()
    return server.wait(30)


def run(*checks):
    """Starts the server, and runs the checks on it in turn."""
    try:
        start()
        for check in checks:
            began = time.monotonic()
            check()
            print(f"{check.__name__}: {time.monotonic() - began:.1f} s", flush=True)
    finally:
        if server:
            server.kill()


def send(method, path, body=None):
    connection = http.client.HTTPConnection("127.0.0.1", PORT, timeout=120)
    headers = {"authorization": f"Bearer {TOKEN}", "content-type": "application/json"}
    connection.request(method, path, body, headers)
    response = connection.getresponse()
    return response.status, response.read().decode()


def call(method, path, body=None, status=200):
    got, text = send(method, path, body)
    assert got == status, (method, path, got, text[:500])
    return text


def turn_on(recorder):
    return json.loads(call("PUT", f"/recorders/{recorder}", json.dumps({"upstream": UPSTREAM, "is_on": True})))


def line(session, path, second, reply="", posted=""):
    start, end = (time.strftime("%Y-%m-%dT%H:%M:%SZ", time.gmtime(it)) for it in (second, second + 1))
    exchange = {
        "session": session,
        "started_at": start,
        "ended_at": end,
        "request": {"method": "GET", "path": path} | ({"method": "POST", "body": {"text": posted}} if posted else {}),
        "reply": {"status": 200} | ({"body": {"text": reply}} if reply else {}),
    }
    return json.dumps(exchange, separators=(",", ":")) + "\n"


def start_replay(recording, volatile=(), key="/path/0", ids=None, reads_only=False):
    plan = {"recording": recording, "session": "s", "upstream": UPSTREAM, "causal_key": [key], "volatile": volatile}
    plan |= {"ids": ids} if ids else {}
    plan |= {"reads_only": True} if reads_only else {}
    return "/replays/" + json.loads(call("POST", "/replays", json.dumps(plan), 202))["id"]


def wait_for(replay, is_ready):
    deadline = time.monotonic() + 240
    while not is_ready(report := json.loads(call("GET", replay))):
        assert "retrying_because" not in report and time.monotonic() < deadline, report
        time.sleep(0.05)
    return report


def report_when_done(replay):
    return wait_for(replay, lambda report: report["status"] != "running")
