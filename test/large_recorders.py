#!/usr/bin/env python3
"""Fills a recorder of the built server with more than one change can remove, and deletes it."""
import asyncio
import http.client
import itertools
import json
import socket
import threading

from harness import PORT, TOKEN, call, line, restart, run, start_replay, turn_on

reply = b""


class Upstream(asyncio.Protocol):
    """Answers each GET with `reply`, but never answers /poll."""

    def connection_made(self, transport):
        self.transport = transport

    def data_received(self, data):
        if data.endswith(b"\r\n\r\n") and not data.startswith(b"GET /poll"):
            self.transport.write(b"HTTP/1.1 200 OK\r\ncontent-length: %d\r\n\r\n%s" % (len(reply), reply))


def record(name, indexes, session_of=lambda index: "s"):
    """Sends a request for each index, 16 at a time. Returns the first status that isn't 200, if any."""
    indexes = iter(indexes)

    async def service():
        reader, writer = await asyncio.open_connection("127.0.0.1", PORT)
        try:
            for index in indexes:
                headers = f"host: localhost\r\nauthorization: Bearer {TOKEN}\r\nx-replay-session: {session_of(index)}"
                writer.write(f"GET /via/{name}/orders/{index} HTTP/1.1\r\n{headers}\r\n\r\n".encode())
                status = int((await reader.readuntil(b"\r\n\r\n")).split()[1])
                if status != 200:
                    return status
                await reader.readexactly(len(reply))
        finally:
            writer.close()

    async def services():
        return await asyncio.gather(*(service() for _ in range(16)))

    return next(filter(None, asyncio.run(services())), None)


def begin_call(path):
    connection = socket.create_connection(("127.0.0.1", PORT))
    connection.sendall(f"GET {path} HTTP/1.1\r\nhost: localhost\r\nauthorization: Bearer {TOKEN}\r\n\r\n".encode())
    return connection


def counts():
    return {it["name"]: it["exchange_count"] for it in json.loads(call("GET", "/recorders"))["items"]}


def download_breaks_off_at_a_delete():
    global reply
    reply = b"x" * 2_000
    turn_on("shop")
    assert record("shop", range(7_000)) is None
    downloads = [http.client.HTTPResponse(begin_call(f"/recorders/shop/recording{it}")) for it in ("", "?session=s")]
    for download in downloads:
        download.begin()
        assert download.status == 200 and len(download.read(1_000)) == 1_000

    call("DELETE", "/recorders/shop", status=204)
    turn_on("shop")
    assert record("shop", range(3), lambda index: "new") is None
    for download in downloads:
        try:
            rest = download.read()
            assert rest.count(b"\n") == 7_000
        except http.client.IncompleteRead as broken:
            rest = broken.partial
        assert b'"new"' not in rest

    assert call("GET", "/recorders/shop/recording").count("\n") == 3
    call("DELETE", "/recorders/shop", status=204)


def recorder_with_long_session_names_is_deleted():
    global reply
    reply = b'{"total":1200}'
    turn_on("shop")
    turn_on("bank")
    assert record("shop", range(70_000), lambda index: str(index // 20).rjust(1_000, "s")) is None
    assert record("bank", range(3)) is None
    assert call("GET", "/recorders/shop/recording").count("\n") == 70_000

    call("DELETE", "/recorders/shop", status=204)
    assert counts() == {"bank": 3}
    restart()
    assert counts() == {"bank": 3}
    assert turn_on("shop")["exchange_count"] == 0
    assert call("GET", "/recorders/shop/recording") == ""


def recorder_that_filled_memory_is_deleted():
    global reply
    reply = b"x" * 2_000
    restart(is_empty=True, memory="256M")
    turn_on("shop")
    assert record("shop", range(60_000)) is None

    # All three begin while those lines are there, and are still waiting when they've been deleted.
    call("PUT", "/recordings/poll", line("s", "/poll", 0), 201)
    start_replay("poll")
    waiting = [begin_call("/via/shop/poll"), begin_call("/recorders/shop/recording")]
    assert record("shop", itertools.count()) == 507

    call("DELETE", "/recorders/shop", status=204)
    turn_on("shop")
    assert record("shop", range(20_000)) is None
    assert counts() == {"shop": 20_000}
    for connection in waiting:
        connection.close()


loop = asyncio.new_event_loop()
loop.run_until_complete(loop.create_server(Upstream, "127.0.0.1", PORT + 1))
threading.Thread(target=loop.run_forever, daemon=True).start()
run(
    download_breaks_off_at_a_delete,
    recorder_with_long_session_names_is_deleted,
    recorder_that_filled_memory_is_deleted,
)
