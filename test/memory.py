#!/usr/bin/env python3
"""Runs the built server short of memory."""
import time
from contextlib import contextmanager

from harness import CLIENTS, Client, fields, in_parallel, run, start_server


@contextmanager
def server_with(memory, folder):
    server = start_server(folder, STET_MEMORY=memory)
    try:
        yield
    finally:
        server.kill()
        server.wait()


def drain_when_full():
    """A server with no room for deposits can still replay, take back and discard."""

    def fill(first, client):
        try:
            for n in range(first, 1_000_000, CLIENTS):
                client.deposit("flood", f"{n:0200}", b"oops", b"body")
        except AssertionError as rejection:
            return ": ERR full " in str(rejection)

    assert all(in_parallel(fill))
    ann = Client("engineer")
    ann.ask("REPLAY 1 sample=10000 max_batch=10000 lease=1")
    receipt, _, _ = ann.collect("flood", 10_000)[0]
    ann.ask(f"CONFIRM {receipt}")
    deadline = time.monotonic() + 60
    while fields(ann.ask("STATUS 1"))["out"] != "0":
        assert time.monotonic() < deadline
        time.sleep(0.2)

    ann.ask("DISCARD GROUP 1 flood")
    assert ann.listing("QUEUES") == []
    ann.deposit("flood", "again", b"oops", b"body")


with server_with("48M", "small"):
    run(drain_when_full)
