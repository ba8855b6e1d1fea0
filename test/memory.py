#!/usr/bin/env python3
"""Runs the built server short of memory."""
import itertools
import os
import time
import uuid
from contextlib import contextmanager

from harness import CLIENTS, Client, fields, in_parallel, run, start_server

LONGEST_CAUSE = (b"w" * 100 + b" ") * 100


@contextmanager
def server_with(memory, folder):
    server = start_server(folder, STET_MEMORY=memory)
    try:
        yield
    finally:
        server.kill()
        server.wait()


def drain_when_full():
    """A server with no room for deposits can still replay, take back and discard."""

    def fill(first, client):
        try:
            for n in range(first, 1_000_000, CLIENTS):
                client.deposit("flood", f"{n:0200}", b"oops", b"body")
        except AssertionError as rejection:
            return ": ERR full " in str(rejection)

    assert all(in_parallel(fill))
    ann = Client("engineer")
    ann.ask("REPLAY 1 sample=10000 max_batch=10000 lease=1")
    receipt, _, _ = ann.collect("flood", 10_000)[0]
    ann.ask(f"CONFIRM {receipt}")
    deadline = time.monotonic() + 60
    while fields(ann.ask("STATUS 1"))["out"] != "0":
        assert time.monotonic() < deadline
        time.sleep(0.2)

    ann.ask("DISCARD GROUP 1 flood")
    assert ann.listing("QUEUES") == []
    ann.deposit("flood", "again", b"oops", b"body")


def fill_for_good():
    """Each deposit makes a template of the largest size, in a queue of its own. The store frees
    its buffers now and then, so this goes on until the server has stayed full through a pause."""

    def fill(_, client):
        for stored in itertools.count():
            try:
                client.deposit(uuid.uuid4(), "key", LONGEST_CAUSE, b"")
            except AssertionError as rejection:
                assert ": ERR full " in str(rejection)
                return stored

    while sum(in_parallel(fill)) > 0:
        time.sleep(0.5)


def collect_ordinary_bodies_when_full():
    ann, body = Client("engineer"), os.urandom(30_000)
    for n in range(500):
        ann.deposit("orders", n, b"oops", body)

    fill_for_good()
    ann.ask("REPLAY 1 sample=500")
    for _ in range(5):
        deliveries = Client("service").collect("orders", 100)
        assert [delivery[2] for delivery in deliveries] == [body] * 100


with server_with("128M", "ordinary"):
    run(collect_ordinary_bodies_when_full)

with server_with("48M", "small"):
    run(drain_when_full)
