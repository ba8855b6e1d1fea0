#!/usr/bin/env python3
"""Runs the built server short of memory."""
import os
import time

from full_server import fill_with, fill_with_long_templates
from harness import (
    CLIENTS, LONGEST_CAUSE, Client, fields, in_parallel, largest_group, run, server_with,
)


def drain_when_full():
    """A server with no room for deposits can still replay, take back and discard."""
    fill_with(lambda n: ("flood", f"{n:0200}", b"oops", b"body"))
    ann = Client("engineer")
    ann.ask("REPLAY 1 sample=10000 max_batch=10000 lease=1")
    receipt, _, _ = ann.collect("flood", 10_000)[0]
    ann.ask(f"CONFIRM {receipt}")
    deadline = time.monotonic() + 60
    while fields(ann.ask("STATUS 1"))["out"] != "0":
        assert time.monotonic() < deadline
        time.sleep(0.2)

    ann.ask("DISCARD GROUP 1 flood")
    assert ann.listing("QUEUES") == []
    ann.deposit("flood", "again", b"oops", b"body")


def collect_ordinary_bodies_when_full():
    ann, body = Client("engineer"), os.urandom(30_000)
    for n in range(500):
        ann.deposit("orders", n, b"oops", body)

    fill_with_long_templates()
    ann.ask("REPLAY 1 sample=500")
    for _ in range(5):
        deliveries = Client("service").collect("orders", 100)
        assert [delivery[2] for delivery in deliveries] == [body] * 100


def messages_of_every_size():
    """Each queue has more than one COLLECT, or one step of a discard, can take."""
    for body_size, error_size, count in [
        (0, 4, 210),
        (3_000, 800, 210),
        (40_000, 8_000, 210),
        (300_000, 64 << 10, 45),
        ((1 << 20) - 1, 4, 20),  # Five of these are the most that a COLLECT holds.
        (1 << 20, 64 << 10, 20),
    ]:
        yield f"q{body_size}", (LONGEST_CAUSE * 7)[:error_size], b"b" * body_size, count


def deposit_every_size():
    shop = Client("service")
    for queue, error, body, count in messages_of_every_size():
        for n in range(count):
            shop.deposit(queue, n, error, body)


def recover_every_size_when_full():
    """Every command but a new deposit works on a full server, whatever the size of the messages.
    Each comes on a new connection, since the runtime is strictest with those."""

    def ask(line, *payloads):
        return fields(Client("engineer").ask(line, *payloads))

    fill_with_long_templates()
    for queue, error, body, count in messages_of_every_size():
        group = largest_group(queue)
        ann = Client("engineer")
        first = fields(ann.listing(f"MESSAGES {group}")[0])["message"]
        ann.ask(f"SHOW {first}")
        assert (ann.read_payload(len(error)), ann.read_payload(len(body))) == (error, body)
        assert Client("service").deposit(queue, 0, error, body)["message"] == first
        ask(f"DISCARD MESSAGE {first} why")

        replay = ask(f"REPLAY {group} sample=100")["replay"]
        deliveries = Client("service").collect(queue, 100)
        assert len(deliveries) >= 4 and all(delivery[2] == body for delivery in deliveries)
        ask(f"PAUSE {replay}")
        ask(f"RESUME {replay}")
        new_error = (b"again " + LONGEST_CAUSE * 7)[: 64 << 10]
        ask(f"FAIL {deliveries[0][0]} {len(new_error)}", new_error)
        receipt, key, _ = deliveries[1]
        refiled = Client("service").deposit(queue, key, new_error, body)
        assert refiled["message"] == receipt.split(".")[0]
        assert ask(f"STATUS {replay}")["failed"] == "2"
        for receipt, _, _ in deliveries[2:]:
            ask(f"CONFIRM {receipt}")

        ask(f"CANCEL {replay}")
        assert int(ask(f"DISCARD GROUP {group} why")["messages"]) == count - 1 - len(deliveries)


def many_large_replies_at_once():
    """Together these replies are larger than the server's memory, and they're read slowly."""
    ann, body = Client("engineer"), os.urandom(1 << 20)
    for n in range(8 * CLIENTS):
        ann.deposit("orders", n, b"oops", body)

    def slow_client(role):
        client = Client(role)
        read_payload = client.read_payload
        client.read_payload = lambda size: time.sleep(0.05) or read_payload(size)
        return client

    def consume(*_):
        deliveries = slow_client("service").collect("orders", 100)
        assert [delivery[2] for delivery in deliveries] == [body] * 4

    def inspect(index, _):
        engineer = slow_client("engineer")
        engineer.ask(f"SHOW {index + 1}")
        assert (engineer.read_payload(4), engineer.read_payload(len(body))) == (b"oops", body)

    ann.ask("REPLAY 1 sample=1000")
    in_parallel(consume)
    fill_with_long_templates()
    in_parallel(consume)
    in_parallel(inspect)
    assert fields(ann.ask("STATUS 1"))["out"] == str(8 * CLIENTS)


with server_with("128M", "crowd"):
    run(many_large_replies_at_once)

with server_with("128M", "sizes"):
    run(deposit_every_size)

# The restart empties the store's cache, which then grows while the server is full.
with server_with("128M", "sizes"):
    run(recover_every_size_when_full)

with server_with("128M", "ordinary"):
    run(collect_ordinary_bodies_when_full)

with server_with("48M", "small"):
    run(drain_when_full)
