#!/usr/bin/env python3
"""Takes the built server through SPEC.md's incident, and then through its limits."""
import os
import random
import time
import uuid

from harness import (
    CLIENTS, Client, fields, in_parallel, largest_group, own_cause_at_end, run, start_server,
)

MESSAGES = 50_000


def body_of(n):
    return random.Random(n).randbytes(500)


def error_of(n):
    """Seven in ten messages have the first cause, and one in ten has each of the others."""
    name = random.Random(n).choice(["ann", "bo", "r2d2", "cy", "dee"])
    if n % 10 == 0:
        return f"user {name} not found in region eu-{n % 7}"
    if n % 10 == 1:
        return f"POST https://bank.test/pay/{n} returned HTTP 503 after {n % 900}ms"
    if n % 10 == 2:
        return f"POST https://bank.test/pay/{n} returned HTTP 402 after {n % 900}ms"
    frames = "\n\tat shop.Orders.total(Orders.java:88)" * (1 + n % 5)
    return f"java.lang.NullPointerException: order {uuid.UUID(int=n)} has no price{frames}"


def deposit_incident():
    def deposit(first, client):
        for n in range(first, MESSAGES, CLIENTS):
            client.deposit("orders", n, error_of(n).encode(), body_of(n))

    in_parallel(deposit)


def check_causes():
    groups = Client("engineer").listing("GROUPS orders")
    assert {line.split(" cause=")[1]: fields(line)["messages"] for line in groups} == {
        "java.lang.NullPointerException: order <*> has no price": "35000",
        "user <*> not found in region <*>": "5000",
        "POST <*> returned HTTP 503 after <*>": "5000",
        "POST <*> returned HTTP 402 after <*>": "5000",
    }, groups


def replay_largest_group():
    """The fix works, apart from for seven messages, whose new cause the engineer accepts."""
    ann = Client("engineer")
    group = largest_group("orders")
    replay = fields(ann.ask(f"REPLAY {group} max_batch=10000"))["replay"]

    def consume(index, client):
        keys, watcher = [], Client("engineer")
        while True:
            deliveries = client.collect("orders", 100)
            for receipt, key, body in deliveries:
                assert body == body_of(int(key))
                keys.append(int(key))
                if int(key) % 7_500 == 3:
                    error = f"currency of order {key} is unsupported".encode()
                    client.ask(f"FAIL {receipt} {len(error)}", error)
                else:
                    client.ask(f"CONFIRM {receipt}")
            if not deliveries:
                status = fields(watcher.ask(f"STATUS {replay}"))
                if status["status"] not in ("running", "paused"):
                    return keys
                if status["status"] == "paused" and index == 0:
                    watcher.ask(f"RESUME {replay} accept={status['causes'].split(':')[0]}")
                time.sleep(0.05)

    handed_out = sorted(key for keys in in_parallel(consume) for key in keys)
    assert handed_out == [n for n in range(MESSAGES) if n % 10 > 2]
    status = fields(ann.ask(f"STATUS {replay}"))
    assert (status["status"], status["confirmed"], status["failed"]) == ("finished", "34993", "7")


def discard_the_rest():
    ann = Client("engineer")
    groups = [fields(line)["group"] for line in ann.listing("GROUPS orders")]
    counts = [fields(ann.ask(f"DISCARD GROUP {id} refunded"))["messages"] for id in groups]
    assert counts == ["5000", "5000", "5000", "7"], counts
    assert ann.listing("QUEUES") == []
    assert [fields(line)["messages"] for line in ann.listing("DISCARDS")] == counts[::-1]


def largest_messages():
    ann, body, error = Client("engineer"), os.urandom(1 << 20), b"'" * (64 << 10)
    stored = [ann.deposit("q" * 200, f"{n:0200}", error, body) for n in range(30)]
    shown = fields(ann.ask(f"SHOW {stored[0]['message']}"))
    assert ann.read_payload(shown["error_size"]) == error
    assert ann.read_payload(shown["body_size"]) == body

    replay = fields(ann.ask(f"REPLAY {shown['group']} sample=10000 max_batch=10000"))["replay"]
    deliveries = ann.collect("q" * 200, 10_000)
    assert [delivery[2] for delivery in deliveries] == [body] * 4
    for receipt, _, _ in deliveries:
        ann.ask(f"FAIL {receipt} {len(error)}", error)
    ann.ask(f"CANCEL {replay}")
    assert fields(ann.ask(f"DISCARD GROUP {shown['group']} {'x' * 1000}"))["messages"] == "30"


def most_causes():
    def deposit(first, client):
        for n in range(first, 1_100, CLIENTS):
            client.deposit("noisy", n, own_cause_at_end(n), b"")

    in_parallel(deposit)
    ann = Client("engineer")
    assert ann.listing("QUEUES") == ["queue=noisy messages=1100 groups=1001"]
    assert ann.listing("GROUPS noisy")[0].endswith(" messages=100 replay=none cause=(unsorted)")


server = start_server()
try:
    run(deposit_incident)
    server.kill()
    server.wait()
    server = start_server()
    for step in [
        check_causes,
        replay_largest_group,
        discard_the_rest,
        largest_messages,
        most_causes,
    ]:
        run(step)
    server.terminate()
    assert server.wait(30) == 0
finally:
    server.kill()
