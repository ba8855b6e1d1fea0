#!/usr/bin/env python3
"""Reports failures with new causes to a full server, and then collects from that."""
import random

from full_server import (
    collect_big, collect_largest_all_at_once, deposit_big, deposit_largest,
    fill_with_small_messages,
)
from harness import CLIENTS, Client, fields, in_parallel, own_cause, run, server_with

PER_QUEUE = 100


def fail_with_long_causes():
    ann = Client("engineer")
    deposit_big()
    for queue in "abcd":
        for n in range(1_000):
            ann.deposit(queue, n, b"disk 1 broke", b"small")

    fill_with_small_messages()
    receipts = []
    for group, queue in enumerate("abcd", 2):
        ann.ask(f"REPLAY {group} sample=1000 failure_limit=2000")
        receipts += [delivery[0] for _ in range(10) for delivery in ann.collect(queue, 100)]

    for n, receipt in enumerate(receipts):
        ann.ask(f"FAIL {receipt} {len(own_cause(n))}", own_cause(n))

    assert [fields(ann.ask(f"STATUS {replay}"))["failed"] for replay in "1234"] == ["1000"] * 4
    assert ann.listing("GROUPS d")[0].endswith(" cause=(unsorted)")
    collect_big()


def drawn_error(rng, n):
    """It's of any size, and its cause is usually new."""
    word_count, word_size = rng.choice([(1, 3), (20, 8), (99, 1), (99, 100), (99, 100), (99, 600)])
    return own_cause(n if rng.random() < 0.9 else 0, f" {'w' * word_size}" * word_count)


def hand_out_from_many_queues():
    """Each client has a queue."""

    def hand_out(index, client):
        for n in range(PER_QUEUE):
            group = client.deposit(f"{index:0200}", n, b"oops", b"small")["group"]
        deposit_largest(index, client)

        Client("engineer").ask(f"REPLAY {group} sample={PER_QUEUE} failure_limit=1000 lease=3600")
        return client.collect(f"{index:0200}", PER_QUEUE)

    held.extend(in_parallel(hand_out))


def fail_in_every_way_at_once():
    def report(index, client):
        rng = random.Random(index)
        for receipt, key, body in held[index]:
            error = drawn_error(rng, int(key))
            if rng.random() < 0.5:
                client.ask(f"FAIL {receipt} {len(error)}", error)
            else:
                client.deposit(f"{index:0200}", key, error, body)

    in_parallel(report)
    replays = [fields(line) for line in Client("engineer").listing("REPLAYS")]
    assert [(it["failed"], it["out"]) for it in replays] == [(str(PER_QUEUE), "0")] * CLIENTS


with server_with("128M", "long"):
    run(fail_with_long_causes)

held = []
with server_with("128M", "drawn"):
    run(hand_out_from_many_queues)

# The restart empties the store's cache, which then grows while the server is full.
with server_with("128M", "drawn"):
    for step in [fill_with_small_messages, fail_in_every_way_at_once, collect_largest_all_at_once]:
        run(step)
