#!/usr/bin/env python3
"""Reports failures with new causes to a full server, and then collects from that."""
import os

from harness import Client, fields, fill, own_cause, run, server_with

BODY = os.urandom(1 << 20)


def fail_with_long_causes():
    ann = Client("engineer")
    for n in range(8):
        ann.deposit("big", n, b"disk 1 broke", BODY)
    for queue in "abcd":
        for n in range(1_000):
            ann.deposit(queue, n, b"disk 1 broke", b"small")

    fill()
    receipts = []
    for group, queue in enumerate("abcd", 2):
        ann.ask(f"REPLAY {group} sample=1000 failure_limit=2000")
        receipts += [delivery[0] for _ in range(10) for delivery in ann.collect(queue, 100)]

    for n, receipt in enumerate(receipts):
        ann.ask(f"FAIL {receipt} {len(own_cause(n))}", own_cause(n))

    assert [fields(ann.ask(f"STATUS {replay}"))["failed"] for replay in "1234"] == ["1000"] * 4
    assert ann.listing("GROUPS d")[0].endswith(" cause=(unsorted)")
    ann.ask("REPLAY 1")
    assert [delivery[2] for delivery in Client("service").collect("big", 5)] == [BODY] * 4


with server_with("128M", "long"):
    run(fail_with_long_causes)
