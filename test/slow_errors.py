#!/usr/bin/env python3
"""Times the replies to errors that could hold up the server, each case on a fresh one."""
import time
from concurrent.futures import ThreadPoolExecutor

from harness import Client, fields, run, server_with

LONG_ERROR = b"http://" + b":" * 1_000_000
MAX_SIZE = 1 << 20

# Each has an opening, what fills the error, and an ending.
SLOWEST_SHAPES = [
    (b"http://", b":", b"\xff"),
    (b"http://" + b":" * 500_000, b"aB", b"-timeout"),
    (b"x:", b"\xff", b""),
    (b":" * 99 + b"a-", b"\xff", b"-timeout"),
    (b"code:404://=" * 20, b"\xff", b""),
    (b"timeout:", b"a:", b""),
]


class ImpatientClient(Client):
    def __init__(self):
        super().__init__("engineer")

    def ask(self, line, *payloads):
        began = time.monotonic()
        reply = super().ask(line, *payloads)
        seconds = time.monotonic() - began
        assert seconds < 2, f"{line}: took {seconds:.1f} s"
        return reply


def deposit_and_show():
    ann = ImpatientClient()
    assert ann.deposit("z", 1, LONG_ERROR, b"b") == {"message": "1", "group": "1"}
    kept = LONG_ERROR[:30_000] + b"\n[940007 bytes left out]\n" + LONG_ERROR[-30_000:]
    assert ann.read_payload(fields(ann.ask("SHOW 1"))["error_size"]) == kept


def extend_in_another_queue():
    ann, shop = ImpatientClient(), ImpatientClient()
    ann.deposit("q", 1, b"disk 1 is full", b"b")
    ann.ask("REPLAY 1 lease=10")
    assert ann.collect("q", 1) == [("1.1", "1", b"b")]
    with ThreadPoolExecutor(1) as pool:
        stored = pool.submit(shop.deposit, "z", 2, LONG_ERROR, b"b")
        time.sleep(1)
        assert ann.ask("EXTEND 1.1") == "OK lease=10"
        assert stored.result() == {"message": "2", "group": "2"}

    status = fields(ann.ask("STATUS 1"))
    assert (status["status"], status["out"], status["failed"]) == ("running", "1", "0")


def fail_and_deposit_again():
    ann = ImpatientClient()
    ann.deposit("q", 1, b"disk 1 is full", b"b")
    ann.deposit("q", 2, b"disk 2 is full", b"b")
    ann.ask("REPLAY 1")
    assert len(ann.collect("q", 2)) == 2
    assert ann.ask(f"FAIL 1.1 {len(LONG_ERROR)}", LONG_ERROR) == "OK group=2"
    assert ann.deposit("q", 2, LONG_ERROR, b"b") == {"message": "2", "group": "2"}


def resort():
    ann = ImpatientClient()
    ann.ask("RULE z http")
    for n in range(100):
        ann.deposit("z", n, b"http://" + b":" * 65_000, b"b")

    ann.ask("UNRULE 1")
    assert ann.ask("RESORT z") == "OK moved=100 skipped=0"
    assert len(ann.listing("GROUPS z")) == 1


def colons_before_a_long_name():
    error = b":" * 99 + b"aB" * 524_000 + b"-timeout"
    assert ImpatientClient().deposit("z", 1, error, b"b") == {"message": "1", "group": "1"}


def largest_errors():
    """A byte that isn't UTF-8 is read as three, so those are the slowest."""
    ann = ImpatientClient()
    for n, (opening, filler, ending) in enumerate(SLOWEST_SHAPES):
        error = (opening + filler * MAX_SIZE)[: MAX_SIZE - len(ending)] + ending
        first, _ = [ann.deposit(n, key, b"oops", b"b") for key in [1, 2]]
        ann.ask(f"REPLAY {first['group']}")
        (receipt, _, _), _ = ann.collect(n, 2)
        group = fields(ann.ask(f"FAIL {receipt} {MAX_SIZE}", error))["group"]
        assert [ann.deposit(n, key, error, b"b")["group"] for key in [2, 3]] == [group, group]


for case in [
    deposit_and_show,
    extend_in_another_queue,
    fail_and_deposit_again,
    resort,
    colons_before_a_long_name,
    largest_errors,
]:
    with server_with("1G", case.__name__):
        run(case)
