#!/usr/bin/env python3
"""Has RESORT make all the groups that it will on a full server, and then collects from that."""
import os

from harness import (
    CLIENTS, FILLER, LONG_ENDING, Client, fields, fill, fill_cache, in_parallel, largest_group,
    own_cause, run, server_with,
)

BODY = os.urandom(1 << 20)


def deposit_big():
    for n in range(8):
        assert Client("service").deposit("big", n, b"disk 1 broke", BODY)["group"] == "1"


def deposit_causes(queue, ending, count=1_000):
    """Each needs a template of its own, once the rule that takes them has gone."""
    ann = Client("engineer")
    rule = fields(ann.ask(f"RULE {queue} www"))["rule"]

    def deposit(first, client):
        for n in range(first, count, CLIENTS):
            client.deposit(queue, n, own_cause(n, ending), b"")

    in_parallel(deposit)
    ann.ask(f"UNRULE {rule}")


def resort(queue):
    """Returns the reply, or just the word that names its rejection."""
    ann = Client("engineer")
    ann.socket.sendall(f"RESORT {queue}\n".encode())
    reply = ann.read_line()
    return reply.split()[1] if reply.startswith("ERR ") else reply


def collect_after_long_templates():
    deposit_big()
    deposit_causes("a", LONG_ENDING)
    deposit_causes("b", LONG_ENDING)
    fill()
    assert [resort("a"), resort("b")] == ["unsure", "full"]

    ann = Client("engineer")
    assert not any("(unsorted)" in line for line in ann.listing("GROUPS a"))
    ann.ask("REPLAY 1")
    deliveries = Client("service").collect("big", 5)
    assert [delivery[2] for delivery in deliveries] == [BODY] * 4
    assert Client("service").ask(f"EXTEND {deliveries[0][0]}") == "OK lease=300"


def stay_stopped_after_restart():
    """A restart may leave some memory free, so the server is first made full with its cache."""
    fill_cache()
    assert resort("a") == "full"


def carry_on_once_there_is_room():
    ann = Client("engineer")
    ann.ask(f"DISCARD GROUP {largest_group(FILLER)} why")
    assert resort("a").endswith(" skipped=0")
    assert ann.ask("FIND a Error") == "OK 100 groups=1000 matches=1000"


def make_short_templates():
    deposit_big()
    deposit_causes("a", " www")
    deposit_causes("c", " www")
    fill()
    assert resort("a") == "OK moved=1000 skipped=0"
    fill_cache()
    assert resort("c") == "OK moved=1000 skipped=0"


def deposit_the_worst():
    """Each client has a queue that needs 100 long templates, and one that needs 100 rules' groups.
    Five of the largest messages are the most that a COLLECT holds."""

    def deposit(index, _):
        ann = Client("engineer")
        for n in range(100):
            ann.deposit(f"{index:0200}", n, f"{n:0200}".encode(), b"")
        for n in range(100):
            ann.ask(f"RULE {index:0200} {n:0200}")
        for n in range(5):
            ann.deposit("largest", f"{index}-{n}", b"x" * (64 << 10), BODY[1:])

    in_parallel(deposit)
    for index in range(CLIENTS):
        deposit_causes(f"long{index}", LONG_ENDING, 100)


def resort_all_at_once():
    for queue_name in ["long{}", "{:0200}"]:
        replies = in_parallel(lambda index, _: resort(queue_name.format(index)))
        assert "full" in replies and set(replies) <= {"full", "unsure", "OK moved=100 skipped=0"}


def collect_all_at_once():
    fill_cache()
    Client("engineer").ask(f"REPLAY {largest_group('largest')} sample=1000")
    for deliveries in in_parallel(lambda _, client: client.collect("largest", 100)):
        assert [delivery[2] for delivery in deliveries] == [BODY[1:]] * 5


with server_with("128M", "long"):
    run(collect_after_long_templates)

with server_with("128M", "long"):
    run(stay_stopped_after_restart)
    run(carry_on_once_there_is_room)

with server_with("128M", "short"):
    run(make_short_templates)

with server_with("128M", "worst"):
    run(deposit_the_worst)

# The restart empties the store's cache, which then grows while the server is full.
with server_with("128M", "worst"):
    for step in [fill, resort_all_at_once, collect_all_at_once]:
        run(step)
