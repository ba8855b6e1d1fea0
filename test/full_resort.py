#!/usr/bin/env python3
"""Has RESORT make all the groups that it will on a full server, and then collects from that."""
from full_server import (
    FILLER, collect_big, collect_largest_all_at_once, deposit_big, deposit_largest, fill_cache,
    fill_with_small_messages,
)
from harness import (
    CLIENTS, LONG_ENDING, Client, fields, in_parallel, largest_group, own_cause, run, server_with,
)


def deposit_causes(queue, ending, count=1_000):
    """Each needs a template of its own, once the rule that takes them has gone."""
    ann = Client("engineer")
    rule = fields(ann.ask(f"RULE {queue} www"))["rule"]

    def deposit(first, client):
        for n in range(first, count, CLIENTS):
            client.deposit(queue, n, own_cause(n, ending), b"")

    in_parallel(deposit)
    ann.ask(f"UNRULE {rule}")


def resort(queue):
    return Client("engineer").try_ask(f"RESORT {queue}")


def collect_after_long_templates():
    deposit_big()
    deposit_causes("a", LONG_ENDING)
    deposit_causes("b", LONG_ENDING)
    fill_with_small_messages()
    assert [resort("a"), resort("b")] == ["unsure", "full"]

    assert not any("(unsorted)" in line for line in Client("engineer").listing("GROUPS a"))
    deliveries = collect_big()
    assert Client("service").ask(f"EXTEND {deliveries[0][0]}") == "OK lease=300"


def stay_stopped_after_restart():
    """A restart may leave some memory free, so the server is first made full with its cache."""
    fill_cache()
    assert resort("a") == "full"


def carry_on_once_there_is_room():
    ann = Client("engineer")
    ann.ask(f"DISCARD GROUP {largest_group(FILLER)} why")
    assert resort("a").endswith(" skipped=0")
    assert ann.ask("FIND a Error") == "OK 100 groups=1000 matches=1000"


def make_short_templates():
    deposit_big()
    deposit_causes("a", " www")
    deposit_causes("c", " www")
    fill_with_small_messages()
    assert resort("a") == "OK moved=1000 skipped=0"
    fill_cache()
    assert resort("c") == "OK moved=1000 skipped=0"


def deposit_the_worst():
    """Each client has a queue that needs 100 long templates, and one for 100 rules' groups."""

    def deposit(index, _):
        ann = Client("engineer")
        for n in range(100):
            ann.deposit(f"{index:0200}", n, f"{n:0200}".encode(), b"")
        for n in range(100):
            ann.ask(f"RULE {index:0200} {n:0200}")
        deposit_largest(index, ann)

    in_parallel(deposit)
    for index in range(CLIENTS):
        deposit_causes(f"long{index}", LONG_ENDING, 100)


def resort_all_at_once():
    for queue_name in ["long{}", "{:0200}"]:
        replies = in_parallel(lambda index, _: resort(queue_name.format(index)))
        assert "full" in replies and set(replies) <= {"full", "unsure", "OK moved=100 skipped=0"}


with server_with("128M", "long"):
    run(collect_after_long_templates)

with server_with("128M", "long"):
    run(stay_stopped_after_restart)
    run(carry_on_once_there_is_room)

with server_with("128M", "short"):
    run(make_short_templates)

with server_with("128M", "worst"):
    run(deposit_the_worst)

# The restart empties the store's cache, which then grows while the server is full.
with server_with("128M", "worst"):
    for step in [fill_with_small_messages, resort_all_at_once, collect_largest_all_at_once]:
        run(step)
