#!/usr/bin/env python3
"""Runs FIND and RESORT on the built server: killed partway, at its limits, and when it's full."""
import os
import time
from concurrent.futures import ThreadPoolExecutor

from full_server import fill_with_long_templates
from harness import CLIENTS, Client, fields, in_parallel, own_cause_at_end, run, server_with

MESSAGES = 50_000
LONGEST_KEPT = b"x" * (64 << 10)


def group_sizes(queue):
    lines = Client("engineer").listing(f"GROUPS {queue}")
    return {fields(line)["group"]: int(fields(line)["messages"]) for line in lines}


def while_serving(request):
    """Returns the first line of the reply. Another client reads and writes until that comes."""
    other = Client("engineer")
    with ThreadPoolExecutor(1) as pool:
        began = time.monotonic()
        reply, longest = pool.submit(Client("engineer").ask, request), 0
        while not reply.done():
            asked = time.monotonic()
            other.ask(f"UNRULE {fields(other.ask('RULE other text'))['rule']}")
            assert other.collect("other", 1) == []
            longest = max(longest, time.monotonic() - asked)

    took = time.monotonic() - began
    print(f"  {request[:30]}: {took:.2f} s, and the longest wait was {longest:.2f} s")
    assert longest < max(took / 2, 2)
    return reply.result()


def deposit_two_causes():
    def deposit(first, client):
        for n in range(first + 1, MESSAGES + 1, CLIENTS):
            error = f"upstream returned {429 if n % 2 else 500} for request r{n}"
            client.deposit("q", f"k{n}", error.encode(), f"b{n}".encode())

    in_parallel(deposit)
    assert while_serving("FIND q returned 429") == "OK 1 groups=1 matches=25000"


def begin_resort():
    """The server is killed as soon as another client sees that some messages have moved."""
    ann, watcher = Client("engineer"), Client("engineer")
    ann.ask("RULE q returned 429")
    ann.send("RESORT q")
    deadline = time.monotonic() + 60
    while len(watcher.listing("GROUPS q")) < 2:
        assert time.monotonic() < deadline


def finish_resort():
    sizes = group_sizes("q")
    assert sum(sizes.values()) == MESSAGES and 0 < sizes["2"] < 25_000, sizes
    assert while_serving("RESORT q") == f"OK moved={25_000 - sizes['2']} skipped=0"
    assert group_sizes("q") == {"1": 25_000, "2": 25_000}


def deposit_the_hardest():
    """One queue has the largest letters, and two have more of the longest causes than they may
    have templates. All begin in a rule's group."""
    ann, body = Client("engineer"), os.urandom(1 << 20)
    ann.ask("RULE large x")
    ann.ask("RULE noisy w")
    ann.ask("RULE noisy2 w")
    for n in range(150):
        ann.deposit("large", n, LONGEST_KEPT, body if n < 100 else b"")

    def deposit(first, client):
        for n in range(first, 1_100, CLIENTS):
            for queue in ["noisy", "noisy2"]:
                client.deposit(queue, n, own_cause_at_end(n), b"")

    in_parallel(deposit)


def remove_rules(queue):
    ann = Client("engineer")
    for line in ann.listing(f"RULES {queue}"):
        ann.ask(f"UNRULE {fields(line)['rule']}")


def find_when_full():
    """These searches take turns for the memory that's left, and so does a consumer."""
    ann = Client("engineer")
    replay = fields(ann.ask(f"REPLAY {min(group_sizes('large'))} sample=100"))["replay"]
    with ThreadPoolExecutor(1) as pool:
        replies = pool.submit(in_parallel, lambda *_: Client("engineer").ask("FIND large x"))
        held = [delivery for _ in range(5) for delivery in Client("service").collect("large", 100)]

    assert set(replies.result()) == {"OK 1 groups=1 matches=150"} and len(held) == 20
    for receipt, _, _ in held:
        ann.ask(f"FAIL {receipt} {len(LONGEST_KEPT)}", LONGEST_KEPT)
    assert fields(ann.ask(f"STATUS {replay}"))["status"] == "halted"
    assert while_serving(f"FIND large {'x' * 200}") == "OK 1 groups=1 matches=150"


def resort_when_full():
    """Each of these rules nearly matches at every byte of an error."""
    remove_rules("large")
    for n in range(100):
        Client("engineer").ask(f"RULE large {'x' * (50 + n)}y{'x' * (149 - n)}")
    assert while_serving("RESORT large") == "OK moved=150 skipped=0"


def resort_with_no_room_for_templates():
    """A queue's longest templates don't fit. RESORT has to stop while there's still the memory to
    look at messages and to make room, and then carry on."""

    def ask(line):
        return Client("engineer").ask(line)

    def stop_partway(queue):
        remove_rules(queue)
        assert Client("engineer").try_ask(f"RESORT {queue}") == "unsure"

    stop_partway("noisy")
    groups = int(fields(ask("FIND noisy Error"))["groups"])
    assert groups > 50 and len(group_sizes("noisy")) == min(groups, 100)
    assert ask("FIND large x") == "OK 1 groups=1 matches=150"
    [large] = group_sizes("large")
    first = fields(Client("engineer").listing(f"MESSAGES {large}")[0])["message"]
    assert fields(ask(f"SHOW {first}"))["body_size"] == str(1 << 20)
    assert fields(ask(f"DISCARD GROUP {large} why"))["messages"] == "150"

    ask("RULE noisy w")
    assert ask("RESORT noisy") == "OK moved=1100 skipped=0"
    stop_partway("noisy2")


def resort_with_room_for_templates():
    remove_rules("noisy")
    assert while_serving("RESORT noisy") == "OK moved=1100 skipped=0"
    assert while_serving("FIND noisy Error") == "OK 100 groups=1001 matches=1100"
    assert fields(while_serving("RESORT noisy2"))["skipped"] == "0"
    assert while_serving("FIND noisy2 Error") == "OK 100 groups=1001 matches=1100"


def find_beside_resort_when_full():
    """FIND keeps the rows that it began with, while RESORT replaces them."""
    Client("engineer").ask("RULE q upstream")
    with ThreadPoolExecutor(1) as pool:
        reply = pool.submit(Client("engineer").ask, "RESORT q")
        while not reply.done():
            ann = Client("engineer")
            groups = [fields(line) for line in ann.listing("FIND q upstream")]
            assert all(group["matches"] == group["messages"] for group in groups)
            assert sum(int(group["matches"]) for group in groups) == MESSAGES

    assert reply.result() == f"OK moved={MESSAGES} skipped=0"


with server_with("128M", "data"):
    run(deposit_two_causes)
    run(begin_resort)

with server_with("128M", "data"):
    run(finish_resort)
    run(deposit_the_hardest)

# The restart empties the store's cache, which then grows while the server is full.
with server_with("128M", "data"):
    for step in [
        fill_with_long_templates,
        find_when_full,
        find_beside_resort_when_full,
        resort_when_full,
        resort_with_no_room_for_templates,
    ]:
        run(step)

with server_with("512M", "data"):
    run(resort_with_room_for_templates)
