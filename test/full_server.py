"""Fills the built server's memory, and checks that it can still be emptied."""
import itertools
import os
import time
import uuid

from harness import LONGEST_CAUSE, Client, in_parallel, largest_group

BODY = os.urandom(1 << 20)
FILLER = "f" * 200  # Long names fill the memory with fewer messages.


def fill_with(message_for):
    """Deposits message_for(0), message_for(1) and so on, until they're refused. The store frees its
    buffers now and then, so this goes on until the server has stayed full through a pause."""
    numbers = itertools.count()

    def deposit(_, client):
        stored = 0
        while client.deposit_if_room(*message_for(n := next(numbers))):
            assert n < 1_000_000, "the server never got full"
            stored += 1
        return stored

    while sum(in_parallel(deposit)) > 0:
        time.sleep(0.5)


def fill_with_long_templates():
    """Each deposit makes a template of the largest size, in a queue of its own."""
    fill_with(lambda _: (uuid.uuid4(), "key", LONGEST_CAUSE, b""))


def fill_with_small_messages():
    """These are all in one group, of the queue FILLER."""
    fill_with(lambda n: (FILLER, f"{n:0200}", b"oops", b"x" * 300))


def fill_cache():
    """FIND reads each of the small messages from the disk, and the store keeps what it can in its
    cache. That takes up memory that a full server would otherwise have to spare."""
    Client("engineer").ask(f"FIND {FILLER} oops")


def deposit_big():
    """These have to be the server's first messages."""
    for n in range(8):
        assert Client("service").deposit("big", n, b"disk 1 broke", BODY)["group"] == "1"


def collect_big():
    Client("engineer").ask("REPLAY 1")
    deliveries = Client("service").collect("big", 5)
    assert [delivery[2] for delivery in deliveries] == [BODY] * 4
    return deliveries


def deposit_largest(index, client):
    """Each client deposits five of the largest messages, which is the most that a COLLECT holds."""
    for n in range(5):
        client.deposit("largest", f"{index}-{n}", b"x" * (64 << 10), BODY[1:])


def collect_largest_all_at_once():
    fill_cache()
    Client("engineer").ask(f"REPLAY {largest_group('largest')} sample=1000")
    for deliveries in in_parallel(lambda _, client: client.collect("largest", 100)):
        assert [delivery[2] for delivery in deliveries] == [BODY[1:]] * 5
