#!/usr/bin/env python3
"""Sends the largest requests to a full server, with the errors that are hardest to sort."""
from full_server import BODY, fill_with_long_templates
from harness import CLIENTS, Client, fields, in_parallel, run, server_with

SIZE = 1 << 20

# These make the most lines, words or parts of a name, in a quotation and out of one.
PIECES = [b"x", b"\n", b"a\n", b" ", b"a ", b"aB", b"a-", b'"', b":1", b"\xff", b"\xff\n", b"\xff-"]

# These make the most colons, statuses and exceptions.
PIECES += [b":", b"a:", b"x1:", b"status-404-", b' File "a", line 1\na\n', b"+-+- 1 -\n|a\n"]
ERRORS = [end + (piece * SIZE)[: SIZE - 2] + end for piece in PIECES for end in [b"'", b"x"]]
MESSAGES = len(ERRORS) + 2 * CLIENTS


def error_of(n):
    return ERRORS[n % len(ERRORS)]


def report_failure(client, n, way):
    if way == "FAIL":
        client.ask(f"FAIL {n}.1 {SIZE}", error_of(n))
    else:
        assert client.deposit("orders", n, error_of(n), BODY)["message"] == str(n)


def hand_out():
    ann = Client("engineer")
    for n in range(1, MESSAGES + 1):
        ann.deposit("orders", n, b"oops", BODY)

    ann.ask(f"REPLAY 1 sample={MESSAGES} failure_limit=1000 lease=3600")
    while ann.collect("orders", 100):
        pass


def fail_one_at_a_time():
    """Each comes on a new connection, since the runtime is strictest with those."""
    for n in range(2 * CLIENTS + 1, MESSAGES + 1):
        report_failure(Client("service"), n, "FAIL" if n % 4 < 2 else "DEPOSIT")


def fail_all_at_once():
    in_parallel(lambda i, client: report_failure(client, 1 + i, "FAIL"))
    in_parallel(lambda i, client: report_failure(client, 1 + CLIENTS + i, "DEPOSIT"))


def refuse_new_messages():
    in_parallel(lambda n, client: client.deposit_if_room("new", n, error_of(n), BODY))


def check_what_was_kept():
    ann = Client("engineer")
    status = fields(ann.ask("STATUS 1"))
    assert (status["out"], status["failed"]) == ("0", str(MESSAGES))
    for n in range(1, MESSAGES + 1):
        shown, error = fields(ann.ask(f"SHOW {n}")), error_of(n)
        kept = error[:30_000] + b"\n[988576 bytes left out]\n" + error[-30_000:]
        assert ann.read_payload(shown["error_size"]) == kept
        assert ann.read_payload(shown["body_size"]) == BODY


with server_with("128M", "data"):
    run(hand_out)

# The restart empties the store's cache, which then grows while the server is full.
with server_with("128M", "data"):
    for step in [
        fill_with_long_templates,
        fail_one_at_a_time,
        fail_all_at_once,
        refuse_new_messages,
        check_what_was_kept,
    ]:
        run(step)
