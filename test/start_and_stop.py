#!/usr/bin/env python3
"""Starts the built server in ways that it has to refuse, and restores it from a backup."""
import shutil

from harness import PORT, TOKENS, Client, fields, launch, run, server_with


def exit_code_of(server):
    try:
        return server.wait(60)
    finally:
        server.kill()


def stop(server):
    server.terminate()
    assert exit_code_of(server) == 0


def refuse_one_token_for_both_roles():
    assert exit_code_of(launch("tokens", SERVICE_TOKENS=f"shop:{TOKENS['engineer']}")) == 2


def refuse_data_that_is_in_use():
    with server_with("128M", "in_use"):
        assert exit_code_of(launch("in_use", port=PORT + 1)) == 3
        assert Client("engineer").deposit("q", 1, b"oops", b"b") == {"message": "1", "group": "1"}


def restore_a_backup():
    with server_with("128M", "data") as server:
        Client("engineer").deposit("q", 1, b"oops", b"b")
        stop(server)

    shutil.copytree("data", "backup")
    with server_with("128M", "data") as server:
        ann = Client("engineer")
        assert ann.deposit("q", 2, b"oops", b"b")["message"] == "2"
        ann.ask("DISCARD MESSAGE 1 why")
        stop(server)

    with server_with("128M", "backup"):
        ann = Client("engineer")
        shown = fields(ann.ask("SHOW 1"))
        assert shown["state"] == "waiting"
        assert ann.read_payload(shown["error_size"]) == b"oops"
        assert ann.read_payload(shown["body_size"]) == b"b"
        assert ann.try_ask("SHOW 2") == "missing"
        assert ann.ask("DISCARDS") == "OK 0"


for case in [refuse_one_token_for_both_roles, refuse_data_that_is_in_use, restore_a_backup]:
    run(case)
