#!/usr/bin/env python3
"""Runs README.md's examples on the built server, in order, and expects the replies shown."""
import socket
from pathlib import Path

from harness import PORT, start_server

README = Path(__file__).resolve().parent.parent / "README.md"


def code_blocks():
    for paragraph in README.read_text().split("\n\n"):
        if paragraph.startswith("    "):
            yield [line.removeprefix("    ") for line in paragraph.splitlines()]


setup, *examples = code_blocks()
tokens = dict(line.split()[1].split("=") for line in setup if line.startswith("export "))
assert examples

server = start_server(**tokens)
try:
    connection = socket.create_connection(("127.0.0.1", PORT), timeout=60)
    replies = connection.makefile()
    for line in [line for example in examples for line in example]:
        if line.startswith("> "):
            connection.sendall(f"{line.removeprefix('> ')}\n".encode())
        else:
            reply = replies.readline().rstrip("\n")
            assert reply == line, f"README.md shows {line!r}, and the server said {reply!r}"

    connection.shutdown(socket.SHUT_WR)
    assert replies.read() == ""
finally:
    server.kill()
