"""Starts the built server and talks to it, for the scripts beside this file."""
import itertools
import os
import socket
import subprocess
import time
import uuid
from concurrent.futures import ThreadPoolExecutor
from contextlib import contextmanager

PORT = int(os.environ["PORT"])
TOKENS = {"service": "service-token-for-tests", "engineer": "engineer-token-for-tests"}
CLIENTS = 50
LONGEST_CAUSE = (b"w" * 100 + b" ") * 100
FILLER = "f" * 200  # Long names fill the memory with fewer messages.
LONG_ENDING = f" {'w' * 100}" * 99


def launch(folder, port=PORT, **settings):
    return subprocess.Popen(
        [os.environ["PROGRAM"], "--listen", f"127.0.0.1:{port}", "--data", folder],
        env={
            **os.environ,
            "SERVICE_TOKENS": f"shop:{TOKENS['service']}",
            "ENGINEER_TOKENS": f"ann:{TOKENS['engineer']}",
            **settings,
        },
        stdout=subprocess.PIPE,
    )


def start_server(folder="data", **settings):
    server = launch(folder, **settings)
    assert server.stdout.readline().startswith(b"listening on ")
    return server


@contextmanager
def server_with(memory, folder):
    server = start_server(folder, STET_MEMORY=memory)
    try:
        yield server
    finally:
        server.kill()
        server.wait()


def fields(line):
    return dict(word.split("=", 1) for word in line.split() if "=" in word)


class Client:
    def __init__(self, role):
        self.socket = socket.create_connection(("127.0.0.1", PORT), timeout=120)
        self.input = self.socket.makefile("rb")
        self.ask(f"AUTH {role} {TOKENS[role]}")

    def read_line(self):
        return self.input.readline().decode().rstrip("\n")

    def read_payload(self, size):
        return self.input.read(int(size) + 1)[:-1]

    def ask(self, line, *payloads):
        self.socket.sendall(b"\n".join([line.encode(), *payloads, b""]))
        reply = self.read_line()
        assert reply.startswith("OK"), f"{line}: {reply}"
        return reply

    def listing(self, line):
        return [self.read_line() for _ in range(int(self.ask(line).split()[1]))]

    def deposit(self, queue, key, error, body):
        return fields(self.ask(f"DEPOSIT {queue} {key} {len(error)} {len(body)}", error, body))

    def collect(self, queue, count):
        deliveries = []
        for _ in range(int(self.ask(f"COLLECT {queue} {count}").split()[1])):
            header = fields(self.read_line())
            body = self.read_payload(header["body_size"])
            deliveries.append((header["receipt"], header["key"], body))
        return deliveries


def in_parallel(work):
    with ThreadPoolExecutor(CLIENTS) as pool:
        return list(pool.map(lambda i: work(i, Client("service")), range(CLIENTS)))


def fill_for_good():
    """Each deposit makes a template of the largest size, in a queue of its own. The store frees
    its buffers now and then, so this goes on until the server has stayed full through a pause."""

    def fill(_, client):
        for stored in itertools.count():
            try:
                client.deposit(uuid.uuid4(), "key", LONGEST_CAUSE, b"")
            except AssertionError as rejection:
                assert ": ERR full " in str(rejection)
                return stored

    while sum(in_parallel(fill)) > 0:
        time.sleep(0.5)


def fill():
    keys = itertools.count()

    def deposit(_, client):
        for stored in itertools.count():
            try:
                client.deposit(FILLER, f"{next(keys):0200}", b"oops", b"x" * 300)
            except AssertionError as rejection:
                assert ": ERR full " in str(rejection)
                return stored

    while sum(in_parallel(deposit)) > 0:
        time.sleep(0.5)


def fill_cache():
    Client("engineer").ask(f"FIND {FILLER} oops")


def largest_group(queue):
    return fields(Client("engineer").listing(f"GROUPS {queue}")[0])["group"]


def own_cause(n, ending=LONG_ENDING):
    """Its first word, such as bzczError, keeps it apart from any other number's."""
    name = "".join(f"{chr(ord('b') + int(digit))}z" for digit in str(n))
    return f"{name}Error{ending}".encode()


def run(step):
    began = time.monotonic()
    step()
    print(f"{step.__name__}: {time.monotonic() - began:.1f} s", flush=True)
