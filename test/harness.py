"""Starts the built server and talks to it, for the scripts beside this file."""
import os
import socket
import subprocess
import time
from concurrent.futures import ThreadPoolExecutor
from contextlib import contextmanager

PORT = int(os.environ["PORT"])
TOKENS = {"service": "service-token-for-tests", "engineer": "engineer-token-for-tests"}
CLIENTS = 50
LONGEST_CAUSE = (b"w" * 100 + b" ") * 100
LONG_ENDING = f" {'w' * 100}" * 99


def launch(folder, port=PORT, **settings):
    return subprocess.Popen(
        [os.environ["PROGRAM"], "--listen", f"127.0.0.1:{port}", "--data", folder],
        env={
            **os.environ,
            "SERVICE_TOKENS": f"shop:{TOKENS['service']}",
            "ENGINEER_TOKENS": f"ann:{TOKENS['engineer']}",
            **settings,
        },
        stdout=subprocess.PIPE,
    )


def start_server(folder="data", **settings):
    server = launch(folder, **settings)
    assert server.stdout.readline().startswith(b"listening on ")
    return server


@contextmanager
def server_with(memory, folder):
    server = start_server(folder, STET_MEMORY=memory)
    try:
        yield server
    finally:
        server.kill()
        server.wait()


def fields(line):
    return dict(word.split("=", 1) for word in line.split() if "=" in word)


def deposit_request(queue, key, error, body):
    return f"DEPOSIT {queue} {key} {len(error)} {len(body)}", error, body


class Client:
    def __init__(self, role):
        self.socket = socket.create_connection(("127.0.0.1", PORT), timeout=120)
        self.input = self.socket.makefile("rb")
        self.ask(f"AUTH {role} {TOKENS[role]}")

    def read_line(self):
        return self.input.readline().decode().rstrip("\n")

    def read_payload(self, size):
        return self.input.read(int(size) + 1)[:-1]

    def send(self, line, *payloads):
        self.socket.sendall(b"\n".join([line.encode(), *payloads, b""]))

    def try_ask(self, line, *payloads):
        """Returns the reply's first line, or just the word that names its rejection."""
        self.send(line, *payloads)
        reply = self.read_line()
        return reply.split()[1] if reply.startswith("ERR ") else reply

    def ask(self, line, *payloads):
        """Returns the reply's first line, which has to be OK."""
        reply = self.try_ask(line, *payloads)
        assert reply.startswith("OK"), f"{line}: {reply}"
        return reply

    def listing(self, line):
        return [self.read_line() for _ in range(int(self.ask(line).split()[1]))]

    def deposit(self, queue, key, error, body):
        return fields(self.ask(*deposit_request(queue, key, error, body)))

    def deposit_if_room(self, queue, key, error, body):
        """Returns whether the message was taken. Any rejection but `full` is a failure."""
        reply = self.try_ask(*deposit_request(queue, key, error, body))
        assert reply == "full" or reply.startswith("OK"), f"DEPOSIT {queue} {key}: {reply}"
        return reply != "full"

    def collect(self, queue, count):
        deliveries = []
        for _ in range(int(self.ask(f"COLLECT {queue} {count}").split()[1])):
            header = fields(self.read_line())
            body = self.read_payload(header["body_size"])
            deliveries.append((header["receipt"], header["key"], body))
        return deliveries


def in_parallel(work):
    with ThreadPoolExecutor(CLIENTS) as pool:
        return list(pool.map(lambda i: work(i, Client("service")), range(CLIENTS)))


def largest_group(queue):
    return fields(Client("engineer").listing(f"GROUPS {queue}")[0])["group"]


def exception_name(n):
    """A name such as bzczError, which keeps an error apart from any other number's."""
    return "".join(f"{chr(ord('b') + int(digit))}z" for digit in str(n)) + "Error"


def own_cause(n, ending=LONG_ENDING):
    """An error that needs a template of its own, which by default is the longest."""
    return f"{exception_name(n)}{ending}".encode()


def own_cause_at_end(n):
    """The same, but it takes longest to tell from the others, as only its last word differs."""
    return LONGEST_CAUSE[:-101] + exception_name(n).encode()


def run(step):
    began = time.monotonic()
    step()
    print(f"{step.__name__}: {time.monotonic() - began:.1f} s", flush=True)
