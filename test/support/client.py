"""Starts the built server and talks to it. The test runner sets PROGRAM and PORT."""
import contextlib
import os
import socket
import subprocess

TOKEN = "0123456789abcdef"
PORT = int(os.environ["PORT"])
ENVIRONMENT = {**os.environ, "PLANNERS": f"pat:{TOKEN}"}


def command(port=PORT):
    return [os.environ["PROGRAM"], "--listen", f"127.0.0.1:{port}", "--data", "data"]


@contextlib.contextmanager
def server():
    process = subprocess.Popen(command(), env=ENVIRONMENT, stdout=subprocess.PIPE)
    try:
        assert process.stdout.readline().startswith(b"listening"), "the server didn't start"
        yield process
    finally:
        process.kill()
        process.wait()


class Client:
    def __init__(self):
        self.socket = socket.create_connection(("127.0.0.1", PORT), timeout=120)
        self.replies = self.socket.makefile("r")
        self.run([f"LOGIN {TOKEN}"])

    def read(self):
        return self.replies.readline().rstrip("\n")

    def ask(self, request):
        self.socket.sendall(f"{request}\n".encode())
        return self.read()

    def run(self, requests):
        """Sends requests that have to succeed, many at a time."""
        for at in range(0, len(requests), 200):
            batch = requests[at:at + 200]
            self.socket.sendall("".join(f"{request}\n" for request in batch).encode())
            for request in batch:
                reply = self.read()
                assert reply == "OK", (request, reply)

    def rows(self, listing, verb="OPEN"):
        self.run([f"{verb} c {listing}"])
        rows = []
        while count := int(self.ask("FETCH c 1000").removeprefix("OK ")):
            rows += [self.read() for _ in range(count)]
        self.run(["CLOSE c"])
        return rows
