#!/usr/bin/env python3
"""Types the example in README.md, and expects just the replies that it shows."""
import pathlib
import re
import socket
from support.client import PORT, server

readme = (pathlib.Path(__file__).parent.parent / "README.md").read_text()
example = [line.strip() for line in re.search(r"^    > .*\n(    .*\n)+", readme, re.M)[0].splitlines()]
requests = [line.removeprefix("> ") for line in example if line.startswith("> ")]
replies = [line for line in example if not line.startswith("> ")]

with server(), socket.create_connection(("127.0.0.1", PORT), timeout=120) as connection:
    connection.sendall("".join(f"{request}\n" for request in requests).encode())
    answers = connection.makefile("r").read().splitlines()
    assert answers == replies, answers
