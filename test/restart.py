#!/usr/bin/env python3
"""Commits a project, kills the server, and finds the project again. Then stops it with SIGTERM."""
from support.client import Client, server

with server():
    client = Client()
    client.run(["DESK d1", "DESK d2 standing", "DESK spare", "HIRE ann d1", "HIRE bob d2"])
    client.run(["BEGIN swap", "ASSIGN ann d2 standing", "ASSIGN bob d1", "CAPACITY 2"])
    client.run(["START 2099-03-02"])
    assert client.ask("COMMIT") == "OK moves=3 chains=0 cycles=1 first=2099-03-02 last=2099-03-03"

with server() as process:
    client = Client()
    assert client.rows("SHEET 2099-03-02 2099-03-03") == [
        "2099-03-02 1 bob d2 spare temporary swap",
        "2099-03-02 2 ann d1 d2 final swap",
        "2099-03-03 1 bob spare d1 final swap",
    ]
    assert client.rows("DIRECTORY 2099-03-03") == ["ann d2 standing", "bob spare -"]
    process.terminate()
    assert process.wait(15) == 0
