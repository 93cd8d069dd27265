#!/usr/bin/env python3
"""Shuts the weekends in data that was saved before there was a SHUT.

The data is from that build. In `swap`, ann and bob change places with one move a night, from Friday
to Sunday."""
import pathlib
import shutil
from support.client import Client, server

shutil.unpack_archive(pathlib.Path(__file__).parent / "support" / "before-shut.tar.gz")

with server():
    client = Client()
    assert client.rows("CLOSURES") == []
    assert client.rows("PROJECTS") == [
        "swap moves=3 chains=0 cycles=1 first=2099-03-06 last=2099-03-08"
    ]
    assert client.ask("SHUT sun") == "ERR booked 2099-03-08"
    client.run(["AMEND swap", "START 2099-03-09"])
    assert client.ask("COMMIT").endswith("first=2099-03-09 last=2099-03-11")
    client.run(["SHUT sat", "SHUT sun", "SHUT 2099-03-12"])

with server():
    client = Client()
    assert client.rows("CLOSURES") == ["sat shut", "sun shut", "2099-03-12 shut"]
    client.run(["AMEND swap", "START 2099-03-11"])
    assert client.ask("PLAN").endswith("first=2099-03-11 last=2099-03-16")
