#!/usr/bin/env python3
"""Cancels and amends projects that were saved before there was a CANCEL or an AMEND.

The data is from that build. In `swap`, ann goes from d1 to d2 and needs `standing`, and bob goes
the other way. In `solo`, cy goes from d3 to d4."""
import pathlib
import shutil
from support.client import Client, server

shutil.unpack_archive(pathlib.Path(__file__).parent / "support" / "before-amend.tar.gz")

with server():
    client = Client()
    assert client.rows("PROJECTS") == [
        "solo moves=1 chains=1 cycles=0 first=2099-06-01 last=2099-06-01",
        "swap moves=3 chains=0 cycles=1 first=2099-03-02 last=2099-03-03",
    ]
    assert client.ask("CANCEL solo") == "OK dropped=1 kept=0"
    client.run(["AMEND swap"])
    assert client.ask("COMMIT") == "ERR capacity"
    client.run(["CAPACITY 1"])
    summary = "OK moves=3 chains=0 cycles=1 first=2099-03-02 last=2099-03-04"
    assert client.ask("COMMIT") == summary

with server():
    client = Client()
    assert client.rows("DIRECTORY 2100-01-01") == ["ann d2 standing", "bob d1 -", "cy d3 -"]
    client.run(["AMEND swap"])
    assert client.ask("PLAN") == summary
