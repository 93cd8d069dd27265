#!/usr/bin/env python3
"""Amends and cancels the largest project, with the longest names and needs and the most exceptions.
The amendment moves different people, which writes the most.

The argument is how many projects come before it, which has to be odd. With 5, the sheets only have
room for the new moves once the old ones are dropped. That's in slow/full_sheets.sh."""
import datetime
import sys
from support.client import Client, server
from support.office import commit, desk, expect, load, person, stage

MOST = 20_000
LAST = "z" * 64
EARLIER = [f"p{i}" for i in range(int(sys.argv[1]) if sys.argv[1:] else 1)]
everything = ",".join(f"{i:032}" for i in range(16))
swaps = [(i, i ^ 1) for i in range(MOST)]
home = [(i, i) for i in range(MOST)]
holidays = [datetime.date(2200, 1, 2) + datetime.timedelta(2 * i) for i in range(5_000)]


with server():
    load([f"DESK {desk(i)} {everything}" for i in range(2 * MOST + 1)])
    load([f"HIRE {person(i)} {desk(i)} {everything}" for i in range(2 * MOST)])
    client = Client()
    for i, name in enumerate(EARLIER):
        needs = [everything] * MOST if name == EARLIER[-1] else None
        commit(client, name, home if i % 2 else swaps, 500, "2099-01-01", "OK moves=30000", needs)

    stage(client, LAST, home, 1, "2272-01-01", [everything] * MOST)
    client.run([f"CAPACITY 0 {night}" for night in holidays])
    end = datetime.date(2272, 1, 1) + datetime.timedelta(30_000 - 1)
    expect(client, "COMMIT", f"OK moves=30000 chains=0 cycles=10000 first=2272-01-01 last={end}")
    expect(client, "CANCEL p0", "ERR depends " + ",".join(EARLIER[1:] + [LAST]))

    expect(client, f"AMEND {LAST}", "OK")
    client.run(["START 2200-01-01"] + [f"UNASSIGN {person(i)}" for i in range(MOST)])
    client.run([f"ASSIGN {person(i)} {desk(i ^ 1)}" for i in range(MOST, 2 * MOST)])
    end = datetime.date(2200, 1, 1) + datetime.timedelta(30_000 + len(holidays) - 1)
    summary = f"OK moves=30000 chains=0 cycles=10000 first=2200-01-01 last={end}"
    expect(client, "PLAN", summary)
    expect(client, "COMMIT", summary)

with server():
    client = Client()
    assert client.ask(f"WHERE {person(0)} 2400-01-01") == f"OK {desk(1)} {everything}"
    assert client.ask(f"WHERE {person(MOST)} 2400-01-01") == f"OK {desk(MOST + 1)} {everything}"
    expect(client, f"CANCEL {LAST}", "OK dropped=30000 kept=0")
    assert client.ask(f"WHERE {person(MOST)} 2400-01-01") == f"OK {desk(MOST)} {everything}"
