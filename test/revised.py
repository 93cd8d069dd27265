#!/usr/bin/env python3
"""Amends and cancels the largest project, with the longest names and needs and the most exceptions,
on sheets that are nearly full. The amendment moves different people, which writes the most."""
import datetime
from support.client import Client, server
from support.office import commit, desk, load, person, stage, timed

MOST = 20_000
LAST = "z" * 64
everything = ",".join(f"{i:032}" for i in range(16))
swaps = [(i, i ^ 1) for i in range(MOST)]
home = [(i, i) for i in range(MOST)]
holidays = [datetime.date(2200, 1, 2) + datetime.timedelta(2 * i) for i in range(5_000)]


def expect(client, request, reply):
    answer = timed(request, lambda: client.ask(request))
    assert answer.startswith(reply), answer[:200]


with server():
    load([f"DESK {desk(i)} {everything}" for i in range(2 * MOST + 1)])
    load([f"HIRE {person(i)} {desk(i)} {everything}" for i in range(2 * MOST)])
    client = Client()
    for i in range(5):
        needs = [everything] * MOST if i == 4 else None
        commit(client, f"p{i}", home if i % 2 else swaps, 500, "2099-01-01", "OK moves=30000", needs)

    stage(client, LAST, home, 1, "2272-01-01", [everything] * MOST)
    client.run([f"CAPACITY 0 {night}" for night in holidays])
    expect(client, "COMMIT", "OK moves=30000")
    expect(client, "CANCEL p0", f"ERR depends p1,p2,p3,p4,{LAST}")

    # There's only room for the new moves once the old ones are dropped.
    expect(client, f"AMEND {LAST}", "OK")
    client.run(["START 2200-01-01"] + [f"UNASSIGN {person(i)}" for i in range(MOST)])
    client.run([f"ASSIGN {person(i)} {desk(i ^ 1)}" for i in range(MOST, 2 * MOST)])
    end = datetime.date(2200, 1, 1) + datetime.timedelta(30_000 + len(holidays) - 1)
    summary = f"OK moves=30000 chains=0 cycles=10000 first=2200-01-01 last={end}"
    expect(client, "PLAN", summary)
    expect(client, "COMMIT", summary)

with server():
    client = Client()
    assert client.ask(f"WHERE {person(0)} 2400-01-01") == f"OK {desk(1)} {everything}"
    assert client.ask(f"WHERE {person(MOST)} 2400-01-01") == f"OK {desk(MOST + 1)} {everything}"
    expect(client, f"CANCEL {LAST}", "OK dropped=30000 kept=0")
    assert client.ask(f"WHERE {person(MOST)} 2400-01-01") == f"OK {desk(MOST)} {everything}"
