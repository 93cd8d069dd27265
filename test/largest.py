#!/usr/bin/env python3
"""Fills an office to its quotas, with the longest names and equipment lists, and plans the largest
projects of each shape. Every desk's equipment is different, which is the planner's hardest case."""
import random
from support.client import Client, server
from support.office import commit, desk, load, person, replay, stage, timed

DESKS, PEOPLE = 50_000, 20_000
random.seed(1)
ITEMS = [f"{i:032}" for i in range(48)]

equipment = [",".join(random.sample(ITEMS, 16)) for _ in range(DESKS)]
everyone = range(PEOPLE)
swaps = [(i, i ^ 1) for i in everyone]
home = [(i, i) for i in everyone]

with server():
    timed("desks", lambda: load([f"DESK {desk(i)} {equipment[i]}" for i in range(DESKS)]))
    timed("people", lambda: load([f"HIRE {person(i)} {desk(i)}" for i in everyone]))
    client = Client()
    assert client.ask("DESK one-more") == "ERR full desks"

    # Each person needs all that their new desk has, so no other desk will do as a spare.
    refusal = commit(client, "stuck", swaps, 50, "2099-01-01", "ERR cycle", equipment)
    assert refusal.count(",") == PEOPLE // 2

    chain = [(i, i + 1) for i in everyone]
    commit(client, "chain", chain, 1, "2099-01-01", "OK moves=20000 chains=1 cycles=0", equipment)
    ring = [(i, (i + 1) % PEOPLE + 1) for i in everyone]
    commit(client, "ring", ring, 50, "2099-01-01", "OK moves=20001 chains=0 cycles=1")
    away = [(i, 30_000 + i) for i in everyone]
    commit(client, "away", away, 10**6, "2099-01-01", "OK moves=20000 chains=20000", equipment)
    commit(client, "back", home, 1, "2200-01-01", "OK moves=20000 chains=20000", equipment)

    stage(client, "swaps", swaps, 500, "2099-01-01")
    assert timed("plan", lambda: client.ask("PLAN")).startswith("OK moves=30000 chains=0")
    assert len(timed("preview", lambda: client.rows("DESKS 2210-01-01", "PREVIEW"))) == DESKS
    assert timed("swaps", lambda: client.ask("COMMIT")).startswith("OK moves=30000")

    commit(client, "again", home, 50, "2099-01-01", "OK moves=30000")
    commit(client, "stuck-in-gaps", swaps, 50, "2099-01-01", "ERR cycle", equipment)
    commit(client, "and-again", swaps, 50, "2099-01-01", "OK moves=30000")
    commit(client, "too-many", home, 50, "2099-01-01", "ERR full moves")

    timed("leave", lambda: client.run([f"LEAVE {person(7)}"]))
    timed("lookups", lambda: [client.ask(f"WHERE {person(i)} 2200-01-01") for i in range(1000)])
    timed("replay", lambda: replay(client))

with server():
    assert len(Client().rows("PROJECTS")) == 7
