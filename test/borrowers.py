#!/usr/bin/env python3
"""Plans the most swaps that would each borrow from the one before, behind a spare that's late. Each
fits in a gap instead, once its own borrower has taken one, and each is ready on a different night."""
from support.client import Client, server
from support.office import commit, desk, load, person, replay

MOST, GAPS = 20_000, 625
SPARE = MOST + 1
gaps = range(SPARE + 1, SPARE + 1 + GAPS)

# Desks 2k and 2k + 1 have items k and k + 1, and the spare has item 0. Each gap has 16 items.
equipment = [f"{i // 2},{i // 2 + 1}" for i in range(MOST)] + ["-", "0"]
equipment += [",".join(f"{16 * i + item}" for item in range(16)) for i in range(GAPS)]
equipment += ["-"] * (GAPS + 1)
needs = [f"{i // 2}" for i in range(MOST)]

with server():
    load([f"DESK {desk(i)} {items}" for i, items in enumerate(equipment)])
    load([f"HIRE {person(i)} {desk(i + 1)}" for i in range(MOST + 1)])
    load([f"HIRE {person(i)} {desk(i + GAPS)}" for i in gaps])
    client = Client()
    late = [(i, i) for i in gaps] + [(MOST, len(equipment) - 1)]
    commit(client, "late", late, 1_000, "2300-01-01", f"OK moves={GAPS + 1}")
    chain = [(i, i) for i in range(MOST)]
    reply = commit(client, "chain", chain, 1, "2099-01-01", "OK moves=20000 chains=1")
    assert reply.endswith("last=2153-10-04"), reply

    swaps = [(i, i ^ 1) for i in range(MOST)]
    summary = "OK moves=30000 chains=0 cycles=10000 first=2153-10-05 last=2153-10-05"
    commit(client, "swaps", swaps, 10**6, "2099-01-01", summary, needs)
    replay(client)
