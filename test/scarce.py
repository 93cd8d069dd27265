#!/usr/bin/env python3
"""Plans the largest projects in an office of 50,000 desks with only one empty."""
from support.client import Client, server
from support.office import commit, desk, load, person, replay, stage

DESKS, MOST = 50_000, 20_000

# Desks 2k and 2k + 1 have items k and k + 1, and the empty desk has item 0. So if each pair needs
# its first item, it can only borrow from the pair before, while that's in the middle of its swap.
equipment = [f"{i // 2},{i // 2 + 1}" for i in range(DESKS - 1)] + ["0"]
needs = [f"{i // 2}" for i in range(DESKS)]

with server():
    load([f"DESK {desk(i)} {equipment[i]}" for i in range(DESKS)])
    load([f"HIRE {person(i)} {desk(i)}" for i in range(DESKS - 1)])
    client = Client()

    swaps = [(i, i ^ 1) for i in range(MOST)]
    stage(client, "too-many", swaps, 1, "2099-01-01")
    assert client.ask(f"ASSIGN {person(MOST)} {desk(MOST)}") == "ERR full assignments"
    client.run(["ROLLBACK"])
    commit(client, "nested", swaps, 10**6, "2099-01-01", "OK moves=30000 chains=0", needs)

    # This chain leaves 20,000 gaps, and the ring is too long for every one of them.
    chain = [(i, i + 1) for i in range(DESKS - 1 - MOST, DESKS - 1)]
    commit(client, "chain", chain, 1, "2099-02-01", "OK moves=20000 chains=1")
    ring = [(i, ((i ^ 1) + 1) % MOST) for i in range(MOST)]
    commit(client, "ring", ring, 1, "2099-02-01", "OK moves=20001 chains=0 cycles=1")
    replay(client)
