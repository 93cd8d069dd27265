#!/usr/bin/env python3
"""Plans the largest projects with six days of the week shut, and the most dates named."""
import datetime
from support.client import Client, server
from support.office import commit, desk, expect, load, person, replay, timed

MOST, DATES = 20_000, 5_000
DAYS = ["mon", "tue", "wed", "thu", "fri", "sat"]


def sunday(week):
    return datetime.date(2099, 1, 4) + datetime.timedelta(weeks=week)


with server():
    load([f"DESK {desk(i)}" for i in range(2 * MOST + 1)])
    load([f"HIRE {person(i)} {desk(i)}" for i in range(2 * MOST)])
    timed("dates", lambda: load([f"SHUT {sunday(week)}" for week in range(DATES)]))
    client = Client()
    client.run([f"SHUT {day}" for day in DAYS])
    expect(client, f"SHUT {sunday(DATES)}", "ERR full nights")

    # This chain leaves 20,000 gaps, and the ring is too long for every one of them.
    chain = [(i, i + 1) for i in range(MOST, 2 * MOST)]
    nights = f"first={sunday(DATES)} last={sunday(DATES + MOST - 1)}"
    commit(client, "chain", chain, 1, "2099-01-01", f"OK moves=20000 chains=1 cycles=0 {nights}")
    ring = [(i, (i + 1) % MOST) for i in range(MOST)]
    nights = f"first={sunday(DATES + MOST)} last={sunday(DATES + 2 * MOST)}"
    commit(client, "ring", ring, 1, "2099-01-01", f"OK moves=20001 chains=0 cycles=1 {nights}")

    expect(client, "REOPEN sat", "OK")
    expect(client, "SHUT sun", f"ERR booked {sunday(DATES)}")
    expect(client, "SHUT sat", "OK")
    expect(client, f"REOPEN {sunday(0)}", "OK")
    client.run(["AMEND ring", "START 2099-01-01"])
    expect(client, "COMMIT", f"OK moves=20001 chains=0 cycles=1 {nights}")

with server():
    client = Client()
    dates = [f"{sunday(week)} {'shut' if week else 'open'}" for week in range(DATES)]
    assert timed("list", lambda: client.rows("CLOSURES")) == [f"{day} shut" for day in DAYS] + dates
    replay(client)
