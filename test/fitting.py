#!/usr/bin/env python3
"""Fits out desks and lets people leave, one request at a time, while a large restack is pending."""
import time
from support.client import Client, server
from support.office import commit, desk, load, person, replay

MOST = 20_000


def send_quickly(client, requests):
    """Each request waits for the disk, so a change to an unused desk shows how slow that is."""
    taken = {"requests": 0, "unused": 0}
    for i, request in enumerate(requests):
        for kind, line in [("requests", request), ("unused", f"DESK unused {i}")]:
            began = time.monotonic()
            assert client.ask(line) == "OK", line
            taken[kind] += time.monotonic() - began
        assert taken["requests"] < max(10, 3 * taken["unused"]), (i, taken)


with server():
    load([f"DESK {desk(i)}" for i in range(MOST + 1)])
    load([f"HIRE {person(i)} {desk(i)}" for i in range(MOST)])
    client = Client()
    chain = [(i, i + 1) for i in range(MOST)]
    commit(client, "restack", chain, 200, "2099-01-01", "OK moves=20000")

    send_quickly(client, [f"DESK {desk(i)} phone,monitor" for i in range(5_000)])
    send_quickly(client, [f"DESK {desk(i)} phone" for i in range(1_000)])
    send_quickly(client, [f"LEAVE {person(i)}" for i in range(1_000)])
    assert len(client.rows("SHEET 2099-01-01 9999-12-31")) == 19_000
    replay(client)
