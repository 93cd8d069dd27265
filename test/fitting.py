#!/usr/bin/env python3
"""Fits out desks and lets people leave, one request at a time, while a large restack is pending."""
import time
from support.client import Client, server
from support.office import commit, desk, load, person, replay

MOST = 20_000


def send_within(seconds, client, requests):
    deadline = time.monotonic() + seconds
    for done, request in enumerate(requests):
        assert client.ask(request) == "OK", request
        assert time.monotonic() < deadline, f"{done} of {len(requests)} took {seconds} s"


with server():
    load([f"DESK {desk(i)}" for i in range(MOST + 1)])
    load([f"HIRE {person(i)} {desk(i)}" for i in range(MOST)])
    client = Client()
    chain = [(i, i + 1) for i in range(MOST)]
    commit(client, "restack", chain, 200, "2099-01-01", "OK moves=20000")

    send_within(10, client, [f"DESK {desk(i)} phone,monitor" for i in range(5_000)])
    send_within(10, client, [f"DESK {desk(i)} phone" for i in range(1_000)])
    send_within(10, client, [f"LEAVE {person(i)}" for i in range(1_000)])
    assert len(client.rows("SHEET 2099-01-01 9999-12-31")) == 19_000
    replay(client)
