"""Builds large offices and projects, with the longest names."""
import time
from concurrent.futures import ThreadPoolExecutor
from support.client import Client


def desk(i):
    return f"d{i:063}"


def person(i):
    return f"p{i:063}"


def timed(label, work):
    began = time.monotonic()
    result = work()
    print(f"{label}: {time.monotonic() - began:.2f} s", flush=True)
    return result


def expect(client, request, reply):
    """Times a request, and checks its whole reply."""
    answer = timed(request, lambda: client.ask(request))
    assert answer == reply, answer[:200]


def load(requests):
    with ThreadPoolExecutor(64) as pool:
        list(pool.map(lambda i: Client().run(requests[i::64]), range(64)))


def stage(client, name, targets, capacity, start, needs=None):
    lines = [f"ASSIGN {person(i)} {desk(to)} {needs[to] if needs else '-'}" for i, to in targets]
    client.run([f"BEGIN {name}", f"CAPACITY {capacity}", f"START {start}"] + lines)


def commit(client, name, targets, capacity, start, expected, needs=None):
    stage(client, name, targets, capacity, start, needs)
    reply = timed(name, lambda: client.ask("COMMIT"))
    assert reply.startswith(expected), reply[:200]
    if reply.startswith("ERR"):
        client.run(["ROLLBACK"])
    return reply


def replay(client):
    """Makes every move on the sheets, and compares the result with the final directory."""
    seats = dict(row.split()[:2] for row in client.rows("DIRECTORY"))
    taken = set(seats.values())
    for row in client.rows("SHEET 2099-01-01 9999-12-31"):
        _, _, who, source, target, _, _ = row.split()
        assert seats[who] == source and target not in taken, row
        seats[who] = target
        taken ^= {source, target}
    assert seats == dict(row.split()[:2] for row in client.rows("DIRECTORY 9999-12-31"))
