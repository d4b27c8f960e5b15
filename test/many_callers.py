#!/usr/bin/env python3
"""Talks to the built daemon's socket directly: bad and slow callers, and then many who call at once."""
import concurrent.futures
import datetime
import json
import os
import socket
import time

from helpers import running_daemon

STAFF, ROTA_DAYS, OPENINGS = 300, 90, 50
TODAY = datetime.datetime.now(datetime.timezone.utc).replace(hour=0, minute=0, second=0, microsecond=0)


def connect():
    caller = socket.socket(socket.AF_UNIX)
    caller.connect("ward/socket")
    caller.settimeout(60)
    return caller


def exchange(data):
    with connect() as caller:
        caller.sendall(data)
        caller.shutdown(socket.SHUT_WR)
        return json.loads(caller.makefile().readline())


def call(do, **fields):
    return exchange(json.dumps({"do": do, **fields}).encode() + b"\n")


def shift(day, hour):
    start = TODAY + datetime.timedelta(days=day, hours=hour)
    return [start.isoformat(), (start + datetime.timedelta(hours=12)).isoformat()]


def check_bad_callers():
    with connect() as slow:
        slow.sendall(b'{"do": "li')
        for data in [b"", b"\n", b"\xff\x00\n", b'{"do": "list"', b'{"do": "show"}\n', b"[" * 100_000]:
            assert exchange(data)["result"] == "invalid", data[:20]
        assert exchange(b" " * ((64 << 20) + 1))["text"] == "that request is too large"
        assert exchange(b'{"do": "list"}'.ljust(64 << 20))["result"] == "done"
        assert call("show", opening=-(1 << 63))["result"] == "refused"
        with connect() as gone:
            gone.sendall(b'{"do": "list"}\n')
        slow.sendall(b'st"}\n')
        assert json.loads(slow.makefile().readline())["result"] == "done"


def check_racing_replies():
    """Everyone who is offered one of the openings says yes at once."""
    staff = [
        {
            "name": f"n{n}",
            "contact": f"+{n}",
            "roles": ["nurse"],
            "shifts": [shift(day, 7) for day in range(n % 7 - 7, ROTA_DAYS, 7)],
        }
        for n in range(STAFF)
    ]
    rounds = [{"until": "0s", "ask": 20, "open_for": "1h"}]
    ward = {"min_rest": "11h", "weekly_limit": "48h", "tie_window": "1s", "rounds": rounds, "staff": staff}
    assert call("load", ward_file=json.dumps(ward))["result"] == "done"
    for n in range(OPENINGS):
        start, end = shift(2 + n % 2, 7)
        assert call("post", role="nurse", start=start, end=end, another=True)["opening"] == n + 1

    offers = wait_for_messages("offer", OPENINGS * 20)
    counts = [sum(name == person["name"] for _, name in offers) for person in staff]
    assert min(counts) >= 1 and max(counts) <= 5, counts

    with concurrent.futures.ThreadPoolExecutor(50) as pool:
        replies = list(pool.map(lambda offer: call("accept", opening=offer[0], name=offer[1]), offers))
    assert {reply["result"] for reply in replies} <= {"chosen", "pending", "refused"}

    chosen = wait_for_messages("chosen", OPENINGS)
    assert sorted(opening for opening, _ in chosen) == list(range(1, OPENINGS + 1))
    assert len({(opening % 2, name) for opening, name in chosen}) == OPENINGS


def check_moves():
    """Each cover is moved by four callers at once, who ask for two different times."""
    moves = [(n + 1, *shift(2 + n % 2, hour)) for n in range(OPENINGS) for hour in [7.5, 8, 8, 7.5]]
    with concurrent.futures.ThreadPoolExecutor(50) as pool:
        replies = list(pool.map(lambda move: call("move", opening=move[0], start=move[1], end=move[2]), moves))
    assert [(reply["result"], reply["opening"]) for reply in replies] == [("done", move[0]) for move in moves]

    count = sum(call("show", opening=n + 1)["text"].count("moved from") for n in range(OPENINGS))
    assert count >= 2 * OPENINGS
    assert set(wait_for_messages("moved", count)) == set(wait_for_messages("chosen", OPENINGS))


def check_sick_calls():
    """Ten people are each called in sick for their whole rota, by three callers at once."""
    names = [f"n{n}" for n in range(5, 75, 7)]
    start, end = shift(4, 0)[0], shift(ROTA_DAYS, 0)[0]
    count = len(range(5, ROTA_DAYS, 7))
    with concurrent.futures.ThreadPoolExecutor(30) as pool:
        replies = list(pool.map(lambda name: call("sick", name=name, start=start, end=end), names * 3))
    assert {reply["result"] for reply in replies} == {"done"}
    assert sorted(reply["text"].count("\nOpening ") for reply in replies) == [0] * 20 + [count] * 10

    for name in names:
        assert call("back", name=name)["text"].count("\nWorking again: ") == count
    assert call("list")["text"].count("Canceled") == 10 * count


def wait_for_messages(kind, count):
    deadline = time.monotonic() + 120
    while True:
        with open("sent") as sent:
            rows = [line.split() for line in sent if line.startswith(kind) and line.endswith("\n")]
        if len(rows) >= count:
            return [(int(opening), name) for _, opening, name in rows]
        assert time.monotonic() < deadline, f"only {len(rows)} of {count} {kind} messages were sent"
        time.sleep(0.1)


with open("send", "w") as send:
    send.write('#!/bin/sh\necho "$OFFERCLOCK_KIND $OFFERCLOCK_OPENING $OFFERCLOCK_NAME" >> sent\n')
os.chmod("send", 0o700)
open("sent", "w").close()

with running_daemon("./send"):
    check_bad_callers()
    check_racing_replies()
    check_moves()
    check_sick_calls()
