#!/usr/bin/env python3
# An app that leaks a new tag every time has to be answered in seconds, even if its run is full, all
# the other apps overlap it or each request has a timeout.
import time
from decimal import Decimal

from harness import Client, server

EVENTS = 1_000_000
AWAKE = 49_999_999  # In microwatts. It's large, so that a million causes get unequal parts.


def causes(run, actions):
    """Records an action each millisecond, and returns the rows for the app "leaky"."""
    phone = Client()
    phone.expect(f"MODEL m IDLE 5 AWAKE {AWAKE / 1000} SEND 1000 TAIL 601 5000 TAIL 200 10000", "OK")
    phone.record(run, (f"{at} {action}" for at, action in enumerate(actions)))

    began = time.monotonic()
    _, share, *rows, rest = phone.rows(f"CAUSES {run} m leaky", 1003)
    seconds = time.monotonic() - began
    assert seconds < 20, f"{run} took {seconds:.0f} s"  # It takes about one.

    # Only this app keeps the phone awake, and it does so throughout.
    assert nanojoules(share[2]) == AWAKE * (EVENTS - 1), share
    assert sum(Decimal(row[3]) for row in rows) + Decimal(rest[1]) == Decimal(share[2])
    return rows + [rest]


def timeout(at):
    return 1 + at * 7919 % 1_200_000


def nanojoules(joules):
    return int(Decimal(joules) * 10**9)


with server():
    rows = causes("full", (f"WAKE leaky t{at}" for at in range(EVENTS)))
    assert rows[-1][2] == "causes=999000", rows[-1]
    for place in [0, 1, 999]:
        owed = sum(AWAKE // held + (place < AWAKE % held) for held in range(place + 1, EVENTS))
        assert rows[place][2] == f"t{place}" and nanojoules(rows[place][3]) == owed, rows[place]

    crowd = (f"SENT app-{at % 999} 50" if at % 10 else f"WAKE leaky t{at}" for at in range(EVENTS))
    rows = causes("crowded", crowd)
    assert rows[-1][2] == "causes=99000", rows[-1]

    # These time out in no particular order, and some still have time left at the end.
    rows = causes("timed", (f"WAKE leaky t{at} TIMEOUT {timeout(at)}" for at in range(EVENTS)))
    assert rows[-1][2] == "causes=999000", rows[-1]
    for row in rows[:-1]:
        at = int(row[2][1:])
        held = min(timeout(at), EVENTS - 1 - at)
        assert row[5:8] == ["holds=1", f"unreleased={int(held < timeout(at))}", f"held={held}"], row
