#!/usr/bin/env python3
# Streams the largest run that the quotas allow through the built server, kills the server, and then
# reads the reports.
from decimal import Decimal

from harness import Client, server

APPS = 1000
TURNS = 250  # Each app's turn is four events and one second, so the run has a million events.


def events():
    for turn in range(APPS * TURNS):
        at, app = 1000 * turn, f"app-{turn % APPS}"
        yield f"{at} WAKE sync job FOR {app}"
        yield f"{at + 100} SENT sync 100 FOR {app}"
        yield f"{at + 200} RELEASE sync job"
        yield f"{at + 1000} TICK"


with server():
    phone = Client()
    phone.expect("MODEL pixel IDLE 5 AWAKE 100 SEND 1000 TAIL 601 5000 TAIL 200 10000", "OK")
    phone.record("big", events())
    phone.expect("1000001 250000000 TICK", "ERR full")

with server() as process:
    team = Client()
    assert team.rows("RUNS", 1) == [["big", "1000000", "250000000"]]

    # Each second costs 5 mJ idle, 20 mJ awake, 100 mJ sending and 540.9 mJ lingering.
    _, total, idle, *shares = team.rows("SHARES big pixel", 3 + APPS)
    assert total == ["TOTAL", "166475"] and idle == ["IDLE", "1250"], (total, idle)
    assert sum(Decimal(share[2]) for share in shares) == 166475 - 1250

    # Without one turn, the phone would stay asleep and the radio would linger in place of sending,
    # which saves 20 + 39.9 mJ. The run's first turn saves more, since nothing lingers before it.
    _, _, first, *savings = team.rows("SAVINGS big pixel", 2 + APPS)
    assert first == ["SAVING", "app-0", "15.576"], first
    assert {saving[2] for saving in savings} == {"14.975"}

    _, share, sent, wake = team.rows("CAUSES big pixel app-7", 4)
    assert share in shares, share
    assert sent[:2] + sent[3:] == ["SENT", "sync", "saving=9.975", "count=250"], sent
    holds = "holds=250 unreleased=0 held=50000 longest=200 from=7000"
    assert " ".join(wake) == f"WAKE sync job 5 saving=5 {holds}", wake
    assert Decimal(sent[2]) + 5 == Decimal(share[2])

    team.expect("DELETE big", "OK")
    team.expect("RUNS", "OK 0")
    process.terminate()
    assert process.wait(timeout=20) == 0, "the server didn't stop cleanly"
