#!/usr/bin/env python3
# A script that never reads is cut off after a minute by the real clock, and can then go on from what
# was saved. That's too slow for test/, so run it by hand, after `stet build`:
#
#     PROGRAM=$PWD/tmp/main PORT=7001 slow/never_reads.py
import contextlib
import pathlib
import select
import sys
import tempfile
import time

sys.path.append(str(pathlib.Path(__file__).resolve().parent.parent / "test"))
from harness import Client, numbered, server

EVENTS = 1_000_000

with tempfile.TemporaryDirectory() as folder, contextlib.chdir(folder), server():
    script = Client()
    script.expect("OPEN r", "OK 0 0")
    began = time.monotonic()
    script.send(*numbered(f"{n} TICK" for n in range(1, EVENTS + 1)))

    hangup = select.poll()
    hangup.register(script.socket, select.POLLRDHUP)
    assert hangup.poll(120_000), "the connection wasn't closed"
    seconds = time.monotonic() - began
    assert 60 < seconds < 80, f"it was closed after {seconds:.0f} s"

    phone = Client()
    ok, saved, at = phone.ask("OPEN r").split()
    assert ok == "OK" and at == saved and 0 < int(saved) < EVENTS, (ok, saved, at)
    following = int(saved) + 1
    phone.expect(f"{following} {following} TICK", f"OK {following}")
