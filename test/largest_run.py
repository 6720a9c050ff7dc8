#!/usr/bin/env python3
# Streams the largest run that the quotas allow through the built server, kills the server, and then
# reads the reports. The test runner sets PROGRAM and PORT.
import os
import socket
import subprocess
import threading
from decimal import Decimal

PORT = int(os.environ["PORT"])
APPS = 1000
TURNS = 250  # Each app's turn is four events and one second, so the run has a million events.


def start_server():
    command = [os.environ["PROGRAM"], "--listen", f"127.0.0.1:{PORT}", "--data", "data"]
    server = subprocess.Popen(command, stdout=subprocess.PIPE)
    assert server.stdout.readline().startswith(b"listening"), "the server didn't start"
    return server


class Client:
    def __init__(self):
        self.socket = socket.create_connection(("127.0.0.1", PORT), timeout=120)
        self.replies = self.socket.makefile()

    def send(self, *lines):
        self.socket.sendall("".join(f"{line}\n" for line in lines).encode())

    def read(self):
        return self.replies.readline().rstrip("\n")

    def expect(self, line, expected):
        self.send(line)
        reply = self.read()
        assert reply == expected, f"{line} gave {reply!r}"

    def listing(self, line, size):
        self.expect(line, f"OK {size}")
        return [self.read().split() for _ in range(size)]


def stream(phone):
    for turn in range(APPS * TURNS):
        number, at, app = 4 * turn, 1000 * turn, f"app-{turn % APPS}"
        phone.send(
            f"{number + 1} {at} WAKE sync job FOR {app}",
            f"{number + 2} {at + 100} SENT sync 100 FOR {app}",
            f"{number + 3} {at + 200} RELEASE sync job",
            f"{number + 4} {at + 1000} TICK",
        )


server = start_server()
try:
    phone = Client()
    phone.expect("MODEL pixel IDLE 5 AWAKE 100 SEND 1000 TAIL 601 5000 TAIL 200 10000", "OK")
    phone.expect("OPEN big", "OK 0 0")
    threading.Thread(target=stream, args=[phone], daemon=True).start()
    for number in range(1, 4 * APPS * TURNS + 1):
        assert phone.read() == f"OK {number}", f"event {number} wasn't confirmed"
    phone.expect("1000001 250000000 TICK", "ERR full")

    server.kill()
    server.wait()
    server = start_server()
    team = Client()
    assert team.listing("RUNS", 1) == [["big", "1000000", "250000000"]]

    # Each second costs 5 mJ idle, 20 mJ awake, 100 mJ sending and 540.9 mJ lingering.
    _, total, idle, *shares = team.listing("SHARES big pixel", 3 + APPS)
    assert total == ["TOTAL", "166475"] and idle == ["IDLE", "1250"], (total, idle)
    assert sum(Decimal(share[2]) for share in shares) == 166475 - 1250

    # Without one turn, the phone would stay asleep and the radio would linger in place of sending,
    # which saves 20 + 39.9 mJ. The run's first turn saves more, since nothing lingers before it.
    _, _, first, *savings = team.listing("SAVINGS big pixel", 2 + APPS)
    assert first == ["SAVING", "app-0", "15.576"], first
    assert {saving[2] for saving in savings} == {"14.975"}

    _, share, sent, wake = team.listing("CAUSES big pixel app-7", 4)
    assert share in shares, share
    assert sent[:2] + sent[3:] == ["SENT", "sync", "saving=9.975", "count=250"], sent
    holds = "holds=250 unreleased=0 held=50000 longest=200 from=7000"
    assert " ".join(wake) == f"WAKE sync job 5 saving=5 {holds}", wake
    assert Decimal(sent[2]) + 5 == Decimal(share[2])

    team.expect("DELETE big", "OK")
    team.expect("RUNS", "OK 0")
    server.terminate()
    assert server.wait(timeout=20) == 0, "the server didn't stop cleanly"
finally:
    server.kill()
