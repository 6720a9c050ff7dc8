#!/usr/bin/env python3
# One run's reports mustn't keep another run's from being answered. The test runner sets PROGRAM and
# PORT.
import os
import select
import socket
import subprocess
import threading

PORT = int(os.environ["PORT"])
EVENTS = 1_000_000


class Client:
    def __init__(self):
        self.socket = socket.create_connection(("127.0.0.1", PORT), timeout=120)
        self.replies = self.socket.makefile()

    def send(self, line):
        self.socket.sendall(f"{line}\n".encode())

    def read(self):
        return self.replies.readline().rstrip("\n")

    def expect(self, line, expected):
        self.send(line)
        reply = self.read()
        assert reply == expected, f"{line} gave {reply!r}"

    def record(self, run, events):
        self.expect(f"OPEN {run}", "OK 0 0")
        lines = [f"{number} {event}" for number, event in enumerate(events, 1)]
        threading.Thread(target=self.send, args=["\n".join(lines)], daemon=True).start()
        for number in range(1, len(lines) + 1):
            assert self.read() == f"OK {number}", f"{run}: {number} wasn't confirmed"


def ask_and_stop_sending(line):
    caller = Client()
    caller.expect("RUNS x", "ERR bad")  # Now the server has taken the connection.
    caller.send(line)
    caller.socket.shutdown(socket.SHUT_WR)
    return caller


command = [os.environ["PROGRAM"], "--listen", f"127.0.0.1:{PORT}", "--data", "data"]
server = subprocess.Popen(command, stdout=subprocess.PIPE)
try:
    assert server.stdout.readline().startswith(b"listening"), "the server didn't start"
    team = Client()
    team.expect("MODEL pixel IDLE 5 AWAKE 100 SEND 1000 TAIL 600 5000 TAIL 200 10000", "OK")
    team.record("slow", (f"{2 * n} SENT app{n % 1000} 1" for n in range(1, EVENTS + 1)))
    team.record("small", ["0 WAKE mail sync", "1000 TICK"])

    # Each of these takes about 6 s. The first caller stays, to show when one has finished.
    first = ask_and_stop_sending("SHARES slow pixel")
    for kind in ["SHARES", "SAVINGS"] * 6:
        caller = ask_and_stop_sending(f"{kind} slow pixel")
        caller.replies.close()
        caller.socket.close()

    team.expect("SHARES small pixel", "OK 4")
    assert [team.read() for _ in range(4)][3] == "SHARE mail 0.1 awake=0.1 sending=0 tail=0"
    assert not select.select([first.socket], [], [], 0)[0], "the small run waited for the slow one"
    assert first.read() == "OK 1003", "a caller that had only stopped sending got no report"
finally:
    server.kill()
