#!/usr/bin/env python3
# One run's reports mustn't keep another run's from being answered.
import select

from harness import PIXEL, Client, server

EVENTS = 1_000_000


def ask_and_stop_sending(line):
    caller = Client()
    caller.expect("RUNS x", "ERR bad")  # Now the server has taken the connection.
    caller.send(line)
    caller.stop_sending()
    return caller


with server():
    team = Client()
    team.expect(PIXEL, "OK")
    team.record("slow", (f"{2 * n} SENT app{n % 1000} 1" for n in range(1, EVENTS + 1)))
    team.record("small", ["0 WAKE mail sync", "1000 TICK"])

    # Each of these takes about 6 s. The first caller stays, to show when one has finished.
    first = ask_and_stop_sending("SHARES slow pixel")
    for kind in ["SHARES", "SAVINGS"] * 6:
        ask_and_stop_sending(f"{kind} slow pixel").close()

    assert team.report("SHARES small pixel")[3:] == ["SHARE mail 0.1 awake=0.1 sending=0 tail=0"]
    assert not select.select([first.socket], [], [], 0)[0], "the small run waited for the slow one"
    assert first.read() == "OK 1003", "a caller that had only stopped sending got no report"
