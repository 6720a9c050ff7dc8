#!/usr/bin/env python3
# Whatever a server with little memory can record, it can delete too. This tries ordinary events,
# and then the most of each thing that a run can hold.
# The test runner sets PROGRAM and PORT.
import os
import socket
import subprocess
import threading

PORT = int(os.environ["PORT"])


def jobs():
    for turn in range(150_000):
        app = f"com.example.vendor.application{turn % 200}"
        tag = f"*job*/{app}/androidx.work.impl.background.systemjob.SystemJobService"
        yield f"WAKE com.android.server.job {tag} FOR {app}"
        yield f"RELEASE com.android.server.job {tag}"


def most_events():
    return ["TICK"] * 1_000_000


def longest_lines():
    return ["SENT s 0 FOR " + " ".join(f"{app:0200}" for app in range(20))] * 5000


def most_apps_in_an_event():
    return ["SENT s 0 FOR" + " a" * 1000] * 1000


def record_and_delete(name, actions):
    with socket.create_connection(("127.0.0.1", PORT), timeout=120) as connection:
        replies = connection.makefile()

        def expect(line, expected):
            connection.sendall(f"{line}\n".encode())
            reply = replies.readline().rstrip("\n")
            assert reply == expected, f"{line} gave {reply!r}"

        expect(f"OPEN {name}", "OK 0 0")
        lines = [f"{number} 0 {action}\n" for number, action in enumerate(actions, 1)]
        stream = "".join(lines).encode()
        threading.Thread(target=connection.sendall, args=[stream], daemon=True).start()
        for number in range(1, len(lines) + 1):
            assert replies.readline() == f"OK {number}\n", f"{name}: {number} wasn't confirmed"

        expect(f"DELETE {name}", "OK")
        expect("RUNS", "OK 0")


command = [os.environ["PROGRAM"], "--listen", f"127.0.0.1:{PORT}", "--data", "data"]
server = subprocess.Popen(command, stdout=subprocess.PIPE, env={**os.environ, "STET_MEMORY": "64M"})
try:
    assert server.stdout.readline().startswith(b"listening"), "the server didn't start"
    for shape in [jobs, most_events, longest_lines, most_apps_in_an_event]:
        record_and_delete(shape.__name__, shape())
finally:
    server.kill()
