#!/usr/bin/env python3
# Records a run that's larger than the server's memory, and then deletes it.
# The test runner sets PROGRAM and PORT.
import os
import socket
import subprocess
import threading

PORT = int(os.environ["PORT"])


def jobs():
    for turn in range(150_000):
        app = f"com.example.vendor.application{turn % 200}"
        tag = f"*job*/{app}/androidx.work.impl.background.systemjob.SystemJobService"
        yield f"WAKE com.android.server.job {tag} FOR {app}"
        yield f"RELEASE com.android.server.job {tag}"


def record_and_delete(name, actions):
    with socket.create_connection(("127.0.0.1", PORT), timeout=120) as connection:
        replies = connection.makefile()

        def expect(line, expected):
            connection.sendall(f"{line}\n".encode())
            reply = replies.readline().rstrip("\n")
            assert reply == expected, f"{line} gave {reply!r}"

        expect(f"OPEN {name}", "OK 0 0")
        lines = [f"{number} 0 {action}\n" for number, action in enumerate(actions, 1)]
        stream = "".join(lines).encode()
        threading.Thread(target=connection.sendall, args=[stream], daemon=True).start()
        for number in range(1, len(lines) + 1):
            assert replies.readline() == f"OK {number}\n", f"{name}: {number} wasn't confirmed"

        expect(f"DELETE {name}", "OK")
        expect("RUNS", "OK 0")


command = [os.environ["PROGRAM"], "--listen", f"127.0.0.1:{PORT}", "--data", "data"]
server = subprocess.Popen(command, stdout=subprocess.PIPE, env={**os.environ, "STET_MEMORY": "64M"})
try:
    assert server.stdout.readline().startswith(b"listening"), "the server didn't start"
    record_and_delete("jobs", jobs())
finally:
    server.kill()
