#!/usr/bin/env python3
# Fills the listener of a server that may open few files, and checks what the next client is told.
# The test runner sets PROGRAM and PORT.
import os
import resource
import socket
import subprocess
import time

PORT = int(os.environ["PORT"])
MAX_FILES = 256


def limit_files():
    resource.setrlimit(resource.RLIMIT_NOFILE, (MAX_FILES, MAX_FILES))


def connect():
    with socket.create_connection(("127.0.0.1", PORT), timeout=30) as connection:
        return connection.makefile("rw")  # This keeps the connection open until it's closed too.


def ask(client, line):
    client.write(f"{line}\n")
    client.flush()
    return client.readline().rstrip("\n")


command = [os.environ["PROGRAM"], "--listen", f"127.0.0.1:{PORT}", "--data", "data"]
server = subprocess.Popen(command, stdout=subprocess.PIPE, preexec_fn=limit_files)
try:
    assert server.stdout.readline().startswith(b"listening"), "the server didn't start"
    phones = []
    for _ in range(MAX_FILES):
        phone = connect()
        reply = ask(phone, f"OPEN run-{len(phones)}")
        if reply != "OK 0 0":
            break
        phones.append(phone)

    assert reply == "ERR busy", f"client {len(phones) + 1} got {reply!r}"
    assert phone.read() == "", "the refused connection wasn't closed"
    assert len(phones) >= MAX_FILES // 8, f"there was room for only {len(phones)} phones"

    # No phone lost its place, and the refused one's OPEN wasn't run.
    for phone in phones:
        assert ask(phone, "1 0 TICK") == "OK 1"
    assert ask(phones[0], f"DELETE run-{len(phones)}") == "ERR missing"

    # When one leaves, there's room again as soon as the server has seen it go.
    phones.pop().close()
    deadline = time.monotonic() + 20
    while (reply := ask(connect(), "OPEN late")) == "ERR busy" and time.monotonic() < deadline:
        time.sleep(0.1)
    assert reply == "OK 0 0", f"the next client got {reply!r}"
finally:
    server.kill()
