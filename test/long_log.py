#!/usr/bin/env python3
# A script may write a long log before it reads any reply. The test runner sets PROGRAM and PORT.
import os
import socket
import subprocess

PORT = int(os.environ["PORT"])
EVENTS = 1_000_000
CONFIRMED = "".join(f"OK {number}\n" for number in range(1, EVENTS + 1)).encode()


def log_of(tag):
    return "".join(f"{n} {n} WAKE com.example.mail {tag}\n" for n in range(1, EVENTS + 1)).encode()


def open_run(name):
    connection = socket.create_connection(("127.0.0.1", PORT), timeout=50)
    replies = connection.makefile("rb")
    connection.sendall(f"MODEL pixel IDLE 5 AWAKE 100 SEND 1000\nOPEN {name}\n".encode())
    assert replies.read(10) == b"OK\nOK 0 0\n"
    return connection, replies


def write_and_then_read():
    connection, replies = open_run("unread")
    connection.sendall(log_of("sync"))
    assert replies.read(len(CONFIRMED)) == CONFIRMED, "the events weren't confirmed in order"

    connection.sendall(b"SHARES unread pixel\n")
    _, _, total, _, share = [replies.readline().split() for _ in range(5)]
    assert total[1] == b"104.9999" and share[2] == b"99.9999", (total, share)


def write_the_most_and_stop_sending():
    log = log_of("t" * 30)
    assert 64_000_000 < len(log) <= 64 << 20
    connection, replies = open_run("widest")
    connection.sendall(log)
    connection.shutdown(socket.SHUT_WR)
    assert replies.read() == CONFIRMED, "the events weren't confirmed in order"


command = [os.environ["PROGRAM"], "--listen", f"127.0.0.1:{PORT}", "--data", "data"]
server = subprocess.Popen(command, stdout=subprocess.PIPE, env={**os.environ, "STET_MEMORY": "256M"})
try:
    assert server.stdout.readline().startswith(b"listening"), "the server didn't start"
    write_and_then_read()
    write_the_most_and_stop_sending()
finally:
    server.kill()
