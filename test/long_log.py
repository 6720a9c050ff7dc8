#!/usr/bin/env python3
# A script may write a long log before it reads any reply.
from harness import Client, encode, numbered, server

EVENTS = 1_000_000


def log_of(tag):
    return encode(numbered(f"{n} WAKE com.example.mail {tag}" for n in range(1, EVENTS + 1)))


def write_without_reading(run, log):
    script = Client(timeout=50)  # That's less than the minute after which it would be cut off.
    script.expect("MODEL pixel IDLE 5 AWAKE 100 SEND 1000", "OK")
    script.expect(f"OPEN {run}", "OK 0 0")
    script.socket.sendall(log)
    return script


with server(memory="256M"):
    script = write_without_reading("unread", log_of("sync"))
    script.expect_confirmed(EVENTS)
    _, total, _, share = script.rows("SHARES unread pixel", 4)
    assert total[1] == "104.9999" and share[2] == "99.9999", (total, share)
    script.close()

    # It may write all that README.md allows, and stop sending.
    widest = log_of("t" * 30)
    assert 64_000_000 < len(widest) <= 64 << 20
    script = write_without_reading("widest", widest)
    script.stop_sending()
    script.expect_confirmed(EVENTS)
    script.expect_closed()
