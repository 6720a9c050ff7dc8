#!/usr/bin/env python3
# Fills the listener of a server that may open few files, and checks what the next client is told.
import time

from harness import Client, server

MAX_FILES = 256


def open_run(name):
    phone = Client(timeout=30)
    return phone, phone.ask(f"OPEN {name}")


with server(max_files=MAX_FILES):
    phones = []
    for _ in range(MAX_FILES):
        phone, reply = open_run(f"run-{len(phones)}")
        if reply != "OK 0 0":
            break
        phones.append(phone)

    assert reply == "ERR busy", f"client {len(phones) + 1} got {reply!r}"
    phone.expect_closed()
    assert len(phones) >= MAX_FILES // 8, f"there was room for only {len(phones)} phones"

    # No phone lost its place, and the refused one's OPEN wasn't run.
    for phone in phones:
        phone.expect("1 0 TICK", "OK 1")
    phones[0].expect(f"DELETE run-{len(phones)}", "ERR missing")

    # When one leaves, there's room again as soon as the server has seen it go.
    phones.pop().close()
    deadline = time.monotonic() + 20
    while (reply := open_run("late")[1]) == "ERR busy" and time.monotonic() < deadline:
        time.sleep(0.1)
    assert reply == "OK 0 0", f"the next client got {reply!r}"
