#!/usr/bin/env python3
# A second server that can't start says why by its exit code, and doesn't disturb the first.
import subprocess

from harness import PORT, Client, command, server


def exit_code(*more_options):
    second = subprocess.run(command(PORT + 1) + [*more_options], capture_output=True, timeout=50)
    return second.returncode


with server():
    phone = Client()
    phone.record("r", ["0 TICK"])
    assert exit_code() == 3, "its data folder is in use"
    assert exit_code("--colour") == 2, "there's no such option"
    phone.expect("2 5 TICK", "OK 2")
