"""Starts the built server and talks to it, for the scripts beside this file.

The test runner sets PROGRAM and PORT, and starts each script in an empty folder. It doesn't run
this file, which has no #! line.
"""
import contextlib
import os
import resource
import socket
import subprocess
import threading

PORT = int(os.environ["PORT"])
PIXEL = "MODEL pixel IDLE 5 AWAKE 100 SEND 1000 TAIL 600 5000 TAIL 200 10000"


def command(port=PORT):
    return [os.environ["PROGRAM"], "--listen", f"127.0.0.1:{port}", "--data", "data"]


@contextlib.contextmanager
def server(memory=None, max_files=None):
    """Runs the server, and kills it at the end of the block. Its data is left for the next one."""

    def limit_files():
        resource.setrlimit(resource.RLIMIT_NOFILE, (max_files, max_files))

    process = subprocess.Popen(
        command(),
        stdout=subprocess.PIPE,
        env={**os.environ, "STET_MEMORY": memory} if memory else None,
        preexec_fn=limit_files if max_files else None,
    )
    try:
        assert process.stdout.readline().startswith(b"listening"), "the server didn't start"
        yield process
    finally:
        process.kill()
        process.wait()


def numbered(events):
    """Returns the lines that send these events to a new run."""
    return [f"{number} {event}" for number, event in enumerate(events, 1)]


def encode(lines):
    return "".join(f"{line}\n" for line in lines).encode()


class Client:
    def __init__(self, timeout=120):
        self.socket = socket.create_connection(("127.0.0.1", PORT), timeout=timeout)
        self.replies = self.socket.makefile(newline="\n")

    def send(self, *lines):
        self.socket.sendall(encode(lines))

    def stop_sending(self):
        self.socket.shutdown(socket.SHUT_WR)

    def close(self):
        self.replies.close()
        self.socket.close()

    def read(self):
        line = self.replies.readline()
        assert line.endswith("\n"), f"the server closed the connection after {line!r}"
        return line[:-1]

    def expect_closed(self):
        rest = self.replies.read()
        assert rest == "", f"the server sent {rest[:100]!r} before it closed the connection"

    def ask(self, line):
        self.send(line)
        return self.read()

    def expect(self, line, expected):
        reply = self.ask(line)
        assert reply == expected, f"{line} gave {reply!r}"

    def report(self, line):
        """Returns a listing's lines, or else the refusal."""
        reply = self.ask(line)
        return [self.read() for _ in range(int(reply[3:]))] if reply.startswith("OK ") else reply

    def rows(self, line, size):
        """Expects a listing of this size, and returns the words of each line."""
        self.expect(line, f"OK {size}")
        return [self.read().split() for _ in range(size)]

    def expect_confirmed(self, count):
        for number in range(1, count + 1):
            reply = self.read()
            assert reply == f"OK {number}", f"event {number} got {reply!r}"

    def record(self, run, events):
        """Begins a run, and reads the replies while it streams the events, which have no numbers."""
        self.expect(f"OPEN {run}", "OK 0 0")
        lines = numbered(events)
        threading.Thread(target=self.send, args=lines, daemon=True).start()
        self.expect_confirmed(len(lines))
