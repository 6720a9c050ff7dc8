#!/usr/bin/env python3
# A report that doesn't fit in memory gets ERR memory, and its connection goes on.
import concurrent.futures

from harness import PIXEL, Client, server

APP = "com.example.mail"


def jobs(count):
    return (f"{n} WAKE {APP} *job*/{APP}/sync-{n} TIMEOUT 10" for n in range(1, count + 1))


def reports_of(run):
    return [f"SHARES {run} pixel", f"SAVINGS {run} pixel", f"CAUSES {run} pixel {APP}"]


with server(memory="1G"):
    team = Client()
    team.expect(PIXEL, "OK")
    team.record("large", jobs(1_000_000))
    team.record("medium", jobs(150_000))
    team.record("sends", (f"{n} SENT radio 1 FOR {APP} maps" for n in range(500_000)))
    lines = [line for run in ["large", "medium", "sends"] for line in reports_of(run)]
    answers = {line: team.report(line) for line in lines}
    assert all(isinstance(answer, list) for answer in answers.values()), "1 GB wasn't enough"
    assert answers["SHARES large pixel"][1] == "TOTAL 104.9999"

with server(memory="64M"):
    team = Client()
    team.expect("OPEN new", "OK 0 0")
    for line in reports_of("large"):
        team.expect(line, "ERR memory")
    team.expect("1 0 WAKE mail sync", "OK 1")
    team.expect("2 1000 TICK", "OK 2")
    assert team.report("SHARES new pixel")[3] == "SHARE mail 0.1 awake=0.1 sending=0 tail=0"

# Memory runs out at a different stage under each limit. The answer is whole, or else ERR memory.
for megabytes in [48, 96, 256, 384]:
    with server(memory=f"{megabytes}M"):
        team = Client()
        team.expect(f"OPEN beside-{megabytes}", "OK 0 0")
        for number, (line, answer) in enumerate(answers.items(), 1):
            assert team.report(line) in [answer, "ERR memory"], f"{line}, with {megabytes} MB"
            team.expect(f"{number} 0 TICK", f"OK {number}")

# A report that fits by itself is answered, even while another run's keep using up the memory.
with server(memory="128M"):
    team, greedy = Client(), Client()
    greedy.send(*reports_of("large") * 4)
    with concurrent.futures.ThreadPoolExecutor() as pool:
        refusals = pool.submit(lambda: [greedy.read() for _ in range(12)])
        while not refusals.done():
            for line in reports_of("medium")[:2]:
                assert team.report(line) == answers[line], f"{line} was crowded out"
    assert refusals.result() == ["ERR memory"] * 12, refusals.result()
