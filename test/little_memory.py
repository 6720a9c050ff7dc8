#!/usr/bin/env python3
# Whatever a server with little memory can record, it can delete too. This tries ordinary events,
# and then the most of each thing that a run can hold.
from harness import Client, server


def jobs():
    for turn in range(150_000):
        app = f"com.example.vendor.application{turn % 200}"
        tag = f"*job*/{app}/androidx.work.impl.background.systemjob.SystemJobService"
        yield f"WAKE com.android.server.job {tag} FOR {app}"
        yield f"RELEASE com.android.server.job {tag}"


def most_events():
    return ["TICK"] * 1_000_000


def longest_lines():
    return ["SENT s 0 FOR " + " ".join(f"{app:0200}" for app in range(20))] * 5000


def most_apps_in_an_event():
    return ["SENT s 0 FOR" + " a" * 1000] * 1000


with server(memory="64M"):
    for shape in [jobs, most_events, longest_lines, most_apps_in_an_event]:
        phone = Client()
        phone.record(shape.__name__, (f"0 {action}" for action in shape()))
        phone.expect(f"DELETE {shape.__name__}", "OK")
        phone.expect("RUNS", "OK 0")
        phone.close()
