// Listing and deleting runs, and sweeping what a deleted run leaves.
import tasks
import server/scenarios { power_loss, set_disk_fault, start, write_bytes }
import ../main { confirm, pixel, send, with_server }

with scenarios

test "a deleted run is gone, even for a phone that has it open" {
  with_server(() => {
    _ = send("phone", "OPEN b\n1 5 TICK\nOPEN a\n1 7 TICK")
    expect send("team", "RUNS") == "OK 2\na 1 7\nb 1 5"
    expect send("team", "DELETE a\nRUNS") == "OK\nOK 1\nb 1 5"
    expect send("phone", "2 8 TICK\nOPEN a\n2 8 TICK") == "ERR missing\nOK 0 0\nERR gap"
  })
}

test "a phone whose run was deleted can't write into a new run of that name" {
  with_server(() => {
    expect send("stale", "OPEN r\n1 0 WAKE mail sync") == "OK 0 0\nOK 1"
    expect send("team", "DELETE r") == "OK"
    expect send("fresh", "OPEN r\n1 0 WAKE maps fix") == "OK 0 0\nOK 1"
    expect send("stale", "2 5000 SENT mail 4000") == "ERR missing"
    expect send("fresh", "2 30 RELEASE maps fix") == "OK 2"
  })
}

test "a run that's deleted during a write and a report is seen whole or not at all" {
  with_server(() => {
    _ = send("phone", "{pixel}\nOPEN r\n1 0 WAKE a x\n2 10000 TICK")
    (written, report, deleted) = simulate(
      only: [],
      () => tasks.all(
        () => send("phone", "3 10000 TICK"),
        () => send("reader", "SAVINGS r pixel"),
        () => send("team", "DELETE r"),
      ),
    )

    expect written is "OK 3" | "ERR missing"
    expect report.ends_with("SAVING a 1") or report == "ERR missing"
    expect deleted == "OK"
    expect send("team", "OPEN r\nSAVINGS r pixel").ends_with("TOTAL 0")
  })
}

// A run of this many events takes several changes to sweep.
fn long_run() -> List<Text> { List.filled(1200, "0 SENT old 0") }

test "whatever fails during a delete, the run is whole or gone, and a new one gets nothing of it" {
  with_server(() => {
    _ = send("before", "{pixel}\nOPEN r")
    confirm("before", long_run())
    whole = send("before", "SAVINGS r pixel")
    deleted = simulate(() => send("before", "DELETE r"))

    report = send("after", "SAVINGS r pixel")
    if report == whole {
      expect deleted != "OK"
      expect send("after", "OPEN r\nDELETE r") == "OK 1200 0\nOK"
    } else {
      expect report == "ERR missing"
    }

    expect send("after", "OPEN r\n1 0 WAKE new x\nSAVINGS r pixel")
      == "OK 0 0\nOK 1\nOK 3\nRUN ms=0 restarts=0 stray_releases=0\nTOTAL 0\nSAVING new 0"
  })
}

test "a deleted run is swept, even if the power fails partway through" {
  with_server(() => {
    _ = send("before", "OPEN r")
    confirm("before", long_run())
    set_disk_fault(:slow(1s))
    if each(true, false) {
      expect send("before", "DELETE r") == "OK"
    } else {
      expect write_bytes("before", "DELETE r\n", 1500ms).bytes() == ""
      power_loss()
      set_disk_fault(:ok)
      start([])
      expect send("after", "RUNS") == "OK 0"
      scenarios.wait(10s)
      set_disk_fault(:slow(1s))
    }

    // An OPEN that found any pages would have to wait for the disk more than once.
    expect write_bytes("after", "OPEN r\n", 1500ms).bytes() == "OK 0 0\n"
  })
}

test "a run that's begun while its name is still being swept keeps its events, and gets no others" {
  with_server(() => {
    _ = send("before", "{pixel}\nOPEN r")
    confirm("before", long_run())
    set_disk_fault(:slow(1s))
    expect write_bytes("team", "DELETE r\n", 500ms).bytes() == ""
    expect write_bytes("phone", "OPEN r\n1 0 WAKE new x\n", 20s).bytes() == "OK 0 0\nOK 1\n"
    expect write_bytes("team", "", 20s).bytes() == "OK\n"
    expect send("team", "SAVINGS r pixel").ends_with("TOTAL 0\nSAVING new 0")
  })
}
