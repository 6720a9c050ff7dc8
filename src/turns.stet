// Decides when a report is made, so that one run's reports take neither all the slots nor all the
// memory from another's.
import server/slots
import ./rejection { Rejection }
import ./state { max_run_weight }
import ./units { Name }

const max_reports_at_once = 2  // Each holds a whole run's timeline in memory.
const max_wait = 1m

// Reports share memory by their runs' weights. This is room for any that can have slots at once.
const all_room = max_reports_at_once * max_run_weight

// A run's reports wait for each other before they take a slot, so one run never holds or queues for
// more than one. `make` returns none if memory runs out.
pub fn run_report<R, E>(run: Name, weight: Size, make: fn() -> R? fails E) -> R {
  require weight <= max_run_weight

  deadline = Clock.monotonic() + max_wait
  in_slot("run {run}", 1, deadline, () => {
    in_slot("reports", max_reports_at_once, deadline, () => {
      // Memory may have run out only because of the other report. So there's a second try, which
      // leaves room just for a run a tenth of this one's size.
      in_room(weight, deadline, make)
        else in_room(all_room - weight / 10, deadline, make)
        else fail Rejection.memory
    })
  })
}

fn in_slot<R, E>(key: Str, count: Size, deadline: MonotonicTime, f: fn() -> R fails E) -> R {
  slots.run_when_free(key, () => count, deadline - Clock.monotonic(), f) else fail Rejection.busy
}

fn in_room<R, E>(room: Size, deadline: MonotonicTime, f: fn() -> R fails E) -> R {
  slots.run_when_free_by_size("room", room, all_room, deadline - Clock.monotonic(), f)
    else fail Rejection.busy
}
