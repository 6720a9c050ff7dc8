// Decides when a report is made.
import server/slots
import ./rejection { Rejection }
import ./units { Name }

const max_reports_at_once = 2  // Each holds a whole run's timeline in memory.
const max_wait = 1m

// A run's reports wait for each other before they take a slot, so one run never holds or queues for
// more than one.
pub fn run_report<R, E>(run: Name, make: fn() -> R fails E) -> R {
  deadline = Clock.monotonic() + max_wait
  in_slot("run {run}", 1, deadline, () => in_slot("reports", max_reports_at_once, deadline, make))
}

fn in_slot<R, E>(key: Str, count: Size, deadline: MonotonicTime, f: fn() -> R fails E) -> R {
  slots.run_when_free(key, () => count, deadline - Clock.monotonic(), f) else fail Rejection.busy
}
