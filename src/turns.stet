// Decides when a report is made.
import server/slots
import ./rejection { Rejection }
import ./units { Name }

const max_reports_at_once = 2  // Each holds a whole run's timeline in memory.
const max_wait = 1m

pub fn run_report<R, E>(_run: Name, make: fn() -> R fails E) -> R {
  slots.run_when_free("reports", () => max_reports_at_once, max_wait, make) else fail Rejection.busy
}
