// Decides when a report is made, so that one run's reports take neither all the slots nor all the
// memory from another's.
import server/slots
import ./rejection { Rejection }
import ./state { max_run_weight }
import ./units { Name }

const max_reports_at_once = 2  // Each holds a whole run's timeline in memory.
const max_wait = 1m

// A report waits for three things in turn, within one minute in all: for its own run's earlier
// reports, for a slot, and for room in memory. Its own run comes first, so that one run never holds
// or queues for more than one slot.
pub fn run_report<R, E>(run: Name, weight: Size, make: fn() -> R fails E | Rejection) -> R {
  require weight <= max_run_weight

  deadline = Clock.monotonic() + max_wait
  in_slot(run_key(run), 1, deadline, () => {
    in_slot(slots_key, max_reports_at_once, deadline, () => try_twice(weight, deadline, make))
  })
}

// ## Slots

// All three kinds of waiting share one table of keys, and a run may be named "reports" or "room".
// So its key has a prefix, or its report would wait for itself.
const slots_key = "reports"
const room_key = "room"

fn run_key(run: Name) -> Text { "run {run}" }

fn in_slot<R, E>(key: Str, count: Size, deadline: MonotonicTime, f: fn() -> R fails E) -> R {
  slots.run_when_free(key, () => count, deadline - Clock.monotonic(), f) else fail Rejection.busy
}

// ## Room in memory

// Room is counted in the weights of runs. There's enough for any reports that can have slots at
// once, so a first try only ever waits for another run's second.
const all_room = max_reports_at_once * max_run_weight

// A run is small beside one that's at least this many times its weight.
const small_run_ratio = 10

// `make` fails with `Rejection.memory` if it runs out. That may be only because of the report
// beside it, so it gets a second try, beside no run but a small one.
fn try_twice<R, E>(
  weight: Size,
  deadline: MonotonicTime,
  make: fn() -> R fails E | Rejection,
) -> R {
  in_room(weight, deadline, make) catch Rejection(:memory) {
    // It takes all the room but what the first try of the largest small run would need.
    largest_small_run = weight / small_run_ratio
    in_room(all_room - largest_small_run, deadline, make)
  }
}

fn in_room<R, E>(room: Size, deadline: MonotonicTime, f: fn() -> R fails E | Rejection) -> R {
  slots.run_when_free_by_size(room_key, room, all_room, deadline - Clock.monotonic(), f)
    else fail Rejection.busy
}
