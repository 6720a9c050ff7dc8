import tasks

// One run is named like `slots_key`, to show that its own key doesn't clash with that.
type RunName = a | b | c | reports

// In seconds. They're coarse, so that queues often last for over a minute.
table Length | seconds: Int {
  instant    | 0
  short      | 7
  long       | 25
  longest    | 45
}

data Ask { run: RunName, delay: Length, takes: Length }
type Asks = List<Ask> where it.size <= 10

// The times are in milliseconds. A report that's refused ends as its wait does.
data Outcome { run: RunName, asked: Int, waited_until: Int, ended: Int, is_refused: Bool }

fn outcomes_of(asks: [Ask]) -> List<Outcome> {
  start = Clock.monotonic()
  tasks.map(asks, ask => {
    _ = tasks.sleep(Duration.from_seconds(ask.delay.seconds))
    asked = ms_since(start)
    began: Int? = run_report(ask.run.name, max_run_weight, () => {
      now = ms_since(start)
      _ = tasks.sleep(Duration.from_seconds(ask.takes.seconds))
      now
    }) catch Rejection(:busy) {
      none
    }

    ended = ms_since(start)
    Outcome {
      run: ask.run,
      asked,
      waited_until: began else ended,
      ended,
      is_refused: began is none,
    }
  })
}

fn ms_since(start: MonotonicTime) -> Int { (Clock.monotonic() - start).ms() }

test "a report waits only for its own run or for two others, and for a minute at most" (
  asks: Asks,
) {
  outcomes = outcomes_of(asks)
  for outcome in outcomes {
    waited = outcome.waited_until - outcome.asked
    expect waited < 60_100
    expect not outcome.is_refused or waited >= 60_000
  }

  // Everything happens on about a whole second, so this looks halfway between them.
  for now in 500..150_000 by 1000 {
    running = outcomes.filter(it => it.waited_until <= now < it.ended).map(it => it.run)
    expect running.size <= 2
    for waiting in outcomes.filter(it => it.asked <= now < it.waited_until) {
      expect running.has(waiting.run) or Set.of(running).size == 2
    }
  }
}

// ## Running out of memory

// Asks for a report that takes 10 s, and runs out of memory if it begins before `fits_from`.
// Returns the second in which it was answered, and whether it had fitted.
fn ask_at(
  second: Int,
  run: Name,
  weight: Size,
  fits_from: Int,
  start: MonotonicTime,
) -> (Int, Bool) {
  _ = tasks.sleep(Duration.from_seconds(second))
  has_fitted = run_report(run, weight, () => {
    fits = ms_since(start) >= fits_from * 1000
    _ = tasks.sleep(10s)
    if not fits { fail Rejection.memory }
    true
  }) catch Rejection(:memory) {
    false
  }

  (ms_since(start) / 1000, has_fitted)
}

test "a report that runs out of memory beside another is tried again after it" {
  start = Clock.monotonic()
  expect tasks.all(() => ask_at(0, "a", 1000, 15, start), () => ask_at(5, "b", 1000, 0, start))
    == ((25, true), (15, true))
}

test "a report that never fits is refused after its second try, which a small run doesn't wait for" {
  start = Clock.monotonic()
  expect tasks.all(() => ask_at(0, "a", 1000, 999, start), () => ask_at(12, "b", 100, 0, start))
    == ((20, false), (22, true))
}

test "a run of over a tenth of the weight waits for the second try" {
  start = Clock.monotonic()
  expect tasks.all(() => ask_at(0, "a", 1000, 999, start), () => ask_at(12, "b", 101, 0, start))
    == ((20, false), (30, true))
}
