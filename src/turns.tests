import tasks

type RunName = a | b | c | reports

// In seconds. They're coarse, so that queues often last for over a minute.
table Length | seconds: Int {
  instant    | 0
  short      | 7
  long       | 25
  longest    | 45
}

data Ask { run: RunName, delay: Length, takes: Length }
type Asks = List<Ask> where it.size <= 10

// The times are in milliseconds. A report that's refused ends as its wait does.
data Outcome { run: RunName, asked: Int, waited_until: Int, ended: Int, is_refused: Bool }

fn outcomes_of(asks: [Ask]) -> List<Outcome> {
  start = Clock.monotonic()
  tasks.map(asks, ask => {
    _ = tasks.sleep(Duration.from_seconds(ask.delay.seconds))
    asked = ms_since(start)
    began: Int? = run_report(ask.run.name, () => {
      now = ms_since(start)
      _ = tasks.sleep(Duration.from_seconds(ask.takes.seconds))
      now
    }) catch Rejection(:busy) {
      none
    }

    ended = ms_since(start)
    Outcome {
      run: ask.run,
      asked,
      waited_until: began else ended,
      ended,
      is_refused: began is none,
    }
  })
}

fn ms_since(start: MonotonicTime) -> Int { (Clock.monotonic() - start).ms() }

test "a report waits only for its own run or for two others, and for a minute at most" (
  asks: Asks,
) {
  outcomes = outcomes_of(asks)
  for outcome in outcomes {
    waited = outcome.waited_until - outcome.asked
    expect waited < 60_100
    expect not outcome.is_refused or waited >= 60_000
  }

  // Everything happens on about a whole second, so this looks halfway between them.
  for now in 500..150_000 by 1000 {
    running = outcomes.filter(it => it.waited_until <= now < it.ended).map(it => it.run)
    expect running.size <= 2
    for waiting in outcomes.filter(it => it.asked <= now < it.waited_until) {
      expect running.has(waiting.run) or Set.of(running).size == 2
    }
  }
}
