import ./helpers { model_of, timeline_of }

test joules {
  0                         => "0"
  1                         => "0.000000001"
  1_500_000_000             => "1.5"
  10_000_000_000            => "10"
  4_743_360_000_000_000_001 => "4743360000.000000001"
}

test "each report lists the costliest app first, and breaks ties by name" {
  run = timeline_of(["0 WAKE gps fix FOR z y", "4000 RESTART", "4000 WAKE x job", "5000 TICK"])
  costs = bill.replay(run, model_of("IDLE 10 AWAKE 1000 SEND 0"))
  expect lines(:shares, run, costs) == [
    "RUN ms=5000 restarts=1 stray_releases=0",
    "TOTAL 5.05",
    "IDLE 0.05",
    "SHARE y 2 awake=2 sending=0 tail=0",
    "SHARE z 2 awake=2 sending=0 tail=0",
    "SHARE x 1 awake=1 sending=0 tail=0",
  ]
  expect lines(:savings, run, costs)[1..]
    == ["TOTAL 5.05", "SAVING x 1", "SAVING y 0", "SAVING z 0"]
}
