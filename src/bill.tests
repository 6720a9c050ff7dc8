import ./helpers { model_of, timeline_of }

// The powers are 5, 100, 1000, 600 and 200 microwatts, so that the sums are easy to follow.
fn bill_for(lines: [Text]) -> Bill {
  model = model_of("IDLE 0.005 AWAKE 0.1 SEND 1 TAIL 0.6 50 TAIL 0.2 100")
  replay(timeline_of(lines), model)
}

test "a run with no events costs nothing" {
  expect bill_for([]) == Bill { total: 0, idle: 0, accounts: [] }
}

test "apps split the time that they overlap, and neither would save it" {
  bill = bill_for(["0 WAKE a x", "10 WAKE b x", "30 RELEASE a x", "70 RELEASE b x", "100 TICK"])
  expect bill.idle == 500 and bill.total == 7500
  expect bill.accounts
    == [Account { awake: 2000, saving: 1000 }, Account { awake: 5000, saving: 4000 }]
}

test "an app pays no more for holding two requests" {
  bill = bill_for(["0 WAKE a x", "0 WAKE a y", "0 WAKE b x", "10 TICK"])
  expect bill.accounts == [Account { awake: 500 }, Account { awake: 500 }]
}

test "the odd nanojoules go to the apps that were charged first" {
  bill = bill_for(["0 WAKE gps fix FOR c a b", "10 TICK"])
  expect bill.accounts.map(account => account.awake) == [340, 330, 330]
}

test "each of the radio's layers is rounded by itself, even if their sum would divide evenly" {
  model = model_of("IDLE 0 AWAKE 0 SEND 0.002 TAIL 0.001 10")
  bill = replay(timeline_of(["1000 SENT s 1000 FOR a b"]), model)
  expect bill.accounts == [Account { sending: 2000 }, Account {}]
}

test "at worst, rounding moves nearly six nanojoules a millisecond to the first app" {
  tail = "TAIL 0.004 1 TAIL 0.003 1 TAIL 0.002 1 TAIL 0.001 1"
  apps = List.filled_by(1000, i => "{i}").join(" ")
  run = timeline_of(["0 WAKE s x FOR {apps}", "1000 SENT s 1000 FOR {apps}"])
  bill = replay(run, model_of("IDLE 0 AWAKE 0.001 SEND 0.005 {tail}"))

  // An even split would be 6 each.
  expect bill.total == 6000 and bill.accounts[0] == Account { awake: 1000, sending: 5000 }
}

test "a lone transmission pays for its whole tail" {
  expect bill_for(["10 SENT a 10", "999 TICK"]).accounts
    == [Account { sending: 10_000, tail: 50_000, saving: 60_000 }]
}

test "an app that sends during another's tail shares it, and saves only what it added" {
  // b sends from 100 to 110. a needs the 200 until 160, so each pays half of that from 100.
  expect bill_for(["10 SENT a 10", "110 SENT b 10", "999 TICK"]).accounts == [
    Account { sending: 10_000, tail: 44_000, saving: 48_000 },
    Account { sending: 9_000, tail: 45_000, saving: 48_000 },
  ]
}

test "a restart cuts the tail short, and so does the end of the run" {
  expected: List<Account> = [Account { tail: 12_000, saving: 12_000 }]
  expect bill_for(["10 SENT a 0", "30 RESTART", "999 TICK"]).accounts == expected
  expect bill_for(["10 SENT a 0", "30 TICK"]).accounts == expected
}

test "the longest run at the highest powers adds up" {
  year = units.max_millis
  model = model_of("IDLE 50000 AWAKE 50000 SEND 50000" + " TAIL 50000 {year}".repeat(4))
  bill = replay(timeline_of(["0 WAKE a x", "1 SENT a 1", "{year} TICK"]), model)
  expect bill.total == 4_743_360_000_000_000_000
  expect bill.accounts[0].share() == bill.total - bill.idle
}
