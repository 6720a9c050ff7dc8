import ./helpers { causes_of }

fn tally(lines: [Text]) -> Tally {
  [(_, only)] = causes_of(lines, "a").list[..] else panic("there's one cause")
  only
}

test "a cause is a request's who and tag, or a sender, in the order that they came for the app" {
  causes = causes_of(
    [
      "0 WAKE s y FOR b",
      "0 SENT s 1 FOR b a a",
      "1 WAKE a x",
      "2 WAKE s x FOR a",
      "3 WAKE s y FOR a",
      "4 RELEASE a x",
      "5 SENT a 1 FOR b",
      "6 WAKE a x",
      "7 SENT s 0 FOR a",
    ],
    "a",
  )

  expect causes.list.map(((cause, tally)) => (cause, tally.count)) == [
    (:sender("s"), 2),
    (:request("a", "x"), 2),
    (:request("s", "x"), 1),
    (:request("s", "y"), 1),
  ]
  expect causes.of_event == [none, 0, 1, 2, 3, none, none, 1, 0]
}

test "a WAKE that's still for the app continues its hold, and one that isn't ends it" {
  expect tally(["1 WAKE s x FOR a", "3 WAKE s x FOR b a", "6 WAKE s x FOR b", "9 RELEASE s x"])
    == Tally { count: 1, held: 5, longest: 5, longest_from: 1 }
}

test "a hold is unreleased only if a restart or the end of the run cuts it off" {
  expect tally(["1 WAKE a x", "2 RESTART", "3 RELEASE a x", "4 WAKE a x", "9 TICK"])
    == Tally { count: 2, unreleased: 2, held: 6, longest: 5, longest_from: 4 }
  expect tally(["1 WAKE a x", "2 RELEASE a x"]).unreleased == 0
}

test "a hold that times out isn't unreleased, even at the time of a restart or the last event" {
  last = each("RESTART", "TICK")
  expect tally(["1 WAKE a x TIMEOUT 3", "{each(4, 9)} {last}"])
    == Tally { count: 1, held: 3, longest: 3, longest_from: 1 }
  expect tally(["1 WAKE a x TIMEOUT 3", "3 {last}"])
    == Tally { count: 1, unreleased: 1, held: 2, longest: 2, longest_from: 1 }
}

test "a WAKE continues a hold only before its time is up" {
  expect tally(["1 WAKE a x TIMEOUT 3", "3 WAKE a x TIMEOUT 3", "9 TICK"])
    == Tally { count: 1, held: 5, longest: 5, longest_from: 1 }
  expect tally(["1 WAKE a x TIMEOUT 3", "{each(4, 5)} WAKE a x TIMEOUT 3", "9 TICK"])
    == Tally { count: 2, held: 6, longest: 3, longest_from: 1 }
}

test "of the longest holds the earliest is named, even if they have no length" {
  expect tally(["1 WAKE a x", "3 RELEASE a x", "3 WAKE a x", "5 RELEASE a x"])
    == Tally { count: 2, held: 4, longest: 2, longest_from: 1 }
  expect tally(["7 WAKE a x", "7 RELEASE a x", "9 WAKE a x"])
    == Tally { count: 2, unreleased: 1, longest_from: 7 }
}
