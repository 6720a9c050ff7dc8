import ./helpers { app_in, model_of, pixel_model, timeline_of }

test joules {
  0                         => "0"
  1                         => "0.000000001"
  1_500_000_000             => "1.5"
  10_000_000_000            => "10"
  4_743_360_000_000_000_001 => "4743360000.000000001"
}

test "each report lists the costliest app first, and breaks ties by name" {
  run = timeline_of(["0 WAKE gps fix FOR z y", "4000 RESTART", "4000 WAKE x job", "5000 TICK"])
  costs = bill.replay(run, model_of("IDLE 10 AWAKE 1000 SEND 0"))
  expect ranking_lines(:shares, run, costs) == [
    "RUN ms=5000 restarts=1 stray_releases=0",
    "TOTAL 5.05",
    "IDLE 0.05",
    "SHARE y 2 awake=2 sending=0 tail=0",
    "SHARE z 2 awake=2 sending=0 tail=0",
    "SHARE x 1 awake=1 sending=0 tail=0",
  ]
  expect ranking_lines(:savings, run, costs)[1..]
    == ["TOTAL 5.05", "SAVING x 1", "SAVING y 0", "SAVING z 0"]
}

// ## One app's causes

fn causes_report(events: [Text], app: Name) -> List<Text> {
  app_in(events, app).causes_report(pixel_model())
}

test "two of an app's requests overlap each other, and another app's" {
  events: List<Text> = [
    "0 WAKE mail sync",
    "1000 WAKE jobs fetch FOR mail",
    "2000 WAKE chat push",
    "3000 RELEASE chat push",
    "4000 RELEASE mail sync",
    "6000 RELEASE jobs fetch",
  ]

  expect causes_report(events, "mail") == [
    "RUN ms=6000 restarts=0 stray_releases=0",
    "SHARE mail 0.55 awake=0.55 sending=0 tail=0",
    "WAKE jobs fetch 0.325 saving=0.2 holds=1 unreleased=0 held=5000 longest=5000 from=1000",
    "WAKE mail sync 0.225 saving=0.1 holds=1 unreleased=0 held=4000 longest=4000 from=0",
  ]
}

test "one request is held several times, and for two apps" {
  events: List<Text> = [
    "0 WAKE gps fix FOR maps",
    "1000 WAKE gps fix FOR maps taxi maps",
    "3000 WAKE gps fix FOR taxi",
    "4000 WAKE gps fix FOR maps",
    "5000 RELEASE gps fix",
    "5000 WAKE gps fix FOR maps",
    "8000 RESTART",
    "9000 RELEASE gps fix",
    "9000 WAKE gps fix FOR maps",
  ]

  expect causes_report(events, "maps") == [
    "RUN ms=9000 restarts=1 stray_releases=1",
    "SHARE maps 0.6 awake=0.6 sending=0 tail=0",
    "WAKE gps fix 0.6 saving=0.5 holds=4 unreleased=2 held=7000 longest=3000 from=0",
  ]
  expect causes_report(events, "taxi")[2..]
    == ["WAKE gps fix 0.2 saving=0.1 holds=1 unreleased=0 held=3000 longest=3000 from=1000"]
}

test "two senders share a tail" {
  events: List<Text> = [
    "1000 SENT mail 1000",
    "4000 SENT push 1000 FOR mail mail",
    "30000 SENT mail 0",
    "31000 TICK",
  ]
  expect causes_report(events, "mail") == [
    "RUN ms=31000 restarts=0 stray_releases=0",
    "SHARE mail 8.8 awake=0 sending=2 tail=6.8",
    "SENT mail 4.7 saving=2.8 count=2",
    "SENT push 4.1 saving=2.2 count=1",
  ]
}

test "the odd nanojoules and a tie both go to the causes that came first" {
  events: List<Text> = ["0 WAKE a y", "0 WAKE a x", "0 WAKE a w", "0 WAKE b v", "1000 TICK"]
  expect causes_report(events, "a") == [
    "RUN ms=1000 restarts=0 stray_releases=0",
    "SHARE a 0.05 awake=0.05 sending=0 tail=0",
    "WAKE a y 0.016667 saving=0 holds=1 unreleased=1 held=1000 longest=1000 from=0",
    "WAKE a x 0.016667 saving=0 holds=1 unreleased=1 held=1000 longest=1000 from=0",
    "WAKE a w 0.016666 saving=0 holds=1 unreleased=1 held=1000 longest=1000 from=0",
  ]
}

test "one request is released before its time is up, and another too late" {
  events: List<Text> = [
    "0 WAKE mail a TIMEOUT 5000",
    "2000 RELEASE mail a",
    "3000 WAKE mail a",
    "7000 RELEASE mail a",
    "8000 WAKE mail b TIMEOUT 1000",
    "9000 RELEASE mail b",
  ]

  expect causes_report(events, "mail") == [
    "RUN ms=9000 restarts=0 stray_releases=1",
    "SHARE mail 0.7 awake=0.7 sending=0 tail=0",
    "WAKE mail a 0.6 saving=0.6 holds=2 unreleased=0 held=6000 longest=4000 from=3000",
    "WAKE mail b 0.1 saving=0.1 holds=1 unreleased=0 held=1000 longest=1000 from=8000",
  ]
}

test "one timeout is taken away, and another has no length" {
  events: List<Text> = [
    "0 WAKE chat push TIMEOUT 1000",
    "500 WAKE chat push",
    "3000 WAKE chat ping TIMEOUT 0",
  ]

  expect causes_report(events, "chat") == [
    "RUN ms=3000 restarts=0 stray_releases=0",
    "SHARE chat 0.3 awake=0.3 sending=0 tail=0",
    "WAKE chat push 0.3 saving=0.3 holds=1 unreleased=1 held=3000 longest=3000 from=0",
    "WAKE chat ping 0 saving=0 holds=1 unreleased=0 held=0 longest=0 from=3000",
  ]
}

// Mail holds the tags t1, t2 and so on, one after another, for a millisecond each.
fn tags_in_turn(tags: Size) -> List<Text> {
  List
    .filled_by(tags, at => at)
    .flat_map(at => ["{at} WAKE mail t{at + 1}", "{at + 1} RELEASE mail t{at + 1}"])
}

test "the causes after the first thousand make one last row" {
  (tags, share, rest): (Size, Str, List<Text>) = each(
    (1000, "0.1", []),
    (1001, "0.1001", ["REST 0.0001 causes=1"]),
    (1002, "0.1002", ["REST 0.0002 causes=2"]),
  )

  headings: List<Text> = [
    "RUN ms={tags} restarts=0 stray_releases=0",
    "SHARE mail {share} awake={share} sending=0 tail=0",
  ]
  listed = List.filled_by(1000, at => {
    "WAKE mail t{at + 1} 0.0001 saving=0.0001 holds=1 unreleased=0 held=1 longest=1 from={at}"
  })

  expect causes_report(tags_in_turn(tags), "mail") == headings + listed + rest
}

test "it's the cheapest causes that are left for the last row, and not the latest" {
  events = tags_in_turn(1001) + ["2001 SENT mail 1000"]
  report = causes_report(events, "mail")
  expect report[2] == "SENT mail 1 saving=1 count=1"
  expect report[1001].starts_with("WAKE mail t999 ") and report[1002..] == ["REST 0.0002 causes=2"]
}
