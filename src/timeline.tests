import ./helpers { timeline_of }

fn describe(timeline: Timeline, spans: [Span]) -> Text {
  spans.map(span => "{timeline.apps[span.app]} {span.from}-{span.to}").join(", ")
}

// These two return a text for each session.
fn wakes(lines: [Text]) -> List<Text> {
  timeline = timeline_of(lines)
  timeline.sessions.map(session => describe(timeline, session.wakes))
}

fn sends(lines: [Text]) -> List<Text> {
  timeline = timeline_of(lines)
  timeline.sessions.map(session => describe(timeline, session.sends))
}

test "a request lasts until its own release, or to the last event" {
  expect wakes([
    "1 WAKE a x", "2 WAKE a y", "3 WAKE b x", "4 RELEASE a y", "5 RELEASE b x", "9 TICK",
  ]) == ["a 1-9, a 2-4, b 3-5"]
}

test "work on behalf of apps is theirs, and the service isn't listed" {
  lines: List<Text> = ["1 WAKE gps fix FOR a b", "5 SENT gps 2 FOR b", "7 RELEASE gps fix"]
  expect wakes(lines) == ["a 1-7, b 1-7"]
  expect sends(lines) == ["b 3-5"]
  expect timeline_of(lines).apps == ["a", "b"]
}

test "an app can't release what a service holds for it" {
  lines: List<Text> = ["1 WAKE gps fix FOR a", "2 RELEASE a fix", "9 TICK"]
  expect wakes(lines) == ["a 1-9"]
  expect timeline_of(lines).stray_releases == 1
}

test "a request that's made again replaces the first, and one release ends it" {
  expect wakes(["1 WAKE gps fix FOR a", "4 WAKE gps fix FOR b", "6 RELEASE gps fix", "9 TICK"])
    == ["a 1-4, b 4-6"]
}

test "a restart ends every request, and a release after it finds nothing" {
  lines: List<Text> = ["1 WAKE a x", "2 WAKE gps fix FOR b", "5 RESTART", "7 RELEASE a x", "9 TICK"]
  expect wakes(lines) == ["a 1-5, b 2-5", ""]
  expect timeline_of(lines).stray_releases == 1
}

test "a request ends when its time is up, whatever comes after" {
  later = each("TICK", "RELEASE a x", "WAKE a x TIMEOUT 0", "RESTART")
  expect wakes(["1 WAKE a x TIMEOUT 3 FOR b c", "9 {later}"])[0].starts_with("b 1-4, c 1-4")
}

test "a request that has time left ends like any other" {
  later = each("TICK", "RELEASE a x", "RESTART")
  expect wakes(["1 WAKE a x TIMEOUT 31622400000", "9 {later}"])[0] == "a 1-9"
}

test "a release is a stray one from the moment that the time is up" {
  (at, strays) = each((3, 0), (4, 1), (5, 1))
  expect timeline_of(["1 WAKE a x TIMEOUT 3", "{at} RELEASE a x"]).stray_releases == strays
}

test "a request that's replaced takes the new timeout, or none" {
  (timeout, end) = each(("TIMEOUT 1", 3), ("TIMEOUT 5", 7), ("", 9))
  expect wakes(["1 WAKE a x TIMEOUT 3", "2 WAKE a x {timeout}", "9 TICK"]) == ["a 1-2, a 2-{end}"]
}

test "a timeout doesn't reach a later request, after a release or a restart" {
  expect wakes(["1 WAKE a x TIMEOUT 5", "2 RELEASE a x", "3 WAKE a x", "9 TICK"])
    == ["a 1-2, a 3-9"]
  expect wakes(["1 WAKE a x TIMEOUT 5", "2 RESTART", "3 WAKE a x", "9 TICK"]) == ["a 1-2", "a 3-9"]
}

test "the longest timeout fits at the end of the longest run" {
  year = units.max_millis
  expect wakes(["{year - 1} WAKE a x TIMEOUT {year}", "{year} WAKE a y TIMEOUT {year}"])
    == ["a {year - 1}-{year}, a {year}-{year}"]
}

test "a transmission reaches back from its end, but not past the start of its session" {
  expect sends(["3 SENT a 1", "4 SENT b 10", "5 RESTART", "7 SENT a 4"])
    == ["b 0-4, a 2-3", "a 5-7"]
}

test "a span knows which of the run's events it came from" {
  timeline = timeline_of([
    "0 TICK", "1 WAKE s x FOR a b", "2 WAKE s x FOR a", "3 SENT a 1", "4 RESTART", "5 WAKE a y",
  ])

  expect timeline.sessions.map(session => session.wakes.map(span => span.origin))
    == [[1, 1, 2], [5]]
  expect timeline.sessions[0].sends.map(span => span.origin) == [3]
}
