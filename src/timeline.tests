import ./helpers { timeline_of }

fn describe(timeline: Timeline, spans: [Span]) -> Text {
  spans.map(span => "{timeline.apps[span.app]} {span.from}-{span.to}").join(", ")
}

// These two return a text for each session.
fn wakes(lines: [Str]) -> List<Text> {
  timeline = timeline_of(lines)
  timeline.sessions.map(session => describe(timeline, session.wakes))
}

fn sends(lines: [Str]) -> List<Text> {
  timeline = timeline_of(lines)
  timeline.sessions.map(session => describe(timeline, session.sends))
}

test "a request lasts until its own release, or to the last event" {
  expect wakes([
    "1 WAKE a x", "2 WAKE a y", "3 WAKE b x", "4 RELEASE a y", "5 RELEASE b x", "9 TICK",
  ]) == ["a 1-9, a 2-4, b 3-5"]
}

test "work on behalf of apps is theirs, and the service isn't listed" {
  lines: List<Str> = ["1 WAKE gps fix FOR a b", "5 SENT gps 2 FOR b", "7 RELEASE gps fix"]
  expect wakes(lines) == ["a 1-7, b 1-7"]
  expect sends(lines) == ["b 3-5"]
  expect timeline_of(lines).apps == ["a", "b"]
}

test "an app can't release what a service holds for it" {
  lines: List<Str> = ["1 WAKE gps fix FOR a", "2 RELEASE a fix", "9 TICK"]
  expect wakes(lines) == ["a 1-9"]
  expect timeline_of(lines).stray_releases == 1
}

test "a request that's made again replaces the first, and one release ends it" {
  expect wakes(["1 WAKE gps fix FOR a", "4 WAKE gps fix FOR b", "6 RELEASE gps fix", "9 TICK"])
    == ["a 1-4, b 4-6"]
}

test "a restart ends every request, and a release after it finds nothing" {
  lines: List<Str> = ["1 WAKE a x", "2 WAKE gps fix FOR b", "5 RESTART", "7 RELEASE a x", "9 TICK"]
  expect wakes(lines) == ["a 1-5, b 2-5", ""]
  expect timeline_of(lines).stray_releases == 1
}

test "a transmission reaches back from its end, but not past the start of its session" {
  expect sends(["3 SENT a 1", "4 SENT b 10", "5 RESTART", "7 SENT a 4"])
    == ["b 0-4, a 2-3", "a 5-7"]
}

test "a span knows which of the run's events it came from" {
  timeline = timeline_of([
    "0 TICK", "1 WAKE s x FOR a b", "2 WAKE s x FOR a", "3 SENT a 1", "4 RESTART", "5 WAKE a y",
  ])

  expect timeline.sessions.map(session => session.wakes.map(span => span.origin))
    == [[1, 1, 2], [5]]
  expect timeline.sessions[0].sends.map(span => span.origin) == [3]
}
