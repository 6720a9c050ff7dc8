// Turns a run's events into the times during which each app was using the phone. This decides who
// pays for a piece of work, and when a request ends. It knows nothing of power.
part proofs/timeline

import ./event { Deadline, Event, RequestKey, Work, request_key }
import ./history { Boot, Use }
import ./units { Millis, Name }

// A position in a Timeline's `apps`. This and EventIndex are narrow to keep a Span small.
pub type AppIndex = u32

// A position in a run's events, counting from 0.
pub type EventIndex = u32

// An app used something from `from` up to, but not including, `to`. `origin` is the WAKE or the
// SENT that it came from.
pub data Span { app: AppIndex, from: Millis, to: Millis, origin: EventIndex }

// The time from one start of the phone to its next restart, or to the end of the run.
pub type Session {
  pub readonly start: Millis,
  pub readonly end: Millis,
  pub readonly wakes: List<Span>,
  pub readonly sends: List<Span>,
}
  // **Restarts.** Nothing reaches from one session into another.
  claim @start <= @end and lie_within(@wakes, @start, @end) and lie_within(@sends, @start, @end)
  claim are_in_order(@wakes) and are_in_order(@sends)

pub spec fn lie_within(spans: [Span], start: Int, end: Int) -> Bool {
  every span in spans { start <= span.from <= span.to <= end }
}

pub spec fn are_in_order(spans: [Span]) -> Bool {
  every j in 0..spans.size {
    every i in 0..j { spans[i].from <= spans[j].from }
  }
}

pub type Timeline {
  pub readonly apps: List<Name>,  // In the order that they were first charged.
  pub readonly sessions: List<Session>,
  pub readonly end: Millis,
  pub readonly stray_releases: Size,            // The releases that found no request to end.
  pub readonly events: ProofOnly<List<Event>>,  // What it was built from.
}
  // **On behalf.** It lists just the apps that some work was for, each once.
  claim lists_charged(@apps, @events) and are_distinct(@apps)
  // It has a session for each boot, whose spans are just that boot's requests and transmissions.
  claim has_session_per_boot(@sessions, @apps, history.boots(@events))
  claim @end == history.latest_boot(@events).end
  // **Harm.** No request keeps the phone awake after its time is up.
  claim every session in @sessions { end_in_time(session.wakes, @events) }

// Whether each span came from a WAKE, and goes on for no longer after it than its timeout allows.
spec fn end_in_time(spans: [Span], events: [Event]) -> Bool {
  every span in spans {
    events.get(span.origin) is some(event)
      and event.action is :wake(_, _)
      and span.from == event.at
      and if event.timeout is some(length) { span.to - span.from <= length }
  }
}

spec fn lists_charged(apps: [Name], events: [Event]) -> Bool {
  every app: Name {
    apps.has(app) == any event in events { history.charges(event, app) }
  }
}

pub spec fn are_distinct(apps: [Name]) -> Bool {
  every j in 0..apps.size {
    every i in 0..j { apps[i] != apps[j] }
  }
}

spec fn has_session_per_boot(sessions: [Session], apps: [Name], boots: [Boot]) -> Bool {
  sessions.size == boots.size
    and every i, session in sessions { matches_boot(session, apps, boots[i]) }
}

spec fn matches_boot(session: Session, apps: [Name], boot: Boot) -> Bool {
  session.start == boot.start
    and session.end == boot.end
    and are_below(session.wakes, apps.size)
    and are_below(session.sends, apps.size)
    and (every use: Use {
      shows(session.wakes, apps, use) == history.is_request(boot, use)
    })
    and (every use: Use {
      shows(session.sends, apps, use) == history.is_transmission(boot, use)
    })
}

pub spec fn are_below(spans: [Span], apps: Int) -> Bool {
  every span in spans { span.app < apps }
}

spec fn shows(spans: [Span], apps: [Name], use: Use) -> Bool {
  any span in spans {
    apps.get(span.app) == use.app and span.from == use.from and span.to == use.to
  }
}

// A wake request that no event has ended yet. One that times out stays until an event would have
// ended it, and its spans then stop at its deadline. So no queue of deadlines is needed.
data Request { since: Millis, deadline: Deadline, payers: List<AppIndex>, origin: EventIndex }

// Builds a Timeline an event at a time.
pub type Builder {
  apps: Roster = Roster {},
  finished: List<Session> = [],
  stray_releases: Size = 0,
  position: EventIndex = 0,  // That of the event that's being added, or else of the next.
  pub readonly events: ProofOnly<List<Event>> = proof_only([]),  // All that it has been given.

  // The rest is about the session that's under way.
  start: Millis = 0,
  now: Millis = 0,
  wakes: List<Span> = [],
  sends: List<Span> = [],
  requests: Map<RequestKey, Request> = Map(),
}
  claim @start <= @now and lie_within(@wakes, @start, @now) and lie_within(@sends, @start, @now)
  claim every _, request in @requests { @start <= request.since <= @now }
  claim every _, request in @requests { request.since <= (request.deadline.at else @now) }
  claim are_below(@wakes, @apps.names.size) and are_below(@sends, @apps.names.size)
  claim every _, request in @requests {
    every app in request.payers { app < @apps.names.size }
  }

// Whether the builder's spans and requests are those of its events.
pub spec fn Builder.is_up_to_date(self) -> Bool {
  opaque
  lists_charged(@apps.names, @events)
    and has_session_per_boot(@finished, @apps.names, history.past_boots(@events))
    and @is_in(history.latest_boot(@events))
    and @keeps_timeouts(@events)
}

pub fn Builder.new() -> Builder {
  claim result.events.size == 0 and result.is_up_to_date()

  Builder {}
}

pub fn Builder.add(edit self, event: Event) {
  proved require @is_up_to_date()
  claim @events == old @events + [event] and @is_up_to_date()

  spec before = self
  @apply(event)
  spec boot = history.latest_boot(@events)
  proof one_more_event(boot.events, event)
  proof if event.action is :restart {
    closed_session_matches(before, boot, @finished[@finished.size - 1])
  }

  prove lists_charged(@apps.names, @events + [event])
  prove has_session_per_boot(before.finished, @apps.names, history.past_boots(@events))
  prove @is_in(history.latest_boot(@events + [event]))
  prove @keeps_timeouts(@events + [event])
  @events = proof_only(@events + [event])
}

// Takes one step. `add` proves that these steps come to what src/history.stet says.
fn Builder.apply(edit self, event: Event) {
  require event.at >= @now
  claim @events == old @events and @position == old @position + 1

  // **Restarts.** A restart closes the session at its own time, and leaves nothing outstanding.
  claim if event.action is :restart {
    @requests.is_empty()
      and @wakes.is_empty()
      and @sends.is_empty()
      and @start == event.at
      and @finished.last() is some(session)
      and session.start == old @start
      and session.end == event.at
  }

  // Nothing else moves the edge of a session.
  claim @now == event.at and (old @finished).is_prefix_of(@finished)
  claim @finished.size == old @finished.size + if event.action is :restart { 1 } else { 0 }
  claim event.action is :restart or @start == old @start

  // **On behalf.** A request or a transmission goes to the apps that it was for, and no others.
  claim if event.action is :wake(work, tag) {
    @requests.get((work.by, tag)) is some(request)
      and request.since == event.at
      and request.deadline.at == history.time_up(event)
      and request.origin == old @position
      and are_payers(request.payers, @apps.names, work)
  }

  claim if event.action is :sent(work, _) {
    (old @sends).is_prefix_of(@sends)
      and are_payers(@sends[(old @sends).size..].map(span => span.app), @apps.names, work)
  }

  claim (old @apps.names).is_prefix_of(@apps.names)
  claim every app: Name {
    @apps.names.has(app) == ((old @apps.names).has(app) or history.charges(event, app))
  }

  // **Requests.** One that's released or replaced becomes a span for each of its apps. The others
  // go on, and a restart makes spans of them all.
  claim if event.action is :restart {
    @finished.last() is some(session) and closes(session, old self)
  } else if request_key(event.action) is some(key) and (old @requests).get(key) is some(request) {
    @wakes
      == old @wakes
        + spans_for(request.payers, request.since, request.end(event.at), request.origin)
  } else {
    @wakes == old @wakes
  }

  claim if event.action is :release(by, tag) { not @requests.has((by, tag)) }
  claim event.action is :restart or every key: RequestKey {
    request_key(event.action) == key or @requests.get(key) == (old @requests).get(key)
  }

  // **Strays.** A release is stray just if there's no such request, or its time is up.
  spec is_stray = event.action is :release(by, tag) and match (old @requests).get((by, tag)) {
    some(request) => request.deadline.at is some(time_up) and event.at >= time_up
    none => true
  }

  claim @stray_releases == old @stray_releases + Int(is_stray)

  // **Transmissions.** One ends at its event, and reaches back as far as its session allows.
  claim if event.action is :sent(_, length) {
    every span in @sends[(old @sends).size..] {
      span.from == max(event.at - length, @start) and span.to == event.at
    }
  } else {
    event.action is :restart or @sends == old @sends
  }

  @now = event.at
  match event.action {
    :wake(work, tag) => @begin_request(work, tag, event.deadline())
    :release(by, tag) => if not @end_request(by, tag) { @stray_releases += 1 }
    :sent(work, length) => @add_transmission(work, length)
    :restart => @restart()
    :tick => {}
  }

  @position += 1
}

// Whether these are the apps that the work was for, or else just whoever did it.
spec fn are_payers(apps: [Int], names: [Name], work: Work) -> Bool {
  wanted = if work.on_behalf_of.size > 0 { work.on_behalf_of } else { [work.by] }
  apps.size == wanted.size
    and every i, app in apps { 0 <= app < names.size and names[app] == wanted[i] }
}

spec fn spans_for(apps: [AppIndex], from: Millis, to: Millis, origin: EventIndex) -> [Span] {
  apps.map(app => Span { app, from, to, origin })
}

// Where its spans stop, if an event ends it at this time.
spec fn Request.end(self, now: Millis) -> Millis { history.sooner(@deadline.at, now) }

// Whether the session has just the builder's spans, and those of the requests that its end ends.
spec fn closes(session: Session, builder: Builder) -> Bool {
  is_permutation(session.sends, builder.sends) and every span: Span {
    session.wakes.has(span)
      == (builder.wakes.has(span)
        or (any _, request in builder.requests {
          span.from == request.since
            and span.to == request.end(session.end)
            and span.origin == request.origin
            and request.payers.has(span.app)
        }))
  }
}

// Requests that still have time left count up to the last event.
pub fn Builder.finish(take self) -> Timeline {
  proved require @is_up_to_date()
  claim result.events == old @events
  claim result.apps == old @apps.names and result.end == old @now
  claim result.sessions.size == old @finished.size + 1
    and (old @finished).is_prefix_of(result.sessions)
  claim result.sessions.last() is some(last) and last.start == old @start and last.end == old @now
  claim result.sessions.last() is some(last) and closes(last, old self)

  spec before = self
  @close_session()
  proof closed_session_matches(before, history.latest_boot(@events), @finished[@finished.size - 1])
  Timeline {
    apps: @apps.names,
    sessions: @finished,
    end: @now,
    stray_releases: @stray_releases,
    events: @events,
  }
}

// A request that's made again replaces the first, which lets a service change whom it's for.
fn Builder.begin_request(edit self, work: Work, tag: Name, deadline: Deadline) {
  proved require @now <= (deadline.at else @now)

  _ = @end_request(work.by, tag)
  payers = @apps.indexes_of(work.payers())
  @requests[(work.by, tag)] = Request { since: @now, deadline, payers, origin: @position }
}

// Returns false if there's no such request, or it has already timed out.
fn Builder.end_request(edit self, by: Name, tag: Name) -> Bool {
  request = @requests.swap_remove((by, tag)) else return false
  request.add_spans_to(edit @wakes, @now)
  not request.deadline.has_passed(@now)
}

// Any part of the transmission that came before the session began is left out.
fn Builder.add_transmission(edit self, work: Work, length: Millis) {
  payers = @apps.indexes_of(work.payers())
  add_spans(edit @sends, payers, max(@now - length, @start), @now, @position)
}

fn Builder.restart(edit self) {
  @close_session()
  @requests = Map()
  @start = @now
}

// Finishes the session that's under way, with spans for the requests that are left.
fn Builder.close_session(edit self) {
  claim @finished.last() is some(session) and closes(session, old self)

  var wakes = replace(edit @wakes, []), sends = replace(edit @sends, [])
  for _, request in @requests {
    invariant every span: Span {
      wakes.has(span)
        == ((old @wakes).has(span)
          or (any key, done in @requests {
            not _rest.has(key)
              and span.from == done.since
              and span.to == done.end(@now)
              and span.origin == done.origin
              and done.payers.has(span.app)
          }))
    }

    request.add_spans_to(edit wakes, @now)
  }

  wakes.sort_by_int(span => span.from)
  sends.sort_by_int(span => span.from)
  @finished.push(Session { start: @start, end: @now, wakes, sends })
}

// Adds a span for each of its apps, given that an event ends it at this time.
fn Request.add_spans_to(self, edit spans: List<Span>, now: Millis) {
  add_spans(edit spans, @payers, @since, @deadline.end_by(now), @origin)
}

fn add_spans(
  edit spans: List<Span>,
  payers: [AppIndex],
  from: Millis,
  to: Millis,
  origin: EventIndex,
) {
  claim spans == old spans + spans_for(payers, from, to, origin)
  claim every span: Span {
    spans.has(span)
      == ((old spans).has(span)
        or (payers.has(span.app) and span.from == from and span.to == to and span.origin == origin))
  }

  for app in payers { spans.push(Span { app, from, to, origin }) }
}

// Numbers the apps.
type Roster { names: List<Name> = [], indexes: Map<Name, AppIndex> = Map() }
  claim every name, index in @indexes { index < @names.size and @names[index] == name }
  claim every index, name in @names { @indexes.get(name) == index }

fn Roster.indexes_of(edit self, names: [Name]) -> List<AppIndex> {
  claim result.size == names.size
  claim every i, index in result { index < @names.size and @names[index] == names[i] }
  claim (old @names).is_prefix_of(@names)
  claim every name: Name {
    @names.has(name) == ((old @names).has(name) or names.has(name))
  }

  var indexes = List<AppIndex>()
  for name in names { indexes.push(@index_of(name)) }
  indexes
}

fn Roster.index_of(edit self, name: Name) -> AppIndex {
  if @indexes.get(name) is some(index) { return index }
  index = u32(@names.size)
  @names.push(name)
  @indexes[name] = index
  index
}
