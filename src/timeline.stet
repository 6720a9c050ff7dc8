// Turns a run's events into the times during which each app was using the phone. This decides who
// pays for a piece of work, and when a request ends. It knows nothing of power.
part proofs/timeline

import ./event { Deadline, Event, RequestKey, Work, request_key }
import ./history { Boot, Use }
import ./units { Millis, Name }

// A position in a Timeline's `apps`. This and EventIndex are narrow to keep a Span small.
pub type AppIndex = u32

// A position in a run's events, counting from 0.
pub type EventIndex = u32

// An app used something from `from` up to, but not including, `to`. `origin` is the WAKE or the
// SENT that it came from.
pub data Span { app: AppIndex, from: Millis, to: Millis, origin: EventIndex }

// The time from one start of the phone to its next restart, or to the end of the run.
pub type Session {
  pub readonly start: Millis,
  pub readonly end: Millis,
  pub readonly wakes: List<Span>,
  pub readonly sends: List<Span>,
}
  // **Restarts.** Nothing reaches from one session into another.
  claim @start <= @end and lie_within(@wakes, @start, @end) and lie_within(@sends, @start, @end)
  claim are_in_order(@wakes) and are_in_order(@sends)

pub type Timeline {
  pub readonly apps: List<Name>,  // In the order that they were first charged.
  pub readonly sessions: List<Session>,
  pub readonly end: Millis,
  pub readonly stray_releases: Size,            // The releases that found no request to end.
  pub readonly events: ProofOnly<List<Event>>,  // What it was built from.
}
  // **On behalf.** It lists just the apps that some work was for, each once.
  claim lists_charged(@apps, @events) and are_distinct(@apps)
  // It has a session for each boot, whose spans are just that boot's requests and transmissions.
  claim has_session_per_boot(@sessions, @apps, history.boots(@events))
  claim @end == history.latest_boot(@events).end
  // **Harm.** No request keeps the phone awake after its time is up.
  claim every session in @sessions { end_in_time(session.wakes, @events) }

// ## Building one

// A wake request that no event has ended yet. One that times out stays until an event would have
// ended it, and its spans then stop at its deadline. So no queue of deadlines is needed.
data Request { since: Millis, deadline: Deadline, payers: List<AppIndex>, origin: EventIndex }

// Builds a Timeline an event at a time.
pub type Builder {
  apps: Roster = Roster {},
  finished: List<Session> = [],
  stray_releases: Size = 0,
  position: EventIndex = 0,  // That of the event that's being added, or else of the next.
  pub readonly events: ProofOnly<List<Event>> = proof_only([]),  // All that it has been given.

  // The rest is about the session that's under way.
  start: Millis = 0,
  now: Millis = 0,
  wakes: List<Span> = [],
  sends: List<Span> = [],
  requests: Map<RequestKey, Request> = Map(),
}
  claim @start <= @now and lie_within(@wakes, @start, @now) and lie_within(@sends, @start, @now)
  claim every _, request in @requests { @start <= request.since <= @now }
  claim every _, request in @requests { request.since <= (request.deadline.at else @now) }
  claim are_below(@wakes, @apps.names.size) and are_below(@sends, @apps.names.size)
  claim every _, request in @requests {
    every app in request.payers { app < @apps.names.size }
  }

pub fn Builder.new() -> Builder {
  claim result.events.size == 0 and result.is_up_to_date()

  Builder {}
}

// `apply` does the work. The rest proves that it comes to what src/history.stet says.
pub fn Builder.add(edit self, event: Event) {
  proved require @is_up_to_date()
  claim @events == old @events + [event] and @is_up_to_date()

  spec before = self
  @apply(event)
  spec boot = history.latest_boot(@events)
  proof one_more_event(boot.events, event)
  proof if event.action is :restart {
    closed_session_matches(before, boot, @finished[@finished.size - 1])
  }

  prove lists_charged(@apps.names, @events + [event])
  prove has_session_per_boot(before.finished, @apps.names, history.past_boots(@events))
  prove @is_in(history.latest_boot(@events + [event])) by { cases event.action }
  prove @keeps_timeouts(@events + [event])
  @events = proof_only(@events + [event])
}

// Requests that still have time left count up to the last event.
pub fn Builder.finish(take self) -> Timeline {
  proved require @is_up_to_date()

  // These say more than Timeline's claims: that its events are the ones that were added, that apps
  // keep their places, and that spans keep their origins.
  claim result.events == old @events
  claim result.apps == old @apps.names and adds_last_session(result.sessions, old self)

  spec before = self
  @close_session()
  proof closed_session_matches(before, history.latest_boot(@events), @finished[@finished.size - 1])
  Timeline {
    apps: @apps.names,
    sessions: @finished,
    end: @now,
    stray_releases: @stray_releases,
    events: @events,
  }
}

// ## The steps

// Timeline's claims give the sessions, and who is charged for which times. The four that have
// titles here say more.
fn Builder.apply(edit self, event: Event) {
  require event.at >= @now

  // **Strays.** A release is stray just if there's no such request, or its time is up.
  claim @stray_releases == old @stray_releases + Int(is_stray(event, old self))

  // **Requests.** An event makes or removes only its own, except that a restart leaves none.
  claim updates_requests(event, old self, self)

  // **Spans.** Work gets one for each app that it names, and a request's spans know their WAKE.
  claim updates_spans(event, old self, self)

  // **Order.** Apps keep their places, which decide who gets the odd nanojoules.
  claim (old @apps.names).is_prefix_of(@apps.names)

  // These say nothing new, but without them the proof of `add` is slow, or fails.
  claim @events == old @events and @position == old @position + 1 and @now == event.at
  claim @start == if event.action is :restart { event.at } else { old @start }
  claim if event.action is :restart { has_restarted(event.at, old self, self) }

  @now = event.at
  match event.action {
    :wake(work, tag) => @begin_request(work, tag, event.deadline())
    :release(by, tag) => if not @end_request(by, tag) { @stray_releases += 1 }
    :sent(work, length) => @add_transmission(work, length)
    :restart => @restart()
    :tick => {}
  }

  @position += 1
}

// A request that's made again replaces the first, which lets a service change whom it's for.
fn Builder.begin_request(edit self, work: Work, tag: Name, deadline: Deadline) {
  proved require @now <= (deadline.at else @now)

  _ = @end_request(work.by, tag)
  payers = @apps.indexes_of(work.payers())
  @requests[(work.by, tag)] = Request { since: @now, deadline, payers, origin: @position }
}

// Returns false if there's no such request, or it has already timed out.
fn Builder.end_request(edit self, by: Name, tag: Name) -> Bool {
  request = @requests.swap_remove((by, tag)) else return false
  request.add_spans_to(edit @wakes, @now)
  not request.deadline.has_passed(@now)
}

// Any part of the transmission that came before the session began is left out.
fn Builder.add_transmission(edit self, work: Work, length: Millis) {
  payers = @apps.indexes_of(work.payers())
  add_spans(edit @sends, payers, max(@now - length, @start), @now, @position)
}

fn Builder.restart(edit self) {
  @close_session()
  @requests = Map()
  @start = @now
}

// Finishes the session that's under way, with spans for the requests that are left.
fn Builder.close_session(edit self) {
  // The proof of `add` needs this.
  claim adds_last_session(@finished, old self)

  var wakes = replace(edit @wakes, []), sends = replace(edit @sends, [])
  for _, request in @requests {
    invariant every span: Span {
      wakes.has(span)
        == ((old @wakes).has(span)
          or (any key, done in @requests {
            not _rest.has(key)
              and span.from == done.since
              and span.to == done.end(@now)
              and span.origin == done.origin
              and done.payers.has(span.app)
          }))
    }

    request.add_spans_to(edit wakes, @now)
  }

  wakes.sort_by_int(span => span.from)
  sends.sort_by_int(span => span.from)
  @finished.push(Session { start: @start, end: @now, wakes, sends })
}

// Adds a span for each of its apps, given that an event ends it at this time.
fn Request.add_spans_to(self, edit spans: List<Span>, now: Millis) {
  add_spans(edit spans, @payers, @since, @deadline.end_by(now), @origin)
}

fn add_spans(
  edit spans: List<Span>,
  payers: [AppIndex],
  from: Millis,
  to: Millis,
  origin: EventIndex,
) {
  // The proofs of `apply` and `add` need these.
  claim spans == old spans + spans_for(payers, from, to, origin)
  claim every span: Span {
    spans.has(span)
      == ((old spans).has(span)
        or (payers.has(span.app) and span.from == from and span.to == to and span.origin == origin))
  }

  for app in payers { spans.push(Span { app, from, to, origin }) }
}

// Numbers the apps.
type Roster { names: List<Name> = [], indexes: Map<Name, AppIndex> = Map() }
  claim every name, index in @indexes { index < @names.size and @names[index] == name }
  claim every index, name in @names { @indexes.get(name) == index }

fn Roster.indexes_of(edit self, names: [Name]) -> List<AppIndex> {
  // The proofs of `apply` and `add` need these.
  claim result.size == names.size
  claim every i, index in result { index < @names.size and @names[index] == names[i] }
  claim (old @names).is_prefix_of(@names)
  claim every name: Name {
    @names.has(name) == ((old @names).has(name) or names.has(name))
  }

  var indexes = List<AppIndex>()
  for name in names { indexes.push(@index_of(name)) }
  indexes
}

fn Roster.index_of(edit self, name: Name) -> AppIndex {
  if @indexes.get(name) is some(index) { return index }
  index = u32(@names.size)
  @names.push(name)
  @indexes[name] = index
  index
}

// ## What Session's and Timeline's claims mean

pub spec fn lie_within(spans: [Span], start: Int, end: Int) -> Bool {
  every span in spans { start <= span.from <= span.to <= end }
}

pub spec fn are_in_order(spans: [Span]) -> Bool {
  every j in 0..spans.size {
    every i in 0..j { spans[i].from <= spans[j].from }
  }
}

// Whether each span came from a WAKE, and goes on for no longer after it than its timeout allows.
spec fn end_in_time(spans: [Span], events: [Event]) -> Bool {
  every span in spans {
    events.get(span.origin) is some(event)
      and event.action is :wake(_, _)
      and span.from == event.at
      and if event.timeout is some(length) { span.to - span.from <= length }
  }
}

spec fn lists_charged(apps: [Name], events: [Event]) -> Bool {
  every app: Name {
    apps.has(app) == any event in events { history.charges(event, app) }
  }
}

pub spec fn are_distinct(apps: [Name]) -> Bool {
  every j in 0..apps.size {
    every i in 0..j { apps[i] != apps[j] }
  }
}

spec fn has_session_per_boot(sessions: [Session], apps: [Name], boots: [Boot]) -> Bool {
  sessions.size == boots.size
    and every i, session in sessions { matches_boot(session, apps, boots[i]) }
}

spec fn matches_boot(session: Session, apps: [Name], boot: Boot) -> Bool {
  session.start == boot.start
    and session.end == boot.end
    and are_below(session.wakes, apps.size)
    and are_below(session.sends, apps.size)
    and (every use: Use {
      shows(session.wakes, apps, use) == history.is_request(boot, use)
    })
    and (every use: Use {
      shows(session.sends, apps, use) == history.is_transmission(boot, use)
    })
}

pub spec fn are_below(spans: [Span], apps: Int) -> Bool {
  every span in spans { span.app < apps }
}

spec fn shows(spans: [Span], apps: [Name], use: Use) -> Bool {
  any span in spans {
    apps.get(span.app) == use.app and span.from == use.from and span.to == use.to
  }
}

// ## What Builder's claims mean

// Whether the builder's spans and requests are those of its events.
pub spec fn Builder.is_up_to_date(self) -> Bool {
  opaque
  lists_charged(@apps.names, @events)
    and has_session_per_boot(@finished, @apps.names, history.past_boots(@events))
    and @is_in(history.latest_boot(@events))
    and @keeps_timeouts(@events)
}

spec fn is_stray(event: Event, before: Builder) -> Bool {
  event.action is :release(by, tag) and match before.requests.get((by, tag)) {
    some(request) => request.deadline.at is some(time_up) and event.at >= time_up
    none => true
  }
}

spec fn updates_requests(event: Event, before: Builder, after: Builder) -> Bool {
  leaves_others = every key: RequestKey {
    request_key(event.action) == key or after.requests.get(key) == before.requests.get(key)
  }

  match event.action {
    :wake(work, tag) => leaves_others
      and after.requests.get((work.by, tag)) is some(request)
      and request.since == event.at
      and request.deadline.at == history.time_up(event)
      and request.origin == before.position
      and are_payers(request.payers, after.apps.names, work)
    :release(by, tag) => leaves_others and not after.requests.has((by, tag))
    :restart => after.requests.is_empty()
    :sent(_, _) | :tick => leaves_others
  }
}

spec fn updates_spans(event: Event, before: Builder, after: Builder) -> Bool {
  if event.action is :restart { return adds_last_session(after.finished, before) }
  after.finished == before.finished
    and after.wakes == before.wakes + ended_spans(event, before)
    and updates_sends(event, before, after)
}

// Those of the request that the event releases or replaces, if there is one.
spec fn ended_spans(event: Event, before: Builder) -> [Span] {
  key = request_key(event.action) else return []
  request = before.requests.get(key) else return []
  spans_for(request.payers, request.since, request.end(event.at), request.origin)
}

// A transmission ends at its event, and reaches back as far as its session allows.
spec fn updates_sends(event: Event, before: Builder, after: Builder) -> Bool {
  :sent(work, length) = event.action else return after.sends == before.sends
  if not before.sends.is_prefix_of(after.sends) { return false }
  added = after.sends[before.sends.size..]
  are_payers(added.map(span => span.app), after.apps.names, work) and every span in added {
    span.from == max(event.at - length, before.start) and span.to == event.at
  }
}

// Whether these are the builder's finished sessions, and then the one that it had under way.
spec fn adds_last_session(sessions: [Session], builder: Builder) -> Bool {
  builder.finished.is_prefix_of(sessions)
    and sessions.last() is some(last)
    and last.start == builder.start
    and closes(last, builder)
}

// Whether these are the apps that the work was for, or else just whoever did it.
spec fn are_payers(apps: [Int], names: [Name], work: Work) -> Bool {
  wanted = if work.on_behalf_of.size > 0 { work.on_behalf_of } else { [work.by] }
  apps.size == wanted.size
    and every i, app in apps { 0 <= app < names.size and names[app] == wanted[i] }
}

spec fn spans_for(apps: [AppIndex], from: Millis, to: Millis, origin: EventIndex) -> [Span] {
  apps.map(app => Span { app, from, to, origin })
}

// Where its spans stop, if an event ends it at this time.
spec fn Request.end(self, now: Millis) -> Millis { history.sooner(@deadline.at, now) }

// Whether the session has just the builder's spans, and those of the requests that its end ends.
spec fn closes(session: Session, builder: Builder) -> Bool {
  is_permutation(session.sends, builder.sends) and every span: Span {
    session.wakes.has(span)
      == (builder.wakes.has(span)
        or (any _, request in builder.requests {
          span.from == request.since
            and span.to == request.end(session.end)
            and span.origin == request.origin
            and request.payers.has(span.app)
        }))
  }
}
