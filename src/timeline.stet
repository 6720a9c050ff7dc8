// Turns a run's events into the times during which each app was using the phone. This decides who
// pays for a piece of work, and when a request ends. It knows nothing of power.
import ./event { Event, Work }
import ./units { Millis, Name }

// A position in a Timeline's `apps`.
pub type AppIndex = Size

// An app used something from `from` up to, but not including, `to`.
pub data Span { app: AppIndex, from: Millis, to: Millis }

// The time from one start of the phone to its next restart, or to the end of the run. Both lists
// are in the order of `from`.
pub data Session { start: Millis, end: Millis, wakes: List<Span>, sends: List<Span> }

pub data Timeline {
  apps: List<Name>,  // In the order that they were first charged.
  sessions: List<Session>,
  end: Millis,
  stray_releases: Size,  // The releases that found no request to end.
}

// A wake request that hasn't ended yet.
data Request { since: Millis, payers: List<AppIndex> }

// Builds a Timeline an event at a time.
pub type Builder {
  apps: List<Name> = [],
  app_indexes: Map<Name, AppIndex> = Map(),
  finished: List<Session> = [],
  current: Session = empty_session(0),
  requests: Map<(Name, Name), Request> = Map(),  // By who asked, and the tag.
  stray_releases: Size = 0,
}

pub fn Builder.new() -> Builder { Builder {} }

fn empty_session(at: Millis) -> Session { Session { start: at, end: at, wakes: [], sends: [] } }

pub fn Builder.add(edit self, event: Event) {
  require event.at >= @current.end

  @current.end = event.at
  match event.action {
    :wake(work, tag) => @begin_request(work, tag)
    :release(by, tag) => if not @end_request(by, tag) { @stray_releases += 1 }
    :sent(work, length) => @add_transmission(work, length)
    :restart => @restart()
    :tick => {}
  }
}

// Requests that are still outstanding count up to the last event.
pub fn Builder.finish(take self) -> Timeline {
  @restart()
  Timeline { apps: @apps, sessions: @finished, end: @current.end, stray_releases: @stray_releases }
}

// A request that's made again replaces the first, which lets a service change whom it's for.
fn Builder.begin_request(edit self, work: Work, tag: Name) {
  _ = @end_request(work.by, tag)
  payers = @payers_of(work)
  @requests[(work.by, tag)] = Request { since: @current.end, payers }
}

// Returns false if there's no such request.
fn Builder.end_request(edit self, by: Name, tag: Name) -> Bool {
  request = @requests.swap_remove((by, tag)) else return false
  add_spans(edit @current.wakes, request.payers, request.since, @current.end)
  true
}

// Any part of the transmission that came before the session began is left out.
fn Builder.add_transmission(edit self, work: Work, length: Millis) {
  payers = @payers_of(work)
  add_spans(edit @current.sends, payers, max(@current.end - length, @current.start), @current.end)
}

fn Builder.restart(edit self) {
  var session = replace(edit @current, empty_session(@current.end))
  for _, request in @requests {
    add_spans(edit session.wakes, request.payers, request.since, session.end)
  }

  @requests = Map()
  session.wakes.sort_by_int(span => span.from)
  session.sends.sort_by_int(span => span.from)
  @finished.push(session)
}

fn Builder.payers_of(edit self, work: Work) -> List<AppIndex> {
  var payers = List<AppIndex>()
  for name in work.payers() { payers.push(@index_of(name)) }
  payers
}

fn Builder.index_of(edit self, name: Name) -> AppIndex {
  if @app_indexes.get(name) is some(index) { return index }
  index = @apps.size
  @apps.push(name)
  @app_indexes[name] = index
  index
}

fn add_spans(edit spans: List<Span>, payers: [AppIndex], from: Millis, to: Millis) {
  for app in payers { spans.push(Span { app, from, to }) }
}
