// The stored data. A method that fails with a Rejection has changed nothing.
import server/saved_state
import server/store
import ./cause { Causes, Tracker }
import ./event { Event, EventNumber, Numbered }
import ./model { Model }
import ./rejection { Rejection }
import ./timeline { Builder, Timeline }
import ./units { Millis, Name }

const max_models = 10_000
const max_runs = 10_000

// These two bound the memory and the time that a report takes.
const max_apps_per_run = 1_000
pub const max_run_weight = 1_000_000

// Events are saved in pages, so that even the longest run has few rows.
const page_size = 128

// A change holds the pages that it removes in memory, and every other write waits for it. So a
// sweep stops after the page that brings it to this weight.
const sweep_weight = 1_000

// One recording from one phone.
pub data Run {
  serial: Int = 0,  // Tells it from any other run that has had its name.
  events: Size = 0,
  end: Millis = 0,  // The time of the latest event.
  apps: Size = 0,
  weight: Size = 0,  // The sum of its events' weights.
}

// The run that a connection opened. Its name alone may since have passed to another run.
pub data RunId { name: Name, serial: Int }

data Page { events: List<Event> }
data ChargedApp {}

pub type State {
  models: store.Table<Name, Model> = store.Table(max_rows: max_models),
  runs: store.Table<Name, Run> = store.Table(max_rows: max_runs),
  last_serial: Int = 0,
  // These keys begin with the run's name.
  pages: store.Table<(Name, Int), Page, store.OnDisk> = store.Table(),
  apps: store.Table<(Name, Name), ChargedApp, store.OnDisk> = store.Table(),
}

pub State is store.Tables

pub const database = saved_state.Database<State>.new()

pub State is saved_state.Stored {
  // This runs after every change, and nothing is saved if a rule is broken.
  fn rules(before: State, after: State, edit tx: saved_state.Tx) {
    only_grows = after.pages.all_changes(before.pages, (key, earlier, later) => {
      kept = earlier else return true
      page = later else return not after.runs.has(key.0)
      page.events.first_items(kept.events.size) == kept.events
    })

    tx.guard_rule("a saved event stays as it is for as long as its run exists", only_grows)

    // Every change that the server can make keeps the pages in order, loses no event, and adds none
    // that takes a keyword for an app.
    if not tx.skips_proof {
      proved require if before.is_valid() { after.is_valid() }
      proved require if before.is_valid() { after.keeps_events_of(before) }
      proved require if before.is_valid() { after.adds_no_keyword_apps(before) }
    }
  }
}

// ## What's saved

spec fn State.event_count(self, name: Name) -> Int { @runs.row(name)?.events else 0 }

spec fn State.has_run(self, id: RunId) -> Bool { @runs.row(id.name)?.serial == id.serial }

// The event that a run has under this number.
pub spec fn State.event(self, name: Name, number: Int) -> Event? {
  if number < 1 or number > @event_count(name) { return none }
  page = try @pages.row((name, (number - 1) / page_size))
  page.events.get((number - 1) % page_size)
}

// A run's pages hold just as many events as it has, and all but the last are full. A name that has
// no run may have pages that haven't been swept yet.
pub spec fn State.is_valid(self) -> Bool {
  every name: Name {
    every position: Int {
      left = if position < 0 { 0 } else { @event_count(name) - position * page_size }
      @runs.row(name) is none or match @pages.row((name, position)) {
        some(page) => left > 0 and page.events.size == min(left, page_size)
        none => left <= 0
      }
    }
  }
}

pub proof fn new_state_is_valid() { claim State {}.is_valid() }

// **Never lost.** An event stays under its number for as long as its run exists.
spec fn State.keeps_events_of(self, before: State) -> Bool {
  every name: Name {
    every number: EventNumber {
      before.event(name, number) is none
        or @runs.row(name) is none
        or @event(name, number) == before.event(name, number)
    }
  }
}

// **Harm.** No new event bills a word of the protocol that strayed into its list of apps.
spec fn State.adds_no_keyword_apps(self, before: State) -> Bool {
  every name: Name {
    every number: EventNumber {
      if before.event(name, number) is none and @event(name, number) is some(event) {
        is_for_real_apps(event)
      }
    }
  }
}

spec fn is_for_real_apps(event: Event) -> Bool {
  match event.action {
    :wake(work, _) | :sent(work, _) => every app in work.on_behalf_of {
      app != "TIMEOUT" and app != "FOR"
    }
    :release(_, _) | :restart | :tick => true
  }
}

// ## Models

pub fn State.model(self, name: Name) -> Model { @models.get(name) else fail Rejection.missing }

// Replaces any model that has this name.
pub fn State.define_model(edit self, name: Name, model: Model) {
  claim if succeeds { @models.row(name) == model }
  claim identical(self, State { ..old self, models: @models })

  if not @models.has(name) and @models.size() >= max_models { fail Rejection.full }
  @models.put(name, model)
}

// ## Runs

pub fn State.run(self, name: Name) -> Run { @runs.get(name) else fail Rejection.missing }

pub fn State.all_runs(self) -> List<(Name, Run)> { @runs.all().to_list() }

// Returns the run that has this name, and begins it if there's none. But if a deleted run still has
// pages under the name, this sweeps some of them and returns none.
pub fn State.open_run(edit self, name: Name) -> Run? {
  claim if (old @runs).row(name) is some(run) {
    succeeds and result == run and identical(self, old self)
  }

  claim if succeeds { @runs.row(name) == result }
  claim every other: Name { other == name or @runs.row(other) == (old @runs).row(other) }
  claim every other: Name { @event_count(other) == (old self).event_count(other) }

  if @runs.get(name) is some(run) { return run }
  if @runs.size() >= max_runs { fail Rejection.full }
  if @sweep(name) { return none }
  @last_serial += 1
  run = Run { serial: @last_serial }
  @runs.insert(name, run)
  run
}

// The run is gone at once, but its pages are left for `sweep`.
pub fn State.delete_run(edit self, name: Name) {
  claim @runs.row(name) is none
  claim every other: Name { other == name or @runs.row(other) == (old @runs).row(other) }

  if not @runs.has(name) { fail Rejection.missing }
  @runs.remove(name)
  _ = @apps.remove_range(:under(name))
}

// Removes a few of the pages that a deleted run left. Returns false if there were none.
pub fn State.sweep(edit self, name: Name) -> Bool {
  // It touches no page of a run that exists.
  claim identical(self, State { ..old self, pages: @pages })
  claim every key: (Name, Int) {
    @pages.row(key) == (old @pages).row(key) or (key.0 == name and @runs.row(name) is none)
  }

  claim result
    or @runs.row(name) is not none
    or every position: Int { @pages.row((name, position)) is none }

  if @runs.has(name) { return false }
  var swept = 0, has_swept = false
  while swept < sweep_weight {
    invariant has_swept or swept == 0

    removed = @pages.remove_range(:under(name), 1)
    (_, page) = removed.first() else break
    swept += page.events.sum(event => event.weight())
    has_swept = true
  }

  has_swept
}

// The names of the deleted runs that still have pages.
pub fn State.unswept(self) -> List<Name> {
  var names = List<Name>(), last: (Name, Int)? = none
  while @pages.all().after(last).limit(1).keys() is [(name, _)] {
    if not @runs.has(name) { names.push(name) }
    last = (name, Int.max_value())
  }

  names
}

// Adds the run's next event. One that the run already has is accepted, and changes nothing.
pub fn State.record(edit self, id: RunId, numbered: Numbered) {
  claim if fails { identical(self, old self) }
  claim every other: Name {
    other == id.name or @runs.row(other) == (old @runs).row(other)
  }

  // **Its own run.** If that's gone, the event is refused, whatever has its name now.
  claim (old self).has_run(id) or fails Rejection.missing

  // **Once.** The same event is accepted again, and a different one with its number is refused.
  claim if (old self).has_run(id) and (old self).event(id.name, numbered.number) is some(saved) {
    identical(self, old self)
      and if saved == numbered.event { succeeds } else { fails Rejection.conflict }
  }

  // **Keywords.** One among the apps makes an event bad under any number that isn't used yet.
  claim if (old self).has_run(id) and numbered.number > (old self).event_count(id.name) {
    is_for_real_apps(numbered.event) or fails Rejection.bad
  }

  // **The next event** is accepted just when it has no such keyword, its time doesn't go back, and
  // the run has room for it.
  claim if (old @runs).row(id.name) is some(run)
      and run.serial == id.serial
      and numbered.number > run.events {
    succeeds
        == (numbered.number == run.events + 1
          and is_for_real_apps(numbered.event)
          and numbered.event.at >= run.end
          and (old self).has_room(id.name, run, numbered.event))
      and if succeeds {
        @runs.row(id.name) is some(now)
          and now.events == numbered.number
          and now.end == numbered.event.at
      }
  }

  // What's accepted is saved under its own number, and nothing else changes.
  claim if (old self).is_valid() {
    @is_valid() and if succeeds { @event(id.name, numbered.number) == numbered.event }
  }

  claim if (old self).is_valid() {
    every run: Name {
      every number: EventNumber {
        (run == id.name and number == numbered.number)
          or @event(run, number) == (old self).event(run, number)
      }
    }
  }

  Numbered { number, event } = numbered
  name = id.name
  run = @run(name)
  if run.serial != id.serial { fail Rejection.missing }
  if number <= run.events {
    if @saved_event(name, number) != event { fail Rejection.conflict }
    return
  }

  // The parser can't refuse this, since old runs have such events, and they may be resent.
  if event.has_misplaced_keyword() { fail Rejection.bad }
  if number > run.events + 1 { fail Rejection.gap }
  if event.at < run.end { fail Rejection.past }

  payers = event.payers()
  uncharged = payers.filter(app => not @apps.has((name, app)))
  prove uncharged == payers.filter(app => @apps.row((name, app)) is none)
  new_apps = Set.of(uncharged)
  apps = run.apps + new_apps.size
  weight = run.weight + event.weight()
  if apps > max_apps_per_run or weight > max_run_weight { fail Rejection.full }

  for app in new_apps { @apps.insert((name, app), ChargedApp {}) }
  key = (name, run.events / page_size)
  if not @pages.update(key, page => page.events.push(event)) {
    @pages.insert(key, Page { events: [event] })
  }

  @runs.put(name, Run { ..run, events: number, end: event.at, apps, weight })
}

spec fn State.has_room(self, name: Name, run: Run, event: Event) -> Bool {
  payers = event.payers()
  new_apps = Set.of(payers.filter(app => @apps.row((name, app)) is none))
  run.apps + new_apps.size <= max_apps_per_run
    and run.weight + max(payers.size, 1) <= max_run_weight
}

fn State.saved_event(self, name: Name, number: EventNumber) -> Event {
  index = number - 1
  @pages.read((name, index / page_size), page => page.events[index % page_size])
    else panic("a run has a page for each of its events")
}

pub fn State.timeline(self, name: Name) -> Timeline {
  claim fails == (@runs.row(name) is none)

  // **Replay.** It's built from just the run's saved events, each once and in order.
  claim if succeeds and @is_valid() {
    result.events.size == @event_count(name) and are_first_events(self, name, result.events)
  }

  if not @runs.has(name) { fail Rejection.missing }
  var builder = Builder.new()
  spec var position = 0
  for row in @pages.all().under(name) {
    invariant builder.is_up_to_date() and position >= 0
    invariant if @is_valid() {
      builder.events.size == min(position * page_size, @event_count(name))
        and are_first_events(self, name, builder.events)
    }

    invariant if @is_valid() {
      every key: (Name, Int) {
        _rest.rows_left().get(key)
          == if key.0 == name and key.1 >= position { @pages.row(key) } else { none }
      }
    }

    prove if @is_valid() { @pages.row((name, position)) is not none }
    spec earlier = builder.events
    page = row.value()
    for at, event in page.events {
      invariant builder.is_up_to_date() and builder.events == earlier + page.events[..at]

      builder.add(event)
    }

    spec position += 1
  }

  builder.finish()
}

spec fn are_first_events(state: State, name: Name, events: [Event]) -> Bool {
  every i, event in events { state.event(name, i + 1) == event }
}

pub fn State.causes(self, name: Name, app: Name) -> Causes {
  if not @runs.has(name) { fail Rejection.missing }
  var tracker = Tracker.new(app)
  for row in @pages.all().under(name) {
    for event in row.value().events { tracker.add(event) }
  }

  tracker.finish()
}
