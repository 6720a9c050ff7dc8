// Replays a timeline for one app, and divides its share among its causes.
//
// It works out the app's portion as src/bill.stet does, but only counts the other apps. So it takes
// no longer when many of them overlap.
part proofs/causes, proofs/ledger

import ./bill { Account, Heading }
import ./cause { Cause, CauseIndex, Causes }
import ./model { Layer, Model, Resource }
import ./pool { Cost, Pool }
import ./timeline { AppIndex, Session, Span, Timeline }
import ./units { Millis }

pub data Breakdown {
  account: Account,   // The app's.
  costs: List<Cost>,  // One for each of its causes.
}

// ## What each cause owes

// The app, the numbers of apps and of its causes, and each event's cause.
spec data Subject { app: Int, apps: Int, causes: Int, cause_of: [CauseIndex?] }

spec fn is_from(span: Span, subject: Subject, cause: Int) -> Bool {
  span.app == subject.app
    and span.origin < subject.cause_of.size
    and subject.cause_of[span.origin] is some(index)
    and index == cause
}

spec fn cause_needs(spans: [Span], linger: Int, subject: Subject, cause: Int, moment: Int) -> Bool {
  any span in spans {
    is_from(span, subject, cause) and span.from <= moment < span.to + linger
  }
}

// How many of the first `causes` causes need a layer.
spec fn members(spans: [Span], linger: Int, subject: Subject, causes: Int, moment: Int) -> Int {
  range_list(0, causes).count(cause => cause_needs(spans, linger, subject, cause, moment))
}

spec fn app_power(spans: [Span], layer: Layer, subject: Subject, moment: Int) -> Int {
  place = bill.sharers(spans, layer.linger, subject.app, moment)
  bill.portion(layer.power, bill.sharers(spans, layer.linger, subject.apps, moment), place)
}

spec fn cause_power(spans: [Span], layer: Layer, subject: Subject, cause: Int, moment: Int) -> Int {
  if not cause_needs(spans, layer.linger, subject, cause, moment) { return 0 }
  count = members(spans, layer.linger, subject, subject.causes, moment)
  place = members(spans, layer.linger, subject, cause, moment)
  bill.portion(app_power(spans, layer, subject, moment), count, place)
}

spec fn cause_energy(sessions: [Session], layers: [Layer], subject: Subject, cause: Int) -> Int {
  layers.sum(layer => sessions.sum(session => {
    range_list(session.start, session.end)
      .sum(moment => cause_power(bill.layer_spans(session, layer), layer, subject, cause, moment))
  }))
}

// What the layers would draw if this cause's spans weren't there.
spec fn energy_without(sessions: [Session], layers: [Layer], subject: Subject, cause: Int) -> Int {
  layers.sum(layer => sessions.sum(session => session_without(session, layer, subject, cause)))
}

spec fn session_without(session: Session, layer: Layer, subject: Subject, cause: Int) -> Int {
  others = spans_without(bill.layer_spans(session, layer), subject, cause)
  layer.power * bill.time_needed(others, layer.linger, bill.nobody, session.start, session.end)
}

spec fn spans_without(spans: [Span], subject: Subject, cause: Int) -> [Span] {
  spans.filter(span => not is_from(span, subject, cause))
}

// Adds up a figure for the causes that use this resource. `resources` has one for each cause.
spec fn sum_using(resources: [Resource], resource: Resource, figure: fn(Int) -> Int) -> Int {
  range_list(0, resources.size)
    .sum(cause => if resources.get(cause) == resource { figure(cause) } else { 0 })
}

// ## The replay

pub fn replay(timeline: Timeline, model: Model, app: Size, causes: Causes) -> Breakdown {
  require app < timeline.apps.size
  require every session in timeline.sessions {
    have_causes(session.wakes, :processor, app, causes)
      and have_causes(session.sends, :radio, app, causes)
  }

  spec resources = causes.list.map(((cause, _)) => resource_of(cause))
  spec subject = Subject {
    app,
    apps: timeline.apps.size,
    causes: causes.list.size,
    cause_of: causes.of_event,
  }

  // **The share** is the one that the bill has.
  claim every heading: Heading {
    bill.entry(result.account, heading)
      == bill.owed(timeline.sessions, model.layers(), timeline.apps.size, app, heading)
  } by {
    prove bill.entry(result.account, heading)
      == total_due(timeline.sessions, model.layers(), subject, :share(heading))
    share_is_owed(timeline.sessions, model.layers(), subject, heading)
  }

  // **A cause's energy** is its part of the app's portion, for each millisecond that it needs it.
  claim result.costs.size == causes.list.size
  claim every cause, cost in result.costs {
    cost.energy == cause_energy(timeline.sessions, model.layers(), subject, cause)
  } by {
    prove cost.energy == total_due(timeline.sessions, model.layers(), subject, :energy(cause))
    energy_is_owed(timeline.sessions, model.layers(), subject, cause)
  }

  // **A cause's saving** is how much less the layers would draw without it.
  claim every cause, cost in result.costs {
    cost.saving
      == bill.energy_above_idle(timeline.sessions, model.layers(), bill.nobody)
        - energy_without(timeline.sessions, model.layers(), subject, cause)
  } by {
    prove cost.saving == total_due(timeline.sessions, model.layers(), subject, :saving(cause))
    saving_is_real(timeline.sessions, model.layers(), subject, resources, cause)
  }

  // **Harm.** No cause is said to save more than it's charged, or less than nothing.
  claim every cause, cost in result.costs { 0 <= cost.saving <= cost.energy } by {
    saving_is_within_energy(timeline.sessions, model.layers(), subject, cause)
  }

  // **Adding up.** The requests come to `awake`, and the senders to `sending` and `tail`.
  claim sum_using(resources, :processor, cause => result.costs.get(cause)?.energy else 0)
      == result.account.awake by {
    causes_add_up(timeline.sessions, model.layers(), subject, resources, :processor)
  }

  claim sum_using(resources, :radio, cause => result.costs.get(cause)?.energy else 0)
      == result.account.sending + result.account.tail by {
    causes_add_up(timeline.sessions, model.layers(), subject, resources, :radio)
  }

  claim result.costs.sum(cost => cost.energy) == bill.exact_share(result.account)

  prove all_explained(timeline.sessions, subject, resources)
  var ledger = Ledger {
    app: u32(app),
    cause_of: causes.of_event,
    needs: List.filled(timeline.apps.size, 0),
    pool: Pool.new(causes.list.size),
  }

  layers = model.layers()
  for at, layer in layers {
    invariant ledger.subject() == subject and ledger.is_idle()
    invariant every item: Item {
      ledger.balance(item) == total_due(timeline.sessions, layers[..at], subject, item)
    }

    ledger.charge_layer(layer, timeline.sessions)
  }

  costs = List.filled_by(causes.list.size, cause => ledger.pool.cost(cause))
  prove every cause, cost in costs {
    cost.energy == ledger.balance(:energy(cause)) and cost.saving == ledger.balance(:saving(cause))
  }

  prove every heading: Heading {
    bill.entry(ledger.account, heading) == ledger.balance(:share(heading))
  }

  Breakdown { account: ledger.account, costs }
}

// Whether each of the app's spans came from an event with a cause that uses this resource.
fn have_causes(spans: [Span], resource: Resource, app: Size, causes: Causes) -> Bool {
  spans.all(span => {
    if span.app != app { return true }
    some(some(index)) = causes.of_event.get(span.origin) else return false
    causes.list.get(index) is some((cause, _)) and resource_of(cause) == resource
  })
}

fn resource_of(cause: Cause) -> Resource {
  match cause {
    :request(_, _) => :processor
    :sender(_) => :radio
  }
}

// Who needs a layer at one moment, and what the app has been charged so far. Between sessions,
// nobody needs it.
type Ledger {
  app: AppIndex,
  cause_of: [CauseIndex?],  // For each of the run's events.
  needs: List<Int>,         // For each app, how many of its spans need the layer.
  sharers: Int = 0,         // How many apps need it.
  place: Int = 0,           // How many of those come before `app`.
  pool: Pool,
  account: Account = Account {},
}
  claim @app < @needs.size
  claim @sharers == pool.needing(@needs, @needs.size) and @place == pool.needing(@needs, @app)

fn Ledger.charge_layer(edit self, layer: Layer, sessions: [Session]) {
  proved require @is_idle()
  proved require every session in sessions {
    are_known(bill.layer_spans(session, layer), @subject())
  }

  claim @is_idle() and @subject() == (old self).subject()
  claim every item: Item {
    @balance(item) == (old self).balance(item) + layer_due(sessions, layer, @subject(), item)
  }

  for session in sessions { @charge_session(layer, session) }
}

fn Ledger.charge_session(edit self, layer: Layer, session: Session) {
  proved require @is_idle() and are_known(bill.layer_spans(session, layer), @subject())
  claim @is_idle() and @subject() == (old self).subject()
  claim every item: Item {
    @balance(item) == (old self).balance(item) + session_due(session, layer, @subject(), item)
  }

  spec subject = @subject()
  spans = bill.spans_of(session, layer.resource)
  ending = spans.sorted_by(span => span.to)
  var begun = 0, ended = 0, now = session.start
  var busy_until: Millis = 0  // The app is using the resource until then.
  loop {
    // Spans begin in the order of `spans`, and stop needing the layer in that of `ending`.
    invariant 0 <= begun <= spans.size and 0 <= ended <= ending.size
    invariant @counts(spans[..begun], ending[..ended])
    invariant is_busy_until(spans[..begun], subject, busy_until)
    invariant every item: Item {
      @balance(item)
        == (old self).balance(item) + due(spans, layer, subject, item, session.start, now)
    }

    while spans.get(begun) is some(span) and span.from <= now {
      invariant every i in 0..begun { spans[i].from <= now }
      invariant @counts(spans[..begun], ending[..ended])

      @add_need(span, 1)
      if span.app == @app { busy_until = max(busy_until, span.to) }
      begun += 1
    }

    while ending.get(ended) is some(span) and needed_until(span, layer, session) <= now {
      invariant every i in 0..ended { needed_until(ending[i], layer, session) <= now }
      invariant @counts(spans[..begun], ending[..ended])
      invariant every item: Item {
        @balance(item)
          == (old self).balance(item) + due(spans, layer, subject, item, session.start, now)
      }

      @add_need(span, -1)
      ended += 1
    }

    if now == session.end {
      prove begun == spans.size and ended == ending.size
      return
    }

    var next = session.end
    if spans.get(begun) is some(span) { next = min(next, span.from) }
    if ending.get(ended) is some(span) { next = min(next, needed_until(span, layer, session)) }
    if busy_until > now { next = min(next, busy_until) }

    // Until `next`, the counters say just who needs the layer, and the app is busy or not
    // throughout.
    prove every moment in now..next {
      bill.needs(spans, 0, subject.app, moment) == (busy_until > now)
    }

    prove every moment in now..next { @is_at(spans, layer.linger, moment) } by {
      counts_are_needs(self, spans, ending, begun, ended, layer.linger, moment)
    }

    proof items_grow_at_rate(self, spans, layer, busy_until > now, session.start, now, next)
    @charge(layer, next - now, busy_until > now)
    now = next
  }
}

fn needed_until(span: Span, layer: Layer, session: Session) -> Millis {
  min(span.to + layer.linger, session.end)
}

// `step` is 1 when the span begins to need the layer, and -1 when it stops.
fn Ledger.add_need(edit self, span: Span, step: Int) {
  claim @subject() == (old self).subject()
  claim every item: Item { @balance(item) == (old self).balance(item) }
  claim every party: Party {
    @need(party) == (old self).need(party) + if belongs(span, @subject(), party) { step } else { 0 }
  }

  joined = Int(@needs[span.app] + step > 0) - Int(@needs[span.app] > 0)
  @needs[span.app] += step
  proof pool.one_need_changes(old @needs, @needs, span.app)
  @sharers += joined
  if span.app < @app { @place += joined }
  if span.app == @app {
    cause = @cause_of[span.origin] else panic("an app's span comes from an event for that app")
    @pool.add_need(cause, step)
  }
}

// Charges for a time in which nobody's needs change. `is_busy` says that the app is using the
// resource, and not just lingering.
fn Ledger.charge(edit self, layer: Layer, time: Millis, is_busy: Bool) {
  claim @subject() == (old self).subject()
  claim every party: Party { @need(party) == (old self).need(party) }
  claim every item: Item {
    @balance(item) == (old self).balance(item) + (old self).rate(layer, is_busy, item) * time
  }

  if @needs[@app] <= 0 { return }
  power = layer.power / @sharers + Int(@place < layer.power % @sharers)
  prove power == bill.portion(layer.power, @sharers, @place)
  @pool.charge(power, time, @sharers == 1)
  if @sharers == 1 { @account.saving += power * time }
  match layer.resource {
    :processor => @account.awake += power * time
    :radio if is_busy => @account.sending += power * time
    :radio => @account.tail += power * time
  }
}
