// The terms and lemmas that connect the ledger's counters to what the app and its causes owe.
part of breakdown

// ## Items
// Every figure of a breakdown is a sum over layers, sessions and milliseconds, so one invariant
// serves for them all.

spec type Item = share(Heading) | energy(Int) | saving(Int)

spec fn power_due(spans: [Span], layer: Layer, subject: Subject, item: Item, moment: Int) -> Int {
  match item {
    :share(heading) => bill.power_owed(spans, layer, subject.apps, subject.app, heading, moment)
    :energy(cause) => if 0 <= cause < subject.causes {
      cause_power(spans, layer, subject, cause, moment)
    } else {
      0
    }
    :saving(cause) => if 0 <= cause < subject.causes
        and is_alone(spans, layer.linger, subject, cause, moment) {
      layer.power
    } else {
      0
    }
  }
}

spec fn is_alone(spans: [Span], linger: Int, subject: Subject, cause: Int, moment: Int) -> Bool {
  cause_needs(spans, linger, subject, cause, moment)
    and members(spans, linger, subject, subject.causes, moment) == 1
    and bill.sharers(spans, linger, subject.apps, moment) == 1
}

spec fn due(spans: [Span], layer: Layer, subject: Subject, item: Item, from: Int, to: Int) -> Int {
  range_list(from, to).sum(moment => power_due(spans, layer, subject, item, moment))
}

spec fn session_due(session: Session, layer: Layer, subject: Subject, item: Item) -> Int {
  due(bill.layer_spans(session, layer), layer, subject, item, session.start, session.end)
}

spec fn layer_due(sessions: [Session], layer: Layer, subject: Subject, item: Item) -> Int {
  sessions.sum(session => session_due(session, layer, subject, item))
}

spec fn total_due(sessions: [Session], layers: [Layer], subject: Subject, item: Item) -> Int {
  layers.sum(layer => layer_due(sessions, layer, subject, item))
}

proof fn share_is_owed(sessions: [Session], layers: [Layer], subject: Subject, heading: Heading) {
  claim total_due(sessions, layers, subject, :share(heading))
    == bill.owed(sessions, layers, subject.apps, subject.app, heading)
}

proof fn energy_is_owed(sessions: [Session], layers: [Layer], subject: Subject, cause: Int) {
  require 0 <= cause < subject.causes
  claim total_due(sessions, layers, subject, :energy(cause))
    == cause_energy(sessions, layers, subject, cause)
}

// ## What a ledger holds

spec fn Ledger.subject(self) -> Subject {
  Subject { app: @app, apps: @needs.size, causes: @pool.needs.size, cause_of: @cause_of }
}

spec fn Ledger.balance(self, item: Item) -> Int {
  match item {
    :share(heading) => bill.entry(@account, heading)
    :energy(cause) => @pool.energy(cause)
    :saving(cause) => @pool.saving(cause)
  }
}

// What an item is charged for each millisecond, as the counters stand.
spec fn Ledger.rate(self, layer: Layer, is_busy: Bool, item: Item) -> Int {
  if @need(:app(@app)) <= 0 { return 0 }
  power = bill.portion(layer.power, @sharers, @place)
  match item {
    :share(:awake) => if layer.resource is :processor { power } else { 0 }
    :share(:sending) => if layer.resource is :radio and is_busy { power } else { 0 }
    :share(:tail) => if layer.resource is :radio and not is_busy { power } else { 0 }
    :energy(cause) => if @need(:cause(cause)) > 0 {
      bill.portion(power, @pool.members, pool.needing(@pool.needs, cause))
    } else {
      0
    }
    :saving(cause) => if @need(:cause(cause)) > 0 and @pool.members == 1 and @sharers == 1 {
      power
    } else {
      0
    }
  }
}

// Someone whose spans are counted.
spec type Party = app(Int) | cause(Int)

spec fn belongs(span: Span, subject: Subject, party: Party) -> Bool {
  match party {
    :app(app) => span.app == app
    :cause(cause) => is_from(span, subject, cause)
  }
}

spec fn Ledger.need(self, party: Party) -> Int {
  match party {
    :app(app) => if 0 <= app < @needs.size { @needs[app] } else { 0 }
    :cause(cause) => if 0 <= cause < @pool.needs.size { @pool.needs[cause] } else { 0 }
  }
}

spec fn Ledger.is_idle(self) -> Bool {
  every party: Party { @need(party) == 0 }
}

spec fn are_known(spans: [Span], subject: Subject) -> Bool {
  timeline.are_below(spans, subject.apps)
}

spec fn spans_held(spans: [Span], subject: Subject, party: Party) -> Int {
  spans.count(span => belongs(span, subject, party))
}

// Whether each counter is the number of spans that have begun, less those that have ended.
spec fn Ledger.counts(self, begun: [Span], ended: [Span]) -> Bool {
  every party: Party {
    @need(party) == spans_held(begun, @subject(), party) - spans_held(ended, @subject(), party)
  }
}

spec fn is_busy_until(spans: [Span], subject: Subject, time: Int) -> Bool {
  (every span in spans { span.app != subject.app or span.to <= time })
    and (time == 0 or any span in spans { span.app == subject.app and span.to == time })
}

spec fn party_needs(
  spans: [Span],
  linger: Int,
  subject: Subject,
  party: Party,
  moment: Int,
) -> Bool {
  any span in spans {
    belongs(span, subject, party) and span.from <= moment < span.to + linger
  }
}

// Whether the counters say just who needs the layer at this moment.
spec fn Ledger.is_at(self, spans: [Span], linger: Int, moment: Int) -> Bool {
  every party: Party {
    (@need(party) > 0) == party_needs(spans, linger, @subject(), party, moment)
  }
}

// ## The steps of a replay

proof fn counts_are_needs(
  ledger: Ledger,
  spans: [Span],
  ending: [Span],
  begun: Int,
  ended: Int,
  linger: Size,
  moment: Int,
) {
  require is_permutation(ending, spans) and 0 <= begun <= spans.size and 0 <= ended <= ending.size
  require ledger.counts(spans[..begun], ending[..ended])
  require every span in spans { span.from <= span.to }
  require every i, span in spans { (i < begun) == (span.from <= moment) }
  require every i, span in ending { (i < ended) == (span.to + linger <= moment) }
  claim ledger.is_at(spans, linger, moment)

  spec subject = ledger.subject()
  prove every party: Party {
    (ledger.need(party) > 0) == party_needs(spans, linger, subject, party, moment)
  } by {
    prove spans_held(spans[..begun], subject, party)
      == spans.count(span => belongs(span, subject, party) and span.from <= moment)
    prove spans_held(ending[..ended], subject, party)
      == ending.count(span => belongs(span, subject, party) and span.to + linger <= moment)
  }
}

proof fn rate_is_due(
  ledger: Ledger,
  spans: [Span],
  layer: Layer,
  is_busy: Bool,
  item: Item,
  moment: Int,
) {
  require ledger.is_at(spans, layer.linger, moment)
    and bill.needs(spans, 0, ledger.app, moment) == is_busy
  claim ledger.rate(layer, is_busy, item) == power_due(spans, layer, ledger.subject(), item, moment)

  spec subject = ledger.subject()
  prove every app in 0..subject.apps {
    (ledger.needs[app] > 0) == bill.needs(spans, layer.linger, app, moment)
  } by {
    prove (ledger.need(:app(app)) > 0)
      == party_needs(spans, layer.linger, subject, :app(app), moment)
  }

  prove every cause in 0..subject.causes {
    (ledger.pool.needs[cause] > 0) == cause_needs(spans, layer.linger, subject, cause, moment)
  } by {
    prove (ledger.need(:cause(cause)) > 0)
      == party_needs(spans, layer.linger, subject, :cause(cause), moment)
  }

  prove every cause in 0..=subject.causes {
    pool.needing(ledger.pool.needs, cause) == members(spans, layer.linger, subject, cause, moment)
  }
}

// While the counters hold, each item grows at its rate.
proof fn items_grow_at_rate(
  ledger: Ledger,
  spans: [Span],
  layer: Layer,
  is_busy: Bool,
  start: Millis,
  now: Millis,
  next: Millis,
) {
  require start <= now <= next
  require every moment in now..next { ledger.is_at(spans, layer.linger, moment) }
  require every moment in now..next { bill.needs(spans, 0, ledger.app, moment) == is_busy }
  claim every item: Item {
    due(spans, layer, ledger.subject(), item, start, next)
      == due(spans, layer, ledger.subject(), item, start, now)
        + ledger.rate(layer, is_busy, item) * (next - now)
  } by {
    prove every moment in now..next {
      power_due(spans, layer, ledger.subject(), item, moment) == ledger.rate(layer, is_busy, item)
    } by {
      rate_is_due(ledger, spans, layer, is_busy, item, moment)
    }
  }
}
