// The terms and lemmas that connect the replay's list of holders to what each app owes.
part of bill

// Whether `after` is `before`, with what each app owes for this time added to its account.
spec fn adds_dues(
  before: [Account],
  after: [Account],
  spans: [Span],
  layer: Layer,
  from: Int,
  to: Int,
) -> Bool {
  after.size == before.size and every app in 0..before.size {
    every heading: Heading {
      entry(after[app], heading)
        == entry(before[app], heading)
          + energy_owed(spans, layer, before.size, app, heading, from, to)
    }
  }
}

// A holder's span has already begun, so it doesn't matter when, or with which event.
spec fn as_spans(holders: [Holder]) -> [Span] {
  holders.map(holder => Span { app: holder.app, from: 0, to: holder.busy_until, origin: 0 })
}

// At this moment, the same apps need the layer, and the same ones are using its resource.
spec fn need_alike(a: [Span], b: [Span], layer: Layer, moment: Int) -> Bool {
  every app: Int {
    needs(a, layer.linger, app, moment) == needs(b, layer.linger, app, moment)
      and needs(a, 0, app, moment) == needs(b, 0, app, moment)
  }
}

spec fn need_alike_from(a: [Span], b: [Span], layer: Layer, now: Int) -> Bool {
  every moment: Int {
    if moment >= now { need_alike(a, b, layer, moment) }
  }
}

// How much of this time goes under this heading, for a holder that needs the layer throughout.
spec fn time_under(
  heading: Heading,
  resource: Resource,
  holder: Holder,
  from: Int,
  to: Int,
) -> Int {
  busy_until = max(from, min(holder.busy_until, to))
  match heading {
    :awake => if resource is :processor { to - from } else { 0 }
    :sending => if resource is :radio { busy_until - from } else { 0 }
    :tail => if resource is :radio { to - busy_until } else { 0 }
  }
}

spec fn is_listed(holders: [Holder], app: Int) -> Bool {
  any holder in holders { holder.app == app }
}

// While the holders stand for the spans, they owe the same.
proof fn dues_grow(
  spans: [Span],
  stand_in: [Span],
  layer: Layer,
  apps: Size,
  start: Millis,
  now: Millis,
  next: Millis,
) {
  require start <= now <= next
  require every moment in now..next { need_alike(spans, stand_in, layer, moment) }
  claim every app in 0..apps {
    every heading: Heading {
      energy_owed(spans, layer, apps, app, heading, start, next)
        == energy_owed(spans, layer, apps, app, heading, start, now)
          + energy_owed(stand_in, layer, apps, app, heading, now, next)
    }
  } by {
    prove every moment in now..next {
      power_owed(spans, layer, apps, app, heading, moment)
        == power_owed(stand_in, layer, apps, app, heading, moment)
    } by {
      prove need_alike(spans, stand_in, layer, moment)
      prove sharers(spans, layer.linger, apps, moment)
        == sharers(stand_in, layer.linger, apps, moment)
      prove sharers(spans, layer.linger, app, moment)
        == sharers(stand_in, layer.linger, app, moment)
    }
  }
}

// A holder's place in the list is the number of sharers that come before it.
proof fn sharers_are_holders(
  holders: [Holder],
  linger: Size,
  moment: Millis,
  count: Int,
  below: Int,
) {
  require are_listed_once(holders) and 0 <= count <= holders.size and below >= 0
  require every holder in holders { moment < holder.busy_until + linger }
  require every i, holder in holders { (holder.app < below) == (i < count) }
  claim sharers(as_spans(holders), linger, below, moment) == count
  decreases below

  if below > 0 {
    if count > 0 and holders[count - 1].app == below - 1 {
      sharers_are_holders(holders, linger, moment, count - 1, below - 1)
    } else {
      sharers_are_holders(holders, linger, moment, count, below - 1)
    }
  }
}

// Until the first holder leaves, each owes the same portion at every moment.
proof fn holder_owes(
  holders: [Holder],
  layer: Layer,
  apps: Size,
  i: Int,
  heading: Heading,
  from: Millis,
  to: Millis,
) {
  require are_listed_once(holders) and 0 <= i < holders.size and from <= to
  require every holder in holders { holder.app < apps and to <= holder.busy_until + layer.linger }
  claim energy_owed(as_spans(holders), layer, apps, holders[i].app, heading, from, to)
    == portion(layer.power, holders.size, i)
      * time_under(heading, layer.resource, holders[i], from, to)
  decreases to - from

  if from < to {
    spec last = to - 1
    holder_owes(holders, layer, apps, i, heading, from, last)
    sharers_are_holders(holders, layer.linger, last, holders.size, apps)
    sharers_are_holders(holders, layer.linger, last, i, holders[i].app)
    prove needs(as_spans(holders), 0, holders[i].app, last) == (last < holders[i].busy_until)
  }
}

proof fn others_owe_nothing(holders: [Holder], layer: Layer, apps: Size, from: Millis, to: Millis) {
  claim every app in 0..apps {
    every heading: Heading {
      is_listed(holders, app)
        or energy_owed(as_spans(holders), layer, apps, app, heading, from, to) == 0
    }
  }
}

proof fn owes_at_most_its_own(sessions: [Session], layers: [Layer], apps: Int, app: Int) {
  claim owed(sessions, layers, apps, app, :awake)
      + owed(sessions, layers, apps, app, :sending)
      + owed(sessions, layers, apps, app, :tail)
    <= energy_alone(sessions, layers, app)

  prove every layer in layers {
    layer_owed(sessions, layer, apps, app, :awake)
        + layer_owed(sessions, layer, apps, app, :sending)
        + layer_owed(sessions, layer, apps, app, :tail)
      <= sessions.sum(session => session_alone(session, layer, app))
  } by {
    prove every session in sessions {
      whole_energy_owed(layer_spans(session, layer), layer, apps, app, session.start, session.end)
        <= session_alone(session, layer, app)
    } by {
      owes_at_most_the_layer(
        layer_spans(session, layer),
        layer,
        apps,
        app,
        session.start,
        session.end,
      )
    }
  }
}

spec fn whole_energy_owed(
  spans: [Span],
  layer: Layer,
  apps: Int,
  app: Int,
  from: Int,
  to: Int,
) -> Int {
  energy_owed(spans, layer, apps, app, :awake, from, to)
    + energy_owed(spans, layer, apps, app, :sending, from, to)
    + energy_owed(spans, layer, apps, app, :tail, from, to)
}

proof fn owes_at_most_the_layer(
  spans: [Span],
  layer: Layer,
  apps: Int,
  app: Int,
  from: Int,
  to: Int,
) {
  claim whole_energy_owed(spans, layer, apps, app, from, to)
    <= layer.power
      * time_needed(spans.filter(span => span.app == app), layer.linger, nobody, from, to)
  decreases to - from

  if from < to {
    spec last = to - 1
    owes_at_most_the_layer(spans, layer, apps, app, from, last)

    // In the last millisecond too, its portion is no more than the whole layer.
    prove portion(
      layer.power,
      sharers(spans, layer.linger, apps, last),
      sharers(spans, layer.linger, app, last),
    ) <= layer.power
  }
}
