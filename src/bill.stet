// Replays a timeline under a power model, and divides the energy among the apps.
//
// At each moment, a layer's power is split evenly among the apps that need it. An app that is the
// only one to need it would save it by doing nothing.
part proofs/bill, proofs/shares

import ./model { Layer, Model, Resource }
import ./timeline { AppIndex, Session, Span, Timeline }
import ./units { Microwatts, Millis, Nanojoules }

pub data Account {
  awake: Nanojoules = 0,
  sending: Nanojoules = 0,  // Its share of the radio while it was sending.
  tail: Nanojoules = 0,     // Its share of the radio at other times.
  saving: Nanojoules = 0,
}

pub spec fn exact_share(account: Account) -> Int { account.awake + account.sending + account.tail }

pub fn Account.share(self) -> Nanojoules {
  claim result == exact_share(self)

  @awake + @sending + @tail
}

pub type Bill {
  pub readonly total: Nanojoules,
  pub readonly idle: Nanojoules,
  pub readonly accounts: List<Account>,  // One for each of the timeline's apps.
}
  // **Adding up.** The shares and the idle baseline are the whole of the energy.
  claim @total == @idle + @accounts.sum(account => exact_share(account))
  // No app is said to save more than it's charged, or less than nothing.
  claim every account in @accounts { 0 <= account.saving <= exact_share(account) }

// An app that needs a layer, and when its use of the resource ends or ended.
data Holder { app: AppIndex, busy_until: Millis }

// ## What the model says
// `without` is an app that's taken to have done nothing, or `nobody`.

pub const nobody = -1

pub spec fn is_needed(spans: [Span], linger: Int, without: Int, moment: Int) -> Bool {
  any span in spans {
    span.app != without and span.from <= moment < span.to + linger
  }
}

pub spec fn time_needed(spans: [Span], linger: Int, without: Int, from: Int, to: Int) -> Int {
  range_list(from, to).count(moment => is_needed(spans, linger, without, moment))
}

pub spec fn layer_spans(session: Session, layer: Layer) -> [Span] {
  if layer.resource is :processor { session.wakes } else { session.sends }
}

pub spec fn session_energy(session: Session, layer: Layer, without: Int) -> Int {
  layer.power
    * time_needed(layer_spans(session, layer), layer.linger, without, session.start, session.end)
}

pub spec fn layer_energy(sessions: [Session], layer: Layer, without: Int) -> Int {
  sessions.sum(session => session_energy(session, layer, without))
}

pub spec fn energy_above_idle(sessions: [Session], layers: [Layer], without: Int) -> Int {
  layers.sum(layer => layer_energy(sessions, layer, without))
}

// ## What each app owes
// `apps` is the number of apps in the run.

pub type Heading = awake | sending | tail

pub spec fn entry(account: Account, heading: Heading) -> Int {
  match heading {
    :awake => account.awake
    :sending => account.sending
    :tail => account.tail
  }
}

pub spec fn needs(spans: [Span], linger: Int, app: Int, moment: Int) -> Bool {
  any span in spans { span.app == app and span.from <= moment < span.to + linger }
}

// How many of the first `apps` apps need a layer.
pub spec fn sharers(spans: [Span], linger: Int, apps: Int, moment: Int) -> Int {
  range_list(0, apps).count(app => needs(spans, linger, app, moment))
}

// One of `count` even portions of a power, where the first ones get the odd microwatts.
pub spec fn portion(power: Int, count: Int, place: Int) -> Int {
  if count <= 0 { return 0 }
  power / count + if place < power % count { 1 } else { 0 }
}

pub spec fn power_owed(
  spans: [Span],
  layer: Layer,
  apps: Int,
  app: Int,
  heading: Heading,
  moment: Int,
) -> Int {
  is_under_heading = match heading {
    :awake => layer.resource is :processor
    :sending => layer.resource is :radio and needs(spans, 0, app, moment)
    :tail => layer.resource is :radio and not needs(spans, 0, app, moment)
  }

  if not is_under_heading or not needs(spans, layer.linger, app, moment) { return 0 }
  place = sharers(spans, layer.linger, app, moment)
  portion(layer.power, sharers(spans, layer.linger, apps, moment), place)
}

spec fn energy_owed(
  spans: [Span],
  layer: Layer,
  apps: Int,
  app: Int,
  heading: Heading,
  from: Int,
  to: Int,
) -> Int {
  range_list(from, to).sum(moment => power_owed(spans, layer, apps, app, heading, moment))
}

spec fn layer_owed(
  sessions: [Session],
  layer: Layer,
  apps: Int,
  app: Int,
  heading: Heading,
) -> Int {
  sessions.sum(
    session => energy_owed(
      layer_spans(session, layer),
      layer,
      apps,
      app,
      heading,
      session.start,
      session.end,
    )
  )
}

pub spec fn owed(
  sessions: [Session],
  layers: [Layer],
  apps: Int,
  app: Int,
  heading: Heading,
) -> Int {
  layers.sum(layer => layer_owed(sessions, layer, apps, app, heading))
}

// **Rounding.** A portion is less than a microwatt away from an even split.
pub proof fn portions_are_even(power: Microwatts, count: Size, place: Size) {
  require place < count
  claim -count < portion(power, count, place) * count - power < count
}

// What the layers would draw if only this app did anything. It doesn't use the rule for sharing.
spec fn energy_alone(sessions: [Session], layers: [Layer], app: Int) -> Int {
  layers.sum(layer => sessions.sum(session => session_alone(session, layer, app)))
}

spec fn session_alone(session: Session, layer: Layer, app: Int) -> Int {
  own = layer_spans(session, layer).filter(span => span.app == app)
  layer.power * time_needed(own, layer.linger, nobody, session.start, session.end)
}

// ## The replay

pub fn replay(timeline: Timeline, model: Model) -> Bill {
  // **The total** is what the layers draw, counted a millisecond at a time.
  claim result.idle == model.idle * timeline.end
  claim result.total == result.idle + energy_above_idle(timeline.sessions, model.layers(), nobody)

  // **A saving** is how much less that would be if the app had done nothing.
  claim result.accounts.size == timeline.apps.size
  claim every app, account in result.accounts {
    result.total - account.saving
      == result.idle + energy_above_idle(timeline.sessions, model.layers(), app)
  }

  // **A share** is the app's portion of each layer, for each millisecond that it needs it.
  claim every app, account in result.accounts {
    every heading: Heading {
      entry(account, heading)
        == owed(timeline.sessions, model.layers(), timeline.apps.size, app, heading)
    }
  }

  // **Harm.** No app pays more than it would have cost by itself.
  claim every app, account in result.accounts {
    exact_share(account) <= energy_alone(timeline.sessions, model.layers(), app)
  } by {
    owes_at_most_its_own(timeline.sessions, model.layers(), timeline.apps.size, app)
    prove account.awake == entry(account, :awake)
      and account.sending == entry(account, :sending)
      and account.tail == entry(account, :tail)
  }

  idle = model.idle * timeline.end
  var bill = Bill { total: idle, idle, accounts: List.filled(timeline.apps.size, Account {}) }
  layers = model.layers()
  for at, layer in layers {
    invariant every without: Int {
      total_without(bill, without)
        == idle + energy_above_idle(timeline.sessions, layers[..at], without)
    }

    invariant every app, account in bill.accounts {
      every heading: Heading {
        entry(account, heading)
          == owed(timeline.sessions, layers[..at], timeline.apps.size, app, heading)
      }
    }

    bill.charge_layer(layer, timeline.sessions)
  }

  bill
}

fn Bill.charge_layer(edit self, layer: Layer, sessions: [Session]) {
  claim @idle == old @idle and @accounts.size == old @accounts.size
  claim every without: Int {
    total_without(self, without)
      == total_without(old self, without) + layer_energy(sessions, layer, without)
  }

  claim every app, account in @accounts {
    every heading: Heading {
      entry(account, heading)
        == entry((old @accounts)[app], heading)
          + layer_owed(sessions, layer, @accounts.size, app, heading)
    }
  }

  for session in sessions { @charge_session(layer, session) }
}

pub fn spans_of(session: Session, resource: Resource) -> [Span] {
  match resource {
    :processor => session.wakes
    :radio => session.sends
  }
}

// Each session begins with no holders, so a restart cuts the radio's tail short too.
fn Bill.charge_session(edit self, layer: Layer, session: Session) {
  claim @idle == old @idle and @accounts.size == old @accounts.size
  claim every without: Int {
    total_without(self, without)
      == total_without(old self, without) + session_energy(session, layer, without)
  }

  claim adds_dues(
    old @accounts,
    @accounts,
    layer_spans(session, layer),
    layer,
    session.start,
    session.end,
  )

  spans = spans_of(session, layer.resource)
  var holders = List<Holder>(), now = session.start
  for at, span in spans {
    // The holders are all that has to be remembered of the spans so far.
    invariant stand_for(holders, spans[..at], layer.linger, now)
    invariant every without: Int {
      total_without(self, without)
        == total_without(old self, without)
          + layer.power * time_needed(spans, layer.linger, without, session.start, now)
    }

    invariant need_alike_from(spans[..at], as_spans(holders), layer, now)
    invariant adds_dues(old @accounts, @accounts, spans, layer, session.start, now)

    proof dues_grow(spans, as_spans(holders), layer, @accounts.size, session.start, now, span.from)
    proof time_needed_grows(spans, at, holders, layer.linger, session.start, now, span.from)
    @advance(layer, edit holders, now, span.from)
    now = span.from
    add_holder(edit holders, span)
  }

  proof dues_grow(spans, as_spans(holders), layer, @accounts.size, session.start, now, session.end)
  proof time_needed_grows(spans, spans.size, holders, layer.linger, session.start, now, session.end)
  @advance(layer, edit holders, now, session.end)
}

// An app is listed once, so it pays the same however many of its spans overlap. The list is in the
// order of the apps.
fn add_holder(edit holders: List<Holder>, span: Span) {
  proved require are_listed_once(holders)
  claim are_listed_once(holders)
  claim every without: Int {
    every linger: Int {
      every moment: Int {
        is_held(holders, linger, without, moment)
          == (is_held(old holders, linger, without, moment)
            or (span.app != without and moment < span.to + linger))
      }
    }
  }

  claim every app: Int {
    every linger: Int {
      every moment: Int {
        needs(as_spans(holders), linger, app, moment)
          == (needs(as_spans(old holders), linger, app, moment)
            or (span.app == app and 0 <= moment < span.to + linger))
      }
    }
  }

  at = holders.partition_point(holder => holder.app < span.app)
  if at < holders.size and holders[at].app == span.app {
    holders[at].busy_until = max(holders[at].busy_until, span.to)
  } else {
    holders.insert(at, Holder { app: span.app, busy_until: span.to })
  }
}

// Charges for a time in which no span begins, and drops the holders as they stop needing the layer.
fn Bill.advance(edit self, layer: Layer, edit holders: List<Holder>, from: Millis, to: Millis) {
  proved require are_listed_once(holders) and from <= to
  claim @idle == old @idle and @accounts.size == old @accounts.size
  claim are_listed_once(holders) and agree_from(holders, old holders, layer.linger, to)
  claim every without: Int {
    total_without(self, without)
      == total_without(old self, without)
        + layer.power * time_held(old holders, layer.linger, without, from, to)
  }

  claim need_alike_from(as_spans(old holders), as_spans(holders), layer, to)
  claim adds_dues(old @accounts, @accounts, as_spans(old holders), layer, from, to)

  spec apps = @accounts.size
  var now = from
  while now < to {
    invariant from <= now <= to
    invariant are_listed_once(holders) and agree_from(holders, old holders, layer.linger, now)

    // The total and the savings are right up to `now`.
    invariant every without: Int {
      total_without(self, without)
        == total_without(old self, without)
          + layer.power * time_held(old holders, layer.linger, without, from, now)
    }

    // The holders that were dropped owe nothing more.
    invariant need_alike_from(as_spans(old holders), as_spans(holders), layer, now)

    // The shares are right up to `now`.
    invariant adds_dues(old @accounts, @accounts, as_spans(old holders), layer, from, now)

    holders.retain(holder => holder.busy_until + layer.linger > now)
    prove need_alike_from(as_spans(old holders), as_spans(holders), layer, now)
    first_to_leave = holders.min_by(holder => holder.busy_until) else {
      proof dues_grow(as_spans(old holders), as_spans(holders), layer, apps, from, now, to)
      proof others_owe_nothing(holders, layer, apps, now, to)
      return
    }

    next = min(first_to_leave.busy_until + layer.linger, to)
    proof time_held_grows(old holders, holders, layer, from, now, next)
    proof dues_grow(as_spans(old holders), as_spans(holders), layer, apps, from, now, next)
    @charge(layer, holders, now, next)
    now = next
  }
}

// Charges for a time during all of which these holders need the layer.
fn Bill.charge(edit self, layer: Layer, holders: [Holder], from: Millis, to: Millis) {
  proved require holders.size > 0 and from <= to and are_listed_once(holders)
  proved require every holder in holders { to <= holder.busy_until + layer.linger }
  claim @idle == old @idle and @accounts.size == old @accounts.size
  claim every without: Int {
    total_without(self, without)
      == total_without(old self, without)
        + if has_other(holders, without) { layer.power * (to - from) } else { 0 }
  }

  claim adds_dues(old @accounts, @accounts, as_spans(holders), layer, from, to)

  // Dividing the power, and not the energy, makes the rounding the same however time is cut up.
  even_part = layer.power / holders.size
  left_over = layer.power % holders.size
  for i, holder in holders {
    invariant @accounts.sum(account => exact_share(account))
      == (old @accounts).sum(account => exact_share(account))
        + (even_part * i + min(i, left_over)) * (to - from)

    invariant every done in 0..i {
      holders[done].app < @accounts.size and every heading: Heading {
        entry(@accounts[holders[done].app], heading)
          == entry((old @accounts)[holders[done].app], heading)
            + portion(layer.power, holders.size, done) * time_under(
              heading,
              layer.resource,
              holders[done],
              from,
              to,
            )
      }
    }

    invariant every app, account in @accounts {
      is_listed(holders[..i], app) or account == (old @accounts)[app]
    }

    power = if i < left_over { even_part + 1 } else { even_part }
    busy_until = holder.busy_until.clamp(from, to)
    edit account = @accounts[holder.app]
    match layer.resource {
      :processor => account.awake += power * (to - from)
      :radio => {
        account.sending += power * (busy_until - from)
        account.tail += power * (to - busy_until)
      }
    }
  }

  proof others_owe_nothing(holders, layer, @accounts.size, from, to)
  prove every i, holder in holders {
    every heading: Heading {
      energy_owed(as_spans(holders), layer, @accounts.size, holder.app, heading, from, to)
        == portion(layer.power, holders.size, i)
          * time_under(heading, layer.resource, holder, from, to)
    }
  } by {
    holder_owes(holders, layer, @accounts.size, i, heading, from, to)
  }

  energy = layer.power * (to - from)
  @total += energy
  if holders is [only] { @accounts[only.app].saving += energy }
}
