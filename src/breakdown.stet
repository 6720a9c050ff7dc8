// Replays a timeline for one app, and divides its share among its causes.
//
// It works out the app's portion as src/bill.stet does, but only counts the other apps. So it takes
// no longer when many of them overlap.
import ./bill { Account }
import ./cause { CauseIndex, Causes }
import ./model { Layer, Model }
import ./pool { Cost, Pool }
import ./timeline { AppIndex, Session, Span, Timeline }
import ./units { Millis }

pub data Breakdown {
  account: Account,   // The app's.
  costs: List<Cost>,  // One for each of its causes.
}

pub fn replay(timeline: Timeline, model: Model, app: Size, causes: Causes) -> Breakdown {
  var sweep = Sweep {
    app: u32(app),
    needs: List.filled(timeline.apps.size, 0),
    pool: Pool.new(causes.list.size),
  }

  for layer in model.layers() {
    for session in timeline.sessions { sweep.charge_session(layer, session, causes.of_event) }
  }

  costs = List.filled_by(causes.list.size, cause => sweep.pool.cost(cause))
  Breakdown { account: sweep.account, costs }
}

// Who needs a layer at one moment, and what the app has been charged so far. Between sessions,
// nobody needs it.
type Sweep {
  app: AppIndex,
  needs: List<Int>,  // For each app, how many of its spans need the layer.
  sharers: Int = 0,  // How many apps need it.
  place: Int = 0,    // How many of those come before `app`.
  pool: Pool,
  account: Account = Account {},
}

fn Sweep.charge_session(edit self, layer: Layer, session: Session, cause_of: [CauseIndex?]) {
  spans = bill.spans_of(session, layer.resource)
  ending = spans.sorted_by(span => span.to)
  var begun = 0, ended = 0, now = session.start
  var busy_until: Millis = 0  // The app is using the resource until then.
  loop {
    while spans.get(begun) is some(span) and span.from <= now {
      @add_need(span, cause_of, 1)
      if span.app == @app { busy_until = max(busy_until, span.to) }
      begun += 1
    }

    while ending.get(ended) is some(span) and needed_until(span, layer, session) <= now {
      @add_need(span, cause_of, -1)
      ended += 1
    }

    first_to_end = ending.get(ended) else return
    next_begins = spans.get(begun)?.from else session.end
    next = min(next_begins, needed_until(first_to_end, layer, session))
    @charge(layer, now, next, busy_until)
    now = next
  }
}

fn needed_until(span: Span, layer: Layer, session: Session) -> Millis {
  min(span.to + layer.linger, session.end)
}

// `step` is 1 when the span begins to need the layer, and -1 when it stops.
fn Sweep.add_need(edit self, span: Span, cause_of: [CauseIndex?], step: Int) {
  joined = Int(@needs[span.app] + step > 0) - Int(@needs[span.app] > 0)
  @needs[span.app] += step
  @sharers += joined
  if span.app < @app { @place += joined }
  if span.app == @app {
    cause = cause_of[span.origin] else panic("an app's span comes from an event for that app")
    @pool.add_need(cause, step)
  }
}

// Charges for a time in which no span begins or stops needing the layer.
fn Sweep.charge(edit self, layer: Layer, from: Millis, to: Millis, busy_until: Millis) {
  if @needs[@app] == 0 { return }
  power = layer.power / @sharers + Int(@place < layer.power % @sharers)
  @pool.charge(power, to - from, @sharers == 1)
  if @sharers == 1 { @account.saving += power * (to - from) }
  match layer.resource {
    :processor => @account.awake += power * (to - from)
    :radio => {
      sent_until = busy_until.clamp(from, to)
      @account.sending += power * (sent_until - from)
      @account.tail += power * (to - sent_until)
    }
  }
}
