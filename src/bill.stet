// Replays a timeline under a power model, and divides the energy among the apps.
//
// At each moment, a layer's power is split evenly among the apps that need it. An app that is the
// only one to need it would save it by doing nothing.
import ./model { Layer, Model, Resource }
import ./timeline { AppIndex, Session, Span, Timeline }
import ./units { Millis, Nanojoules }

pub data Account {
  awake: Nanojoules = 0,
  sending: Nanojoules = 0,  // Its share of the radio while it was sending.
  tail: Nanojoules = 0,     // Its share of the radio at other times.
  saving: Nanojoules = 0,
}

spec fn exact_share(account: Account) -> Int { account.awake + account.sending + account.tail }

pub fn Account.share(self) -> Nanojoules {
  claim result == exact_share(self)

  @awake + @sending + @tail
}

pub type Bill {
  pub readonly total: Nanojoules,
  pub readonly idle: Nanojoules,
  pub readonly accounts: List<Account>,  // One for each of the timeline's apps.
}
  // **Adding up.** The shares and the idle baseline are the whole of the energy.
  claim @total == @idle + @accounts.sum(account => exact_share(account))
  // No app is said to save more than it's charged, or less than nothing.
  claim every account in @accounts { 0 <= account.saving <= exact_share(account) }

// An app that needs a layer, and when its use of the resource ends or ended.
data Holder { app: AppIndex, busy_until: Millis }

pub fn replay(timeline: Timeline, model: Model) -> Bill {
  idle = model.idle * timeline.end
  var bill = Bill { total: idle, idle, accounts: List.filled(timeline.apps.size, Account {}) }
  for layer in model.layers() {
    for session in timeline.sessions { bill.charge_session(layer, session) }
  }

  bill
}

fn spans_of(session: Session, resource: Resource) -> [Span] {
  match resource {
    :processor => session.wakes
    :radio => session.sends
  }
}

// Each session begins with no holders, so a restart cuts the radio's tail short too.
fn Bill.charge_session(edit self, layer: Layer, session: Session) {
  var holders = List<Holder>(), now = session.start
  for span in spans_of(session, layer.resource) {
    @advance(layer, edit holders, now, span.from)
    now = span.from
    add_holder(edit holders, span)
  }

  @advance(layer, edit holders, now, session.end)
}

// An app is listed once, so it pays the same however many of its spans overlap. The list is in the
// order of the apps.
fn add_holder(edit holders: List<Holder>, span: Span) {
  at = holders.partition_point(holder => holder.app < span.app)
  if at < holders.size and holders[at].app == span.app {
    holders[at].busy_until = max(holders[at].busy_until, span.to)
  } else {
    holders.insert(at, Holder { app: span.app, busy_until: span.to })
  }
}

// Charges for a time in which no span begins, and drops the holders as they stop needing the layer.
fn Bill.advance(edit self, layer: Layer, edit holders: List<Holder>, from: Millis, to: Millis) {
  var now = from
  while now < to {
    holders.retain(holder => holder.busy_until + layer.linger > now)
    first_to_leave = holders.min_by(holder => holder.busy_until) else return
    next = min(first_to_leave.busy_until + layer.linger, to)
    @charge(layer, holders, now, next)
    now = next
  }
}

// Charges for a time during all of which these holders need the layer.
fn Bill.charge(edit self, layer: Layer, holders: [Holder], from: Millis, to: Millis) {
  proved require holders.size > 0 and from <= to

  // Dividing the power, and not the energy, makes the rounding the same however time is cut up.
  even_part = layer.power / holders.size
  left_over = layer.power % holders.size
  for i, holder in holders {
    invariant @accounts.sum(account => exact_share(account))
      == (old @accounts).sum(account => exact_share(account))
        + (even_part * i + min(i, left_over)) * (to - from)
    invariant every account in @accounts { account.saving <= exact_share(account) }
    invariant if holders.size == 1 and i == 1 {
      holders[0].app < @accounts.size
        and @accounts[holders[0].app].saving + layer.power * (to - from)
          <= exact_share(@accounts[holders[0].app])
    }

    power = if i < left_over { even_part + 1 } else { even_part }
    busy_until = holder.busy_until.clamp(from, to)
    edit account = @accounts[holder.app]
    match layer.resource {
      :processor => account.awake += power * (to - from)
      :radio => {
        account.sending += power * (busy_until - from)
        account.tail += power * (to - busy_until)
      }
    }
  }

  energy = layer.power * (to - from)
  @total += energy
  if holders is [only] { @accounts[only.app].saving += energy }
}
