// The terms and lemmas that connect the replay's list of holders to what the model says.
part of bill

// What the bill says that the total would be if one app did nothing.
spec fn total_without(bill: Bill, without: Int) -> Int {
  if 0 <= without < bill.accounts.size {
    bill.total - bill.accounts[without].saving
  } else {
    bill.total
  }
}

spec fn are_listed_once(holders: [Holder]) -> Bool {
  every j in 0..holders.size {
    every i in 0..j { holders[i].app < holders[j].app }
  }
}

spec fn has_other(holders: [Holder], without: Int) -> Bool {
  any holder in holders { holder.app != without }
}

spec fn is_held(holders: [Holder], linger: Int, without: Int, moment: Int) -> Bool {
  any holder in holders {
    holder.app != without and moment < holder.busy_until + linger
  }
}

spec fn time_held(holders: [Holder], linger: Int, without: Int, from: Int, to: Int) -> Int {
  range_list(from, to).count(moment => is_held(holders, linger, without, moment))
}

// From `now` on, the two lists keep a layer on at the same moments.
spec fn agree_from(a: [Holder], b: [Holder], linger: Int, now: Int) -> Bool {
  every without: Int {
    every moment: Int {
      if moment >= now {
        is_held(a, linger, without, moment) == is_held(b, linger, without, moment)
      }
    }
  }
}

// From `now` on, the holders keep a layer on just when the spans need it.
spec fn stand_for(holders: [Holder], spans: [Span], linger: Int, now: Int) -> Bool {
  every without: Int {
    every moment: Int {
      if moment >= now {
        is_held(holders, linger, without, moment) == is_needed(spans, linger, without, moment)
      }
    }
  }
}

// Until the next span begins, the holders are all that matter.
proof fn time_needed_grows(
  spans: [Span],
  done: Int,
  holders: [Holder],
  linger: Int,
  start: Millis,
  now: Millis,
  next: Millis,
) {
  require 0 <= done <= spans.size and start <= now <= next
  require stand_for(holders, spans[..done], linger, now)
  require every i in done..spans.size { next <= spans[i].from }
  claim every without: Int {
    time_needed(spans, linger, without, start, next)
      == time_needed(spans, linger, without, start, now)
        + time_held(holders, linger, without, now, next)
  }
}

// Until the first holder leaves, the layer is on either all of the time or none of it.
proof fn time_held_grows(
  all: [Holder],
  left: [Holder],
  layer: Layer,
  from: Millis,
  now: Millis,
  next: Millis,
) {
  require from <= now <= next and agree_from(left, all, layer.linger, now)
  require every holder in left { next <= holder.busy_until + layer.linger }
  claim every without: Int {
    layer.power * time_held(all, layer.linger, without, from, next)
      == layer.power * time_held(all, layer.linger, without, from, now)
        + if has_other(left, without) { layer.power * (next - now) } else { 0 }
  }
}
