// Splits power evenly among those of an app's causes that need it, which are the pool's *members*.
//
// There may be a million members, so a charge can't visit each. It only moves meters. A cause's
// meter is read when it joins and when it leaves, and it pays the difference.
part proofs/pool

import ./bill
import ./cause { CauseIndex }
import ./units { Microwatts, Millis }

// Both are in nanojoules.
pub data Cost { energy: Int = 0, saving: Int = 0 }

pub type Pool {
  pub readonly needs: List<Int>,  // For each cause, how many of its spans need the power now.
  pub readonly members: Int,
  settled: List<Cost>,  // Each cause's cost, less its meter if it's a member.

  // A cause's meter is what all members were charged alike, and its own odd nanojoules.
  even: Cost,
  odd: List<Int>,     // A tree of the odd nanojoules that each group was charged.
  counts: List<Int>,  // A tree of the number of members in each group.
}
  claim @settled.size == @needs.size and @odd.size == @needs.size and @counts.size == @needs.size
  claim @members == needing(@needs, @needs.size)
  claim every cause in 0..=@needs.size { sum_before(@counts, cause) == needing(@needs, cause) }

// How many of the first `size` have any need.
pub spec fn needing(needs: [Int], size: Int) -> Int {
  range_list(0, size).count(i => 0 <= i < needs.size and needs[i] > 0)
}

// These two are what a cause has been charged so far.
pub spec fn Pool.energy(self, cause: Int) -> Int {
  opaque
  if cause < 0 or cause >= @needs.size { return 0 }
  @settled[cause].energy + if @needs[cause] > 0 { @even.energy + sum_over(@odd, cause) } else { 0 }
}

pub spec fn Pool.saving(self, cause: Int) -> Int {
  opaque
  if cause < 0 or cause >= @needs.size { return 0 }
  @settled[cause].saving + if @needs[cause] > 0 { @even.saving } else { 0 }
}

pub fn Pool.new(causes: Size) -> Pool {
  claim result.needs.size == causes
  claim every cause in 0..causes {
    result.needs[cause] == 0 and result.energy(cause) == 0 and result.saving(cause) == 0
  }

  proof empty_tree(List.filled(causes, 0))
  Pool {
    needs: List.filled(causes, 0),
    members: 0,
    settled: List.filled(causes, Cost {}),
    even: Cost {},
    odd: List.filled(causes, 0),
    counts: List.filled(causes, 0),
  }
}

// `step` is 1 when one of the cause's spans begins to need the power, and -1 when it stops.
pub fn Pool.add_need(edit self, cause: CauseIndex, step: Int) {
  claim cause < @needs.size
    and @needs == (old @needs).with_item_at(cause, (old @needs)[cause] + step)

  // Joining or leaving costs nobody anything.
  claim every any_cause in 0..@needs.size {
    @energy(any_cause) == (old self).energy(any_cause)
      and @saving(any_cause) == (old self).saving(any_cause)
  }

  joined = Int(@needs[cause] + step > 0) - Int(@needs[cause] > 0)
  if joined != 0 {
    @settled[cause] = @settled[cause].plus(@meter(cause), -joined)
    @members += joined
    add_to_groups(edit @counts, cause, joined)
  }

  @needs[cause] += step
  proof one_need_changes(old @needs, @needs, cause)
}

// Splits `power` among the members for `time`. `is_only_app` says that no other app needs it.
pub fn Pool.charge(edit self, power: Microwatts, time: Millis, is_only_app: Bool) {
  require @members > 0
  claim @needs == old @needs

  // Each member pays its portion, and the first ones get the odd microwatts.
  claim every cause, need in @needs {
    @energy(cause)
      == (old self).energy(cause)
        + if need > 0 { bill.portion(power, @members, needing(@needs, cause)) * time } else { 0 }
  }

  claim every cause, need in @needs {
    @saving(cause)
      == (old self).saving(cause)
        + if need > 0 and @members == 1 and is_only_app { power * time } else { 0 }
  }

  @even.energy += power / @members * time
  charge_first(@counts, edit @odd, power % @members, time)
  if is_only_app and @members == 1 { @even.saving += power * time }
}

pub fn Pool.cost(self, cause: CauseIndex) -> Cost {
  claim result.energy == @energy(cause) and result.saving == @saving(cause)

  @settled[cause].plus(@meter(cause), Int(@needs[cause] > 0))
}

fn Pool.meter(self, cause: CauseIndex) -> Cost {
  Cost { ..@even, energy: @even.energy + sum_of_groups(@odd, cause) }
}

fn Cost.plus(self, other: Cost, times: Int) -> Cost {
  Cost { energy: @energy + times * other.energy, saving: @saving + times * other.saving }
}

// ## Trees
// A tree has a number for each cause. The middle one is about a *group*, which is that cause and
// all those before it, and the two sides of it are trees again. So each cause is in at most twenty
// groups, and any run of causes from the first can be made of as few.

// allow(deep-input): each call halves the tree.
fn add_to_groups(edit tree: [Int], cause: Size, amount: Int) {
  require cause < tree.size
  claim terminates
  claim every other in 0..=tree.size {
    sum_before(tree, other) == sum_before(old tree, other) + if cause < other { amount } else { 0 }
  }

  middle = tree.size / 2
  if cause > middle {
    return add_to_groups(edit tree[middle + 1..], cause - middle - 1, amount)
  }

  tree[middle] += amount
  if cause < middle { add_to_groups(edit tree[..middle], cause, amount) }
}

// allow(deep-input): each call halves the tree.
fn sum_of_groups(tree: [Int], cause: Size) -> Int {
  require cause < tree.size
  claim terminates
  claim result == sum_over(tree, cause)

  middle = tree.size / 2
  if cause > middle { return sum_of_groups(tree[middle + 1..], cause - middle - 1) }
  tree[middle] + if cause < middle { sum_of_groups(tree[..middle], cause) } else { 0 }
}

// Adds `amount` to the meters of the first `members` members, and to no other member's.
// allow(deep-input): each call halves the tree.
fn charge_first(counts: [Int], edit odd: [Int], members: Int, amount: Int) {
  proved require odd.size == counts.size and never_falls(counts)
  claim terminates
  claim every cause in 0..odd.size {
    sum_over(odd, cause)
      == sum_over(old odd, cause)
        + if sum_before(counts, cause + 1) <= members { amount } else { 0 }
  }

  if counts.is_empty() { return }
  middle = counts.size / 2
  proof sides_never_fall(counts, middle)
  if counts[middle] > members {
    return charge_first(counts[..middle], edit odd[..middle], members, amount)
  }

  odd[middle] += amount
  charge_first(counts[middle + 1..], edit odd[middle + 1..], members - counts[middle], amount)
}
