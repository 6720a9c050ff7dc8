// Splits power evenly among those of an app's causes that need it, which are the pool's *members*.
//
// There may be a million members, so a charge can't visit each. It only moves meters. A cause's
// meter is read when it joins and when it leaves, and it pays the difference.
import ./cause { CauseIndex }
import ./units { Microwatts, Millis }

// Both are in nanojoules.
pub data Cost { energy: Int = 0, saving: Int = 0 }

pub type Pool {
  needs: List<Int>,  // For each cause, how many of its spans need the power now.
  pub readonly members: Int,
  settled: List<Cost>,  // Each cause's cost, less its meter if it's a member.

  // A cause's meter is what all members were charged alike, and its own odd nanojoules.
  even: Cost,
  odd: List<Int>,     // A tree of the odd nanojoules that each group was charged.
  counts: List<Int>,  // A tree of the number of members in each group.
}

pub fn Pool.new(causes: Size) -> Pool {
  Pool {
    needs: List.filled(causes, 0),
    members: 0,
    settled: List.filled(causes, Cost {}),
    even: Cost {},
    odd: List.filled(causes, 0),
    counts: List.filled(causes, 0),
  }
}

// `step` is 1 when one of the cause's spans begins to need the power, and -1 when it stops.
pub fn Pool.add_need(edit self, cause: CauseIndex, step: Int) {
  joined = Int(@needs[cause] + step > 0) - Int(@needs[cause] > 0)
  @needs[cause] += step
  if joined == 0 { return }
  @settled[cause] = @settled[cause].plus(@meter(cause), -joined)
  @members += joined
  add_to_groups(edit @counts, cause, joined)
}

// Splits `power` among the members for `time`. `is_only_app` says that no other app needs it.
pub fn Pool.charge(edit self, power: Microwatts, time: Millis, is_only_app: Bool) {
  require @members > 0

  @even.energy += power / @members * time
  charge_first(@counts, edit @odd, power % @members, time)
  if is_only_app and @members == 1 { @even.saving += power * time }
}

pub fn Pool.cost(self, cause: CauseIndex) -> Cost {
  @settled[cause].plus(@meter(cause), Int(@needs[cause] > 0))
}

fn Pool.meter(self, cause: CauseIndex) -> Cost {
  Cost { ..@even, energy: @even.energy + sum_of_groups(@odd, cause) }
}

fn Cost.plus(self, other: Cost, times: Int) -> Cost {
  Cost { energy: @energy + times * other.energy, saving: @saving + times * other.saving }
}

// ## Trees
// A tree has a number for each cause. The middle one is about a *group*, which is that cause and
// all those before it, and the two sides of it are trees again. So each cause is in at most twenty
// groups, and any run of causes from the first can be made of as few.

fn add_to_groups(edit tree: [Int], cause: Size, amount: Int) {
  middle = tree.size / 2
  if cause > middle {
    return add_to_groups(edit tree[middle + 1..], cause - middle - 1, amount)
  }

  tree[middle] += amount
  if cause < middle { add_to_groups(edit tree[..middle], cause, amount) }
}

fn sum_of_groups(tree: [Int], cause: Size) -> Int {
  middle = tree.size / 2
  if cause > middle { return sum_of_groups(tree[middle + 1..], cause - middle - 1) }
  tree[middle] + if cause < middle { sum_of_groups(tree[..middle], cause) } else { 0 }
}

// Adds `amount` to the meters of the first `members` members, and to no other member's.
fn charge_first(counts: [Int], edit odd: [Int], members: Int, amount: Int) {
  if counts.is_empty() { return }
  middle = counts.size / 2
  if counts[middle] > members {
    return charge_first(counts[..middle], edit odd[..middle], members, amount)
  }

  odd[middle] += amount
  charge_first(counts[middle + 1..], edit odd[middle + 1..], members - counts[middle], amount)
}
