// The terms that say what a pool's trees hold.
part of pool

// The sum of the groups that a cause is in.
spec fn sum_over(tree: [Int], cause: Int) -> Int {
  decreases tree.size

  middle = tree.size / 2
  if tree.size == 0 { return 0 }
  if cause > middle { return sum_over(tree[middle + 1..], cause - middle - 1) }
  tree[middle] + if cause < middle { sum_over(tree[..middle], cause) } else { 0 }
}

// The sum of the groups that make up the causes before this one.
spec fn sum_before(tree: [Int], cause: Int) -> Int {
  claim cause > 0 or result == 0
  decreases tree.size

  middle = tree.size / 2
  if tree.size == 0 { return 0 }
  if cause <= middle { return sum_before(tree[..middle], cause) }
  tree[middle] + sum_before(tree[middle + 1..], cause - middle - 1)
}

spec fn never_falls(counts: [Int]) -> Bool {
  every j in 0..=counts.size {
    every i in 0..=j { sum_before(counts, i) <= sum_before(counts, j) }
  }
}

proof fn empty_tree(tree: [Int]) {
  require every number in tree { number == 0 }
  claim every cause: Int { sum_before(tree, cause) == 0 }
  decreases tree.size

  if tree.size > 0 {
    empty_tree(tree[..tree.size / 2])
    empty_tree(tree[tree.size / 2 + 1..])
  }
}

pub proof fn one_need_changes(before: [Int], after: [Int], at: Int) {
  require 0 <= at < before.size and after.size == before.size
  require every i, need in before { i == at or after[i] == need }
  claim every size in 0..=before.size {
    needing(after, size)
      == needing(before, size)
        + if at < size { Int(after[at] > 0) - Int(before[at] > 0) } else { 0 }
  }
}

// Each side of a tree has the same sums as the whole, apart from the middle group.
proof fn sides_never_fall(counts: [Int], middle: Int) {
  require counts.size > 0 and middle == counts.size / 2 and never_falls(counts)
  claim never_falls(counts[..middle]) and never_falls(counts[middle + 1..])
  claim every cause in 0..=counts.size {
    if cause <= middle {
      sum_before(counts, cause) <= counts[middle]
    } else {
      sum_before(counts, cause) >= counts[middle]
    }
  }

  prove every i in 0..counts.size - middle {
    sum_before(counts[middle + 1..], i) == sum_before(counts, middle + 1 + i) - counts[middle]
  }
}
