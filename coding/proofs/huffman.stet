// Why any counts at all give a whole code, in which no code is too long.

part of huffman

spec fn is_leaf(leaf: Int) -> Bool { 0 <= leaf < 1 << 25 and leaf % 512 <= escape }

spec fn is_falling(lengths: [Int]) -> Bool {
  every j in 0..lengths.size {
    every i in 0..j { lengths[i] >= lengths[j] }
  }
}

spec fn are_equal(leaves: [Int]) -> Bool {
  every leaf in leaves { leaf == leaves[0] }
}

spec fn share_of(length: Int) -> Int {
  claim result >= 0

  if 0 <= length <= max_length { 1 << (max_length - length) } else { 0 }
}

spec fn shares_of(lengths: [Int]) -> Int { lengths.sum(length => share_of(length)) }

spec fn is_multiple_of_share(n: Int, length: Int) -> Bool {
  match length {
    1 => n % 512 == 0
    2 => n % 256 == 0
    3 => n % 128 == 0
    4 => n % 64 == 0
    5 => n % 32 == 0
    6 => n % 16 == 0
    7 => n % 8 == 0
    8 => n % 4 == 0
    9 => n % 2 == 0
    else => true
  }
}

// Each node but the root has a later one as its parent.
spec fn is_tree(parents: [Int]) -> Bool {
  every node in 0..parents.size - 1 { node < parents[node] < parents.size }
}

// The nodes of a queue are joined in their order.
spec fn is_in_order(parents: [Int], start: Int, end: Int) -> Bool {
  0 <= start and end <= parents.size and every j in start..end {
    every i in start..j { parents[i] <= parents[j] }
  }
}

spec fn are_depths(parents: [Int], depths: [Int]) -> Bool {
  depths.size == parents.size > 0
    and is_tree(parents)
    and depths[parents.size - 1] == 0
    and (every depth in depths { depth >= 0 })
    and every node in 0..parents.size - 1 { depths[node] == depths[parents[node]] + 1 }
}

// Each step takes the front of one queue, and each two steps make a node. There are `n` leaves.
spec fn follows_steps(parents: [Int], steps: [Int], n: Int) -> Bool {
  0 < steps.size <= parents.size
    and steps[0] == 0
    and every step in 0..steps.size - 1 { is_step(parents, steps, n, step) }
}

spec fn is_step(parents: [Int], steps: [Int], n: Int, step: Int) -> Bool {
  require 0 <= step < steps.size - 1

  last = steps.size - 1
  child = if steps[step + 1] == steps[step] { n + step - steps[step] } else { steps[step] }
  0 <= steps[step] <= step
    and steps[step] <= steps[step + 1] <= steps[step] + 1
    and steps[step + 1] <= steps[last] <= n
    and step + 1 - steps[step + 1] <= last - steps[last]
    and 0 <= child < parents.size - 1
    and parents[child] == n + step / 2
}

// The first `count` nodes were joined two by two.
spec fn is_even(parents: [Int], n: Int, count: Int) -> Bool {
  count <= parents.size and every node in 0..count { parents[node] == n + node / 2 }
}

// The shares that are left are each a multiple of the smallest.
proof fn shares_are_aligned(lengths: [Int], longest: Int) {
  require 1 <= longest <= max_length
  require every length in lengths { 1 <= length <= longest }
  claim shares_of(lengths) >= 0, is_multiple_of_share(shares_of(lengths), longest)
  decreases lengths.size

  if lengths.size > 0 {
    shares_are_aligned(lengths[1..], longest)
    prove shares_of(lengths) == share_of(lengths[0]) + shares_of(lengths[1..])
  }
}

proof fn join_is_deeper(parents: [Int], depths: [Int], n: Int, i: Int, j: Int) {
  require are_depths(parents, depths), is_in_order(parents, n, parents.size - 1)
  require n <= i <= j < parents.size
  claim depths[i] >= depths[j]
  decreases parents.size - j

  if i < j and j < parents.size - 1 { join_is_deeper(parents, depths, n, parents[i], parents[j]) }
}

proof fn depths_fall(parents: [Int], depths: [Int], n: Int) {
  require n >= 2, parents.size == 2 * n - 1, are_depths(parents, depths), parents[0] == n
  require is_in_order(parents, 0, n), is_in_order(parents, n, 2 * n - 2)
  claim is_falling(depths[..n])
  claim every depth in depths { depth <= depths[0] }

  prove every j in 0..n {
    every i in 0..j { depths[i] >= depths[j] }
  } by {
    join_is_deeper(parents, depths, n, parents[i], parents[j])
  }

  prove every j in n..parents.size { depths[j] <= depths[0] } by {
    join_is_deeper(parents, depths, n, n, j)
  }
}

// The nodes that have been taken have the same share as the nodes that they've made.
proof fn steps_keep_shares(parents: [Int], steps: [Int], depths: [Int], n: Int, step: Int) {
  require n >= 2, parents.size == 2 * n - 1, steps.size == parents.size, 0 <= step < steps.size
  require are_depths(parents, depths), follows_steps(parents, steps, n)
  require every depth in depths { depth <= max_length }
  claim 0 <= steps[step] <= n, 0 <= step - steps[step] < n
  claim 2 * (shares_of(depths[..steps[step]]) + shares_of(depths[n..n + step - steps[step]]))
    == 2 * shares_of(depths[n..n + step / 2])
      + (if step % 2 == 1 { share_of(depths[n + step / 2]) } else { 0 })
  decreases step

  if step == 0 { return }
  last = step - 1
  steps_keep_shares(parents, steps, depths, n, last)
}

proof fn leaves_share_all(parents: [Int], steps: [Int], depths: [Int], n: Int) {
  require n >= 2, parents.size == 2 * n - 1, steps.size == parents.size, steps[2 * n - 2] == n
  require are_depths(parents, depths), follows_steps(parents, steps, n)
  require every depth in depths { depth <= max_length }
  claim shares_of(depths[..n]) == all_codes

  steps_keep_shares(parents, steps, depths, n, 2 * n - 2)
}

// Each level of an even tree has twice the nodes of the one above.
proof fn even_tree_is_shallow(parents: [Int], depths: [Int], n: Int, node: Int) {
  require 2 <= n <= escape + 1, parents.size == 2 * n - 1, 0 <= node < parents.size
  require are_depths(parents, depths), is_even(parents, n, 2 * n - 2)
  claim depths[node] < max_length, 1 << depths[node] <= parents.size - node
  decreases parents.size - node

  if node < parents.size - 1 { even_tree_is_shallow(parents, depths, n, parents[node]) }
}
