// Builds the Huffman code for a set of counts of bytes.

part proofs/huffman

pub const max_length = 10

// A byte that has no code of its own is written as this symbol, and then its eight bits.
pub const escape = 256

// All that `max_length` bits can be. A code has a share of these.
const all_codes = 1 << max_length

// Counts have 16 bits, and are raised to no more than twice that.
const max_weight = 1 << 17

// A symbol's code. Its share begins at `start`.
pub type Code {
  pub readonly symbol: Int,
  pub readonly start: Int,
  pub readonly bits: Int,
  pub readonly length: Int,
}
  claim 0 <= @symbol <= escape, 0 <= @start < all_codes
  claim 1 <= @length <= max_length, 0 <= @bits < 1 << @length

// Calls `assign` with each symbol's code. The escape comes first, and then the bytes that have been
// counted, with the longest codes first.
pub fn build_code(counts: [u16; 256], assign: fn(Code)) {
  proved require any byte in 0..256 { counts[byte] > 0 }
  claim never panics
  claim terminates

  // Each leaf is its count and then its symbol, so that sorting them leaves no ties.
  var leaves = [0; escape + 1], size = 1
  leaves[0] = escape
  for byte in 0..256 {
    invariant 1 <= size <= byte + 1
    invariant size > 1 or every earlier in 0..byte { counts[earlier] == 0 }
    invariant every leaf in leaves { is_leaf(leaf) }

    leaves[size] = Int(counts[byte]) * 512 + byte
    size += Int(counts[byte] > 0)
  }

  leaves[..size].sort()
  prove every leaf in leaves[..size] { is_leaf(leaf) }
  lengths = limited_lengths(leaves[..size].map(leaf => leaf >> 9))

  // Each code starts at a multiple of its own share.
  var taken = 0
  for i, length in lengths {
    invariant taken >= 0 and taken + shares_of(lengths[i..]) == all_codes

    proof shares_are_aligned(lengths[i..], length)
    bits = reversed_bits(taken, length)
    assign(Code { symbol: leaves[i] & 511, start: taken, bits, length })
    taken += 1 << (max_length - length)
  }
}

// A code is read lowest bit first.
inline fn reversed_bits(start: Int, length: Int) -> Int {
  proved require 0 <= start < all_codes, 1 <= length <= max_length
  proved require is_multiple_of_share(start, length)
  claim never panics
  claim 0 <= result < 1 << length

  Int(u16(start << (16 - max_length)).reverse_bits())
}

// Returns a code length for each count, of at most `max_length`. The counts rise, so the lengths
// fall. Rare symbols are treated as more and more common until the longest code fits.
fn limited_lengths(counts: [Int]) -> List<Int> {
  proved require 2 <= counts.size <= escape + 1
  proved require every count in counts { 0 <= count < 1 << 16 }
  claim never panics
  claim terminates
  claim result.size == counts.size, is_falling(result), shares_of(result) == all_codes
  claim every length in result { 1 <= length <= max_length }

  var least = (counts.sum() >> max_length) + 1
  loop {
    invariant 1 <= least <= max_weight
    decreases max_weight - least

    lengths = huffman_lengths(counts.map(count => max(count, least)))
    if lengths[0] <= max_length { return lengths }
    least *= 2
  }
}

// The weights have to rise. The nodes that join them then do too, so the lightest is always at the
// front of one of two queues.
fn huffman_lengths(leaves: [Int]) -> List<Int> {
  require leaves.size >= 2
  proved require leaves.size <= escape + 1
  proved require every leaf in leaves { 0 <= leaf <= max_weight }
  claim never panics
  claim terminates
  claim result.size == leaves.size, is_falling(result)
  claim every length in result { length >= 1 }
  claim if result[0] <= max_length { shares_of(result) == all_codes }
  claim if are_equal(leaves) { result[0] <= max_length }

  tree = join_lightest(leaves)
  var depths = depths_in(tree.parents)
  proof depths_fall(tree.parents, depths, leaves.size)
  proof if depths[0] <= max_length {
    leaves_share_all(tree.parents, tree.steps, depths, leaves.size)
  }

  proof if are_equal(leaves) { even_tree_is_shallow(tree.parents, depths, leaves.size, 0) }
  depths.truncate(leaves.size)
  depths
}

// The leaves come first among the nodes, and the root is last. `steps` has how many leaves had been
// joined before each node was taken from its queue, and after the last.
data Tree { parents: List<Int>, steps: ProofOnly<List<Int>> }

inline fn join_lightest(leaves: [Int]) -> Tree {
  proved require 2 <= leaves.size <= escape + 1
  proved require every leaf in leaves { 0 <= leaf <= max_weight }
  claim never panics
  claim terminates
  claim result.parents.size == 2 * leaves.size - 1, is_tree(result.parents)
  claim is_in_order(result.parents, 0, leaves.size)
  claim is_in_order(result.parents, leaves.size, 2 * leaves.size - 2)
  claim result.parents[0] == leaves.size
  claim result.steps.size == 2 * leaves.size - 1, result.steps[2 * leaves.size - 2] == leaves.size
  claim follows_steps(result.parents, result.steps, leaves.size)
  claim if are_equal(leaves) { is_even(result.parents, leaves.size, 2 * leaves.size - 2) }

  node_count = 2 * leaves.size - 1
  var weights = List.filled(node_count, 0), parents = List.filled(node_count, 0)
  weights[..leaves.size].copy_from(leaves)
  var next_leaf = 0, next_join = leaves.size
  spec var steps: List<Int> = [0]
  for step in 0..node_count - 1 {
    spec n = leaves.size
    spec made = n + step / 2

    invariant 0 <= next_leaf <= n <= next_join <= made and next_leaf + next_join == n + step
    invariant every node in 0..n { weights[node] == leaves[node] }
    invariant every node in 0..node_count { weights[node] >= 0 }
    invariant weights[next_join..].sum() <= next_leaf * max_weight
    invariant every node in 0..next_leaf {
      n <= parents[node] <= made and parents[node] < node_count
    }

    invariant every node in n..next_join {
      node < parents[node] <= made and parents[node] < node_count
    }

    invariant is_in_order(parents, 0, next_leaf) and is_in_order(parents, n, next_join)
    invariant steps.size == step + 1 and steps[step] == next_leaf

    // This is what shows that each node has two children, and so that the code is whole.
    invariant follows_steps(parents, steps, n)
    invariant if are_equal(leaves) {
      next_leaf == min(step, n)
        and is_even(parents, n, step)
        and every node in n..n + (step + 1) / 2 { weights[node] >= leaves[0] }
    }

    join = leaves.size + step / 2
    is_leaf =
      next_leaf < leaves.size and (next_join == join or weights[next_leaf] <= weights[next_join])
    child = if is_leaf { next_leaf } else { next_join }
    if is_leaf { next_leaf += 1 } else { next_join += 1 }
    parents[child] = join
    weights[join] += weights[child]
    spec steps = steps + [next_leaf]
  }

  Tree { parents, steps: proof_only(steps) }
}

inline fn depths_in(parents: [Int]) -> List<Int> {
  proved require parents.size > 0, is_tree(parents)
  claim never panics
  claim terminates
  claim are_depths(parents, result)

  var depths = List.filled(parents.size, 0)
  for node in reverse 0..parents.size - 1 { depths[node] = depths[parents[node]] + 1 }

  depths
}
