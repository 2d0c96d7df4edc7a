// Builds the Huffman code for a set of counts of bytes.

pub const max_length = 10

// A byte that has no code of its own is written as this symbol, and then its eight bits.
pub const escape = 256

// Calls `assign` with each symbol, its bits and their length. The escape comes first, and then the
// bytes that have been counted, with the longest codes first.
pub fn build_code(count_of: fn(u8) -> Int, assign: fn(Int, Int, Int)) {
  // Each leaf is its count and then its symbol, so that sorting them leaves no ties.
  var leaves = [0; escape + 1], size = 1
  leaves[0] = escape
  for byte in u8(0)..=255 {
    count = count_of(byte)
    leaves[size] = (count << 9) | byte
    size += Int(count > 0)
  }

  leaves[..size].sort()
  lengths = limited_lengths(leaves[..size].map(leaf => leaf >> 9))

  // Each code starts at a multiple of its own share of all that `max_length` bits can be.
  var taken = 0
  for i, length in lengths {
    assign(leaves[i] & 511, Int(u16(taken << (16 - max_length)).reverse_bits()), length)
    taken += 1 << (max_length - length)
  }
}

// Returns a code length for each count, of at most `max_length`. The counts rise, so the lengths
// fall. Rare symbols are treated as more and more common until the longest code fits.
fn limited_lengths(counts: [Int]) -> List<Int> {
  var least = (counts.sum() >> max_length) + 1
  loop {
    lengths = huffman_lengths(counts.map(count => max(count, least)))
    if lengths[0] <= max_length { return lengths }
    least *= 2
  }
}

// The weights have to rise. The nodes that join them then do too, so the lightest is always at the
// front of one of two queues.
fn huffman_lengths(leaves: [Int]) -> List<Int> {
  require leaves.size >= 2

  node_count = 2 * leaves.size - 1
  var weights = List.filled(node_count, 0), parents = List.filled(node_count, 0)
  weights[..leaves.size].copy_from(leaves)
  var next_leaf = 0, next_join = leaves.size
  for join in leaves.size..node_count {
    var weight = 0
    for _ in 0..2 {
      is_leaf =
        next_leaf < leaves.size and (next_join == join or weights[next_leaf] <= weights[next_join])
      child = if is_leaf { next_leaf } else { next_join }
      if is_leaf { next_leaf += 1 } else { next_join += 1 }
      parents[child] = join
      weight += weights[child]
    }

    weights[join] = weight
  }

  var depths = weights
  depths[node_count - 1] = 0
  for node in reverse 0..node_count - 1 { depths[node] = depths[parents[node]] + 1 }
  depths.truncate(leaves.size)
  depths
}
