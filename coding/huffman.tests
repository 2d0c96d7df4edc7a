// The cost of a Huffman code, by joining the two lightest weights until one is left.
fn plain_cost(leaves: [Int]) -> Int {
  var weights = copy leaves, cost = 0
  while weights.size > 1 {
    weights.sort()
    joined = weights.remove(0) + weights.remove(0)
    cost += joined
    weights.push(joined)
  }

  cost
}

test "the lengths fall, fill the table, and are the best when they fit" (more: List<u16>) {
  counts = ([0, 1] + more.first_items(255).map(n => Int(n))).sorted()
  lengths = limited_lengths(counts)
  expect lengths.reversed().is_sorted()
  expect lengths.sum(length => 1 << (max_length - length)) == 1 << max_length

  var cost = 0
  for i, length in huffman_lengths(counts) { cost += length * counts[i] }
  expect cost == plain_cost(counts)
}
