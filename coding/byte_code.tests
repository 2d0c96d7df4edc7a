import random

// Returns the payload's size, having checked that it gives the texts back.
fn round_trip(texts: [List<u8>]) -> Size {
  var writer = Writer(), code = ByteCode(), payload = List<u8>()
  for text in texts { code.write(edit writer, text) }
  writer.finish(edit payload)

  var reader = Reader(payload)
  code = ByteCode()
  for text in texts {
    var bytes = List.filled(text.size, u8(0))
    code.read(edit reader, edit bytes)
    expect bytes == text
  }

  reader.finish()
  payload.size
}

test "bytes are read as they were written" (texts: List<List<u8>>) {
  _ = round_trip(texts.repeat(8))
}

test "every byte survives a code that has only seen one" {
  _ = round_trip([List.filled(5000, u8('a')), List.filled_by(256, i => u8(i)), [0, 255]])
}

test "counts that would make a very deep tree" {
  var text = List.filled_by(256, i => u8(i)), count = 1, next = 2
  for byte in 0..20 {
    text.grow_by(count, u8(byte))
    (count, next) = (next, count + next)
  }

  _ = round_trip([text, text])
}

test "hex digits come to cost little more than four bits" {
  var rng = random.new(1)
  texts = List.filled_by(500, _ => List.filled_by(32, _ => "0123456789abcdef"[rng.below(16)]))
  expect round_trip(texts) < 500 * 17
}

// The cost of a Huffman code, by joining the two lightest weights until one is left.
fn plain_cost(leaves: [Int]) -> Int {
  var weights = copy leaves, cost = 0
  while weights.size > 1 {
    weights.sort()
    joined = weights.remove(0) + weights.remove(0)
    cost += joined
    weights.push(joined)
  }

  cost
}

test "the lengths fall, fill the table, and are the best when they fit" (more: List<u16>) {
  counts = ([0, 1] + more.first_items(255).map(n => Int(n))).sorted()
  lengths = limited_lengths(counts)
  expect lengths.reversed().is_sorted()
  expect lengths.sum(length => 1 << (max_length - length)) == 1 << max_length

  var cost = 0
  for i, length in huffman_lengths(counts) { cost += length * counts[i] }
  expect cost == plain_cost(counts)
}
