// A Huffman code for bytes that follows what it has coded. Both ends count the bytes and rebuild
// the code at the same moments, so it's never sent. A byte costs one lookup, where two adaptive
// symbols would take several times as long.

import ./coder { Reader, Writer, max_bits }

const max_length = 10

// A byte that has no code of its own is written as this symbol, and then its eight bits.
const escape = 256

// The code is rebuilt after this many bytes, then after twice as many, and so on up to the last.
const first_interval = 128
const last_interval = 16_384

// What to write for a byte. An escaped one includes its eight bits.
data Word { bits: u32, length: u8 }

// What the next `max_length` bits begin with. A length of 0 means the escape.
data Entry { byte: u8, length: u8 }

pub type ByteCode {
  words: [Word; 256] = [Word { bits: 0, length: 0 }; 256],
  entries: [Entry; 1 << max_length] = [Entry { byte: 0, length: 0 }; 1 << max_length],
  escape_length: u8 = 0,
  counts: [u32; 256] = [0; 256],
  interval: Int = first_interval,
  until_rebuild: Int = first_interval,
}

const for_ascii = guessed_code()

// Starts with a code that suits ASCII text.
pub fn ByteCode.new() -> ByteCode { for_ascii }

// Returns a copy that will forget what this has counted, and soon follow its own bytes.
pub fn ByteCode.fork(self) -> ByteCode {
  ByteCode { words: @words, entries: @entries, escape_length: @escape_length }
}

fn guessed_code() -> ByteCode {
  var code = ByteCode {}
  for byte in u8(' ')..='~' {
    code.counts[byte] = if byte is 'a'..='z' | '0'..='9' { 3 } else { 1 }
  }

  for byte in "etaoinsr _-.".bytes { code.counts[byte] += 4 }
  code.rebuild()
  code
}

pub inline fn ByteCode.write(edit self, edit writer: Writer, bytes: [u8]) {
  @in_parts(bytes.size, (edit code, start, end) => code.write_part(edit writer, bytes[start..end]))
}

// Fills `bytes`.
pub inline fn ByteCode.read(edit self, edit reader: Reader, edit bytes: [u8]) {
  @in_parts(bytes.size, (edit code, start, end) => {
    code.read_part(edit reader, edit bytes[start..end])
  })
}

// Splits a text where the code is due to be rebuilt, so that even the first one gains by it.
inline fn ByteCode.in_parts(edit self, size: Size, code_part: fn(edit ByteCode, Int, Int)) {
  var start = 0
  while start < size {
    end = min(start + @until_rebuild, size)
    code_part(edit self, start, end)
    @until_rebuild -= end - start
    start = end
    if @until_rebuild == 0 {
      @interval = min(2 * @interval, last_interval)
      @until_rebuild = @interval
      @rebuild()
    }
  }
}

inline fn ByteCode.write_part(edit self, edit writer: Writer, bytes: [u8]) {
  var bits = u64(0), length = 0
  for byte in bytes {
    word = @words[byte]
    bits |= u64(word.bits) <<% (length & 63)
    length += word.length
    @counts[byte] +%= 1
    if length > max_bits - max_length - 8 {
      writer.bits(bits, length)
      (bits, length) = (0, 0)
    }
  }

  writer.bits(bits, length)
}

inline fn ByteCode.read_part(edit self, edit reader: Reader, edit bytes: [u8]) {
  var bits = reader.peek(), used = 0
  for edit byte in bytes {
    if used > max_bits - max_length - 8 {
      reader.skip(used)
      (bits, used) = (reader.peek(), 0)
    }

    entry = @entries[Int(bits & ((1 << max_length) - 1))]
    var length = Int(entry.length)
    byte = entry.byte
    if length == 0 {
      byte = u8.wrap(bits >> (@escape_length & 15))
      length = Int(@escape_length) + 8
    }

    bits >>= length & 63
    used += length
    @counts[byte] +%= 1
  }

  reader.skip(used)
}

fn ByteCode.rebuild(edit self) {
  // Each leaf is its count and then its symbol, so that sorting them leaves no ties.
  var leaves: List<Int> = [escape]
  for byte, count in @counts {
    if count > 0 { leaves.push((Int(count) << 9) | byte) }
  }

  leaves.sort()
  lengths = limited_lengths(leaves.map(leaf => leaf >> 9))

  // The longest codes come first, so each starts at a multiple of its own share of the table.
  var taken = 0
  for i, length in lengths {
    symbol = leaves[i] & 511
    bits = Int(u16(taken << (16 - max_length)).reverse_bits())
    taken += 1 << (max_length - length)
    @assign(symbol, bits, length)
  }

  // Old bytes count for half, so that the code can follow a change.
  for edit count in @counts { count >>= 1 }
}

// The escape has to be assigned first, since it gives every byte a word.
fn ByteCode.assign(edit self, symbol: Int, bits: Int, length: Int) {
  var entry = Entry { byte: 0, length: 0 }
  if symbol == escape {
    @escape_length = u8(length)
    for byte in 0..256 {
      @words[byte] = Word { bits: u32(bits | (byte << length)), length: u8(length + 8) }
    }
  } else {
    @words[symbol] = Word { bits: u32(bits), length: u8(length) }
    entry = Entry { byte: u8(symbol), length: u8(length) }
  }

  for rest in 0..1 << (max_length - length) { @entries[bits | (rest << length)] = entry }
}

// Returns a code length for each count, of at most `max_length`. The counts rise, so the lengths
// fall. Rare symbols are treated as more and more common until the longest code fits.
fn limited_lengths(counts: [Int]) -> List<Int> {
  var least = (counts.sum() >> max_length) + 1
  loop {
    lengths = huffman_lengths(counts.map(count => max(count, least)))
    if lengths[0] <= max_length { return lengths }
    least *= 2
  }
}

// The weights have to rise. The nodes that join them then do too, so the lightest is always at the
// front of one of two queues.
fn huffman_lengths(leaves: [Int]) -> List<Int> {
  require leaves.size >= 2

  node_count = 2 * leaves.size - 1
  var weights = copy leaves, parents = List.filled(node_count, 0)
  var next_leaf = 0, next_join = leaves.size
  for join in leaves.size..node_count {
    var weight = 0
    for _ in 0..2 {
      is_leaf =
        next_leaf < leaves.size and (next_join == join or weights[next_leaf] <= weights[next_join])
      child = if is_leaf { next_leaf } else { next_join }
      if is_leaf { next_leaf += 1 } else { next_join += 1 }
      parents[child] = join
      weight += weights[child]
    }

    weights.push(weight)
  }

  var depths = List.filled(node_count, 0)
  for node in reverse 0..node_count - 1 { depths[node] = depths[parents[node]] + 1 }
  depths.truncate(leaves.size)
  depths
}
