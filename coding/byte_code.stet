// A Huffman code for bytes that follows what it has coded. Both ends count the bytes and rebuild
// the code at the same moments, so it's never sent. A byte costs one lookup, where two adaptive
// symbols would take several times as long.

import ./coder { Reader, Writer, max_bits }
import ./huffman { build_code, escape, max_length }

// The code is rebuilt after this many bytes, then after twice as many, and so on up to the last.
// Each rebuild halves the counts, so that the code can follow a change, and they fit in 16 bits.
const first_interval = 128
const last_interval = 16_384

type Schedule { interval: Int = first_interval, until_rebuild: Int = first_interval }

// Counts bytes that have been coded, and returns whether it's time to rebuild.
inline fn Schedule.pass(edit self, size: Size) -> Bool {
  @until_rebuild -= size
  if @until_rebuild > 0 { return false }
  @interval = min(2 * @interval, last_interval)
  @until_rebuild = @interval
  true
}

// A code starts with these counts, which suit ASCII text.
fn guessed_count(byte: u8) -> u16 {
  if byte is not ' '..='~' { return 0 }
  (if byte is 'a'..='z' | '0'..='9' { 3 } else { 1 })
    + (if "etaoinsr _-.".bytes.has(byte) { 4 } else { 0 })
}

// One end's half of a code.
pub trait ByteCode {
  // Returns a copy that will forget what this has counted, and soon follow its own bytes.
  fork(self) -> Self
}

// `word` is the byte's bits times 16, plus their length. It's 0 if the byte has to be escaped.
data Letter { word: u16 = 0, count: u16 = 0 }

pub type WritingCode {
  schedule: Schedule = Schedule {},
  escape_word: u16 = 0,
  letters: [Letter; 256] = [Letter {}; 256],
}

const first_writing_code = guessed_writing_code()

pub fn WritingCode.new() -> WritingCode { first_writing_code }

fn guessed_writing_code() -> WritingCode {
  var code = WritingCode {}
  for byte in u8(0)..=255 { code.letters[byte].count = guessed_count(byte) }
  code.rebuild()
  code
}

pub WritingCode is ByteCode {
  fn fork(self) -> WritingCode {
    var code = WritingCode { escape_word: @escape_word, letters: @letters }
    for edit letter in code.letters { letter.count = 0 }
    code
  }
}

// A text is split where the code is due to be rebuilt, so that even the first one gains by it.
pub inline fn WritingCode.write(edit self, edit writer: Writer, bytes: [u8]) {
  var rest = bytes
  while rest.size > 0 {
    part = rest[..min(@schedule.until_rebuild, rest.size)]
    @write_part(edit writer, part)
    if @schedule.pass(part.size) { @rebuild() }
    rest = rest[part.size..]
  }
}

inline fn WritingCode.write_part(edit self, edit writer: Writer, bytes: [u8]) {
  var bits = u64(0), length = 0
  for byte in bytes {
    var word = u64(@letters[byte].word)
    if word == 0 {
      bits |= u64(@escape_word >> 4) <<% (length & 63)
      length += @escape_word & 15
      word = u64(byte) * 16 + 8
    }

    bits |= (word >> 4) <<% (length & 63)
    length += Int(word & 15)
    @letters[byte].count +%= 1
    if length > max_bits - max_length - 8 {
      writer.bits(bits, length)
      (bits, length) = (0, 0)
    }
  }

  writer.bits(bits, length)
}

fn WritingCode.rebuild(edit self) {
  var words = [u16(0); escape + 1]
  build_code(
    byte => @letters[byte].count,
    (symbol, bits, length) => words[symbol] = u16(bits * 16 + length),
  )
  @escape_word = words[escape]
  for byte in 0..256 {
    @letters[byte] = Letter { word: words[byte], count: @letters[byte].count >> 1 }
  }
}

// Nearly every byte is read from the first table, which is small enough to fetch in advance. A
// longer code goes on to one of the second tables.
const first_bits = 7
const second_bits = max_length - first_bits

// What some bits begin with. In the first table a length of 0 means that `byte` is a second table's
// number, and in those it means the escape.
data Entry { byte: u8 = 0, length: u8 = 0 }

// `first_mask` leaves out the bits that no code is long enough to need.
pub type ReadingCode {
  schedule: Schedule = Schedule {},
  first_mask: Int = 0,
  escape_length: Int = 0,
  second: List<[Entry; 1 << second_bits]> = [],
  first: [Entry; 1 << first_bits] = [Entry {}; 1 << first_bits],
  counts: [u16; 256] = [0; 256],
}

const first_reading_code = guessed_reading_code()

pub fn ReadingCode.new() -> ReadingCode { first_reading_code }

fn guessed_reading_code() -> ReadingCode {
  var code = ReadingCode {}
  for byte in u8(0)..=255 { code.counts[byte] = guessed_count(byte) }
  code.rebuild()
  code
}

pub ReadingCode is ByteCode {
  fn fork(self) -> ReadingCode {
    ReadingCode { ..self, schedule: Schedule {}, counts: [0; 256] }
  }
}

// Fills `bytes`.
pub inline fn ReadingCode.read(edit self, edit reader: Reader, edit bytes: [u8]) {
  var start = 0
  while start < bytes.size {
    end = min(start + @schedule.until_rebuild, bytes.size)
    @read_part(edit reader, edit bytes[start..end])
    if @schedule.pass(end - start) { @rebuild() }
    start = end
  }
}

inline fn ReadingCode.read_part(edit self, edit reader: Reader, edit bytes: [u8]) {
  mask = u64(@first_mask & ((1 << first_bits) - 1))
  var bits = reader.peek(), used = 0
  for edit byte in bytes {
    if used > max_bits - max_length - 8 {
      reader.skip(used)
      (bits, used) = (reader.peek(), 0)
    }

    var found = @first[Int(bits & mask)].byte, length = Int(@first[Int(bits & mask)].length)
    if length == 0 {
      entry = @second[found][Int((bits >> first_bits) & ((1 << second_bits) - 1))]
      found = if entry.length > 0 { entry.byte } else { u8.wrap(bits >> (@escape_length & 15)) }
      length = if entry.length > 0 { entry.length } else { (@escape_length & 15) + 8 }
    }

    byte = found
    bits >>= length & 63
    used += length
    @counts[found] +%= 1
  }

  reader.skip(used)
}

fn ReadingCode.rebuild(edit self) {
  counts = copy @counts
  for edit count in @counts { count >>= 1 }
  build_code(byte => counts[byte], (symbol, bits, length) => @assign(symbol, bits, length))
}

// The escape comes first, and its code is all zeros and as long as any. The other long codes follow
// in order, so those that share a second table come together.
inline fn ReadingCode.assign(edit self, symbol: Int, bits: Int, length: Int) {
  if symbol == escape {
    @escape_length = length
    @first_mask = (1 << min(length, first_bits)) - 1
    @second = [[Entry {}; 1 << second_bits]]
    @first[0] = Entry { byte: 0, length: 0 }
    return
  }

  entry = Entry { byte: u8(symbol), length: u8(length) }
  if length <= first_bits {
    for rest in 0..=@first_mask >> length { @first[bits | (rest << length)] = entry }
    return
  }

  if bits >> first_bits == 0 {
    @first[bits] = Entry { byte: u8(@second.size), length: 0 }
    @second.push([Entry {}; 1 << second_bits])
  }

  edit second = @second[@second.size - 1]
  for rest in 0..1 << (max_length - length) {
    second[(bits | (rest << length)) >> first_bits] = entry
  }
}
