// A Huffman code for bytes that follows what it has coded. Both ends count the bytes and rebuild
// the code at the same moments, so it's never sent. A byte costs one lookup, where two adaptive
// symbols would take several times as long.

import ./coder { Reader, Writer, max_bits }
import ./huffman { Code, build_code, escape, max_length }

// The code is rebuilt after this many bytes, then after twice as many, and so on up to the last.
// Each rebuild halves the counts, so that the code can follow a change, and they fit in 16 bits.
const first_interval = 128
const last_interval = 16_384

type Schedule { interval: Int = first_interval, until_rebuild: Int = first_interval }
  claim 0 < @until_rebuild <= @interval <= last_interval

// What a count can reach by the time of a rebuild.
const max_count = 2 * last_interval

// Counts bytes that have been coded, and returns whether it's time to rebuild.
inline fn Schedule.pass(edit self, size: Size) -> Bool {
  claim never panics
  claim result == (size >= old @until_rebuild)
  claim result or @until_rebuild == old @until_rebuild - size

  @until_rebuild -= size
  if @until_rebuild > 0 { return false }
  @interval = min(2 * @interval, last_interval)
  @until_rebuild = @interval
  true
}

// A code starts with these counts, which suit ASCII text.
const guessed_counts = all_guessed_counts()

fn all_guessed_counts() -> [u16; 256] {
  var counts = [u16(0); 256]
  for byte in u8(0)..=255 { counts[byte] = guessed_count(byte) }
  counts
}

fn guessed_count(byte: u8) -> u16 {
  if byte is not ' '..='~' { return 0 }
  (if byte is 'a'..='z' | '0'..='9' { 3 } else { 1 })
    + (if "etaoinsr _-.".bytes.has(byte) { 4 } else { 0 })
}

// One end's half of a code.
pub trait ByteCode {
  // Returns a copy that will forget what this has counted, and soon follow its own bytes.
  fork(self) -> Self
}

// `word` is the byte's bits times 16, plus their length. It's 0 if the byte has to be escaped.
data Letter { word: u16 = 0, count: u16 = 0 }

pub type WritingCode {
  schedule: Schedule = Schedule {},
  escape_word: u16 = 0,
  letters: [Letter; 256] = [Letter {}; 256],
}
  claim every letter in @letters { letter.count + @schedule.until_rebuild <= max_count }

const first_writing_code = guessed_writing_code()

pub fn WritingCode.new() -> WritingCode { first_writing_code }

fn guessed_writing_code() -> WritingCode {
  var letters = [Letter {}; 256]
  for byte in 0..256 { letters[byte].count = guessed_counts[byte] }
  prove letters['a'].count > 0
  escape_word = rebuild_letters(edit letters)
  WritingCode { escape_word, letters }
}

pub WritingCode is ByteCode {
  fn fork(self) -> WritingCode {
    var code = WritingCode { escape_word: @escape_word, letters: @letters }
    for edit letter in code.letters { letter.count = 0 }
    code
  }
}

// A text is split where the code is due to be rebuilt, so that even the first one gains by it.
pub inline fn WritingCode.write(edit self, edit writer: Writer, bytes: [u8]) {
  var rest = bytes
  while rest.size > 0 {
    part = rest[..min(@schedule.until_rebuild, rest.size)]
    write_part(edit @letters, @escape_word, edit writer, part)
    if @schedule.pass(part.size) { @escape_word = rebuild_letters(edit @letters) }
    rest = rest[part.size..]
  }
}

inline fn write_part(
  edit letters: [Letter; 256],
  escape_word: u16,
  edit writer: Writer,
  bytes: [u8],
) {
  proved require every letter in letters { letter.count + bytes.size <= max_count }
  claim every byte in 0..256 {
    letters[byte].count <= (old letters)[byte].count + bytes.size
  }

  claim if bytes.size > 0 { letters[bytes[0]].count > 0 }

  var bits = u64(0), length = 0
  for byte in bytes {
    var word = u64(letters[byte].word)
    if word == 0 {
      bits |= u64(escape_word >> 4) <<% (length & 63)
      length += escape_word & 15
      word = u64(byte) * 16 + 8
    }

    bits |= (word >> 4) <<% (length & 63)
    length += Int(word & 15)
    letters[byte].count +%= 1
    if length > max_bits - max_length - 8 {
      writer.bits(bits, length)
      (bits, length) = (0, 0)
    }
  }

  writer.bits(bits, length)
}

// Returns the escape's word.
fn rebuild_letters(edit letters: [Letter; 256]) -> u16 {
  proved require any byte in 0..256 { letters[byte].count > 0 }
  claim every byte in 0..256 { letters[byte].count == (old letters)[byte].count / 2 }

  var counts = [u16(0); 256], words = [u16(0); escape + 1]
  for byte in 0..256 { counts[byte] = letters[byte].count }
  build_code(counts, code => words[code.symbol] = u16(code.bits * 16 + code.length))
  for byte in 0..256 {
    letters[byte] = Letter { word: words[byte], count: counts[byte] >> 1 }
  }

  words[escape]
}

// Nearly every byte is read from the first table, which is small enough to fetch in advance. A
// longer code goes on to one of the second tables.
const first_bits = 7
const second_bits = max_length - first_bits

// What some bits begin with. In the first table a length of 0 means that `byte` is a second table's
// number, and in those it means the escape.
data Entry { byte: u8 = 0, length: u8 = 0 }

type SecondTable = [Entry; 1 << second_bits]

const blank_table: SecondTable = [Entry {}; 1 << second_bits]

// `first_mask` leaves out the bits that no code is long enough to need.
type Tables {
  first_mask: Int = 0,
  escape_length: Int = 0,
  second: List<SecondTable> = [blank_table],
  first: [Entry; 1 << first_bits] = [Entry {}; 1 << first_bits],
}
  claim 0 <= @first_mask < 1 << first_bits, @second.size <= 1 << first_bits
  claim @second.size > 0, every entry in @first { entry.length > 0 or entry.byte < @second.size }

pub type ReadingCode {
  schedule: Schedule = Schedule {},
  tables: Tables = Tables {},
  counts: [u16; 256] = [0; 256],
}
  claim every count in @counts { count + @schedule.until_rebuild <= max_count }

const first_reading_code = guessed_reading_code()

pub fn ReadingCode.new() -> ReadingCode { first_reading_code }

fn guessed_reading_code() -> ReadingCode {
  var code = ReadingCode { counts: guessed_counts }
  prove code.counts['a'] > 0
  code.tables.rebuild(edit code.counts)
  code
}

pub ReadingCode is ByteCode {
  fn fork(self) -> ReadingCode {
    ReadingCode { ..self, schedule: Schedule {}, counts: [0; 256] }
  }
}

// Fills `bytes`.
pub inline fn ReadingCode.read(edit self, edit reader: Reader, edit bytes: [u8]) {
  claim never panics
  claim terminates

  var start = 0
  while start < bytes.size {
    end = min(start + @schedule.until_rebuild, bytes.size)
    @tables.read(edit @counts, edit reader, edit bytes[start..end])
    if @schedule.pass(end - start) { @tables.rebuild(edit @counts) }
    start = end
  }
}

inline fn Tables.read(self, edit counts: [u16; 256], edit reader: Reader, edit bytes: [u8]) {
  proved require every count in counts { count + bytes.size <= max_count }
  claim never panics
  claim terminates
  claim every byte in 0..256 { counts[byte] <= (old counts)[byte] + bytes.size }
  claim if bytes.size > 0 { counts[bytes[0]] > 0 }

  mask = u64(@first_mask & ((1 << first_bits) - 1))
  var bits = reader.peek(), used = 0
  for at in 0..bytes.size {
    invariant every byte in 0..256 { counts[byte] <= (old counts)[byte] + at }

    if used > max_bits - max_length - 8 {
      reader.skip(used)
      (bits, used) = (reader.peek(), 0)
    }

    var found = @first[Int(bits & mask)].byte, length = Int(@first[Int(bits & mask)].length)
    if length == 0 {
      entry = @second[found][Int((bits >> first_bits) & ((1 << second_bits) - 1))]
      found = if entry.length > 0 { entry.byte } else { u8.wrap(bits >> (@escape_length & 15)) }
      length = if entry.length > 0 { entry.length } else { (@escape_length & 15) + 8 }
    }

    bytes[at] = found
    bits >>= length & 63
    used += length
    counts[found] +%= 1
  }

  reader.skip(used)
}

fn Tables.rebuild(edit self, edit counts: [u16; 256]) {
  proved require any byte in 0..256 { counts[byte] > 0 }
  claim never panics
  claim terminates
  claim every byte in 0..256 { counts[byte] == (old counts)[byte] / 2 }

  build_code(counts, code => @assign(code))
  for byte in 0..256 { counts[byte] >>= 1 }
}

// The escape comes first, and its code is all zeros and as long as any. The other long codes follow
// in order, so those that share a second table come together.
inline fn Tables.assign(edit self, code: Code) {
  claim never panics
  claim terminates

  Code { symbol, start, bits, length } = code
  if symbol == escape {
    self = Tables { first_mask: (1 << min(length, first_bits)) - 1, escape_length: length }
    return
  }

  entry = Entry { byte: u8(symbol), length: u8(length) }
  if length <= first_bits {
    for rest in 0..=@first_mask >> length { @first[bits | (rest << length)] = entry }
    return
  }

  if bits >> first_bits == 0 {
    @first[bits] = Entry { byte: u8(start >> second_bits), length: 0 }
    @second.grow_to((start >> second_bits) + 1, blank_table)
  }

  edit second = @second[@second.size - 1]
  for rest in 0..1 << (max_length - length) {
    second[(bits | (rest << length)) >> first_bits] = entry
  }
}
