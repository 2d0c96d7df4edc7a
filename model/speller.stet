// Spells out text that no table holds. A text is its size, and then runs of literal bytes that
// alternate with copies from the text that any path has spelled lately (LZ77).

import ../coding/byte_code { ByteCode, ReadingCode, WritingCode }
import ../coding/coder { Reader, Writer }
import ../coding/magnitudes { Magnitudes }
import ../coding/odds { Odds, Symbol }
import ../errors { DecodeError }
import ./room { make_room }
import ./snippet { Snippet }

pub const max_piece_size = 1 << 15
pub const max_window = 1 << 20

// What one path has learned about its text. It fills three cache lines.
pub type Spelling {
  sizes: Magnitudes = Magnitudes(),
  last_start: u64 = 0,    // Where its last text began, counting from the start of the stream.
  shared_bytes: u32 = 0,  // How much text it has spelled with the shared code.
  code: u32 = 0,          // Which of the Speller's codes its literals use. The first is shared.
  first_runs: Odds = Odds(),
  later_runs: Odds = Odds(),
  sources: Odds = Odds(),
  copy_sizes: Odds = Odds(),
}
  claim @code > 0 or @shared_bytes < bytes_to_earn_code + max_piece_size

// Whether its code is among the first `count`.
pub spec fn Spelling.has_code_in(self, count: Int) -> Bool { @code < count }

pub fn Spelling.new() -> Spelling { Spelling {} }

// A path gets a code of its own after this much text, until there are `max_codes`.
const bytes_to_earn_code = 256
const max_codes = 256

// The history has this much room after its end, so that loads and copies can run over.
const slack = 32

// It grows by this much more than it needs.
const growth = 1024

// `history[..end]` is the recent text, and `forgotten` bytes came before it. It begins with a zero,
// so that there's always something to copy from. Only an encoder fills in `seen`. Places in the
// stream are counted modulo 2^64, since it can be of any length and only their distances matter.
pub type Speller<Code: ByteCode + Owned> {
  window: Size,
  history: List<u8> = [0],
  end: Size = 1,
  forgotten: u64 = 0,
  codes: List<Code>,
  seen: List<u32> = [],
}
  claim 1 <= @window <= max_window, 1 <= @end <= @history.size
  // However much is spelled, it holds two windows and one text, and a fixed number of codes.
  claim @history.size <= 2 * @window + max_piece_size + slack + growth
  claim 1 <= @codes.size <= max_codes
  claim @seen.size == 0 or @seen.size == 1 << seen_bits

pub spec fn Speller.code_count(self) -> Int { @codes.size }

// Copies reach back as far as `window` bytes.
pub fn Speller.new(window: Size, take code: Code) -> Speller<Code> {
  require 1 <= window <= max_window

  Speller { window, codes: [code] }
}

// Makes room for a text at the end of the history. Returns how far back the path's last text began,
// which is the first guess at a copy's distance, since a path's texts often line up.
inline fn Speller.begin(edit self, edit spelling: Spelling, size: Size) -> Size {
  proved require size <= max_piece_size
  claim never panics
  claim terminates
  claim @code_count() >= (old self).code_count()
  claim if (old spelling).has_code_in((old self).code_count()) {
    spelling.has_code_in(@code_count())
  }

  claim result <= @end - size, @end + slack <= @history.size

  if @end > 2 * @window { @forget_oldest() }
  if @end + size + slack > @history.size { @grow(size) }

  if spelling.code == 0 and @codes.size < max_codes {
    if spelling.shared_bytes >= bytes_to_earn_code { spelling.code = @add_code() }
    spelling.shared_bytes += u32(size)
  }

  distance = @distance_to_last(spelling)
  spelling.last_start = @forgotten +% u64(@end)
  @end += size
  distance
}

// How far back the path's last text began, or else the history does.
inline fn Speller.distance_to_last(self, spelling: Spelling) -> Size {
  Int(min(@forgotten +% u64(@end) -% spelling.last_start, u64(@end)))
}

fn Speller.grow(edit self, size: Size) {
  proved require @end <= 2 * @window, size <= max_piece_size, @end + size + slack > @history.size

  wanted = @end + size + slack + growth
  make_room(edit @history, wanted - @history.size)
  @history.grow_to(wanted, 0)
}

fn Speller.add_code(edit self) -> u32 {
  proved require @codes.size < max_codes

  @codes.push(@codes[0].fork())
  u32(@codes.size - 1)
}

fn Speller.forget_oldest(edit self) {
  @history.copy_items(@end - @window, 0, @window)
  @forgotten +%= u64(@end - @window)
  @end = @window
}

// The shortest copy. One from a new distance costs more, so it has to be longer to pay.
const min_copy = 4
const min_near_copy = 6
const min_far_copy = 8
const near = 4096

pub simd fn write_text(
  edit speller: Speller<WritingCode>,
  edit writer: Writer,
  edit spelling: Spelling,
  text: [u8],
) {
  require text.size <= max_piece_size
  claim speller.code_count() >= (old speller).code_count()
  claim if (old spelling).has_code_in((old speller).code_count()) {
    spelling.has_code_in(speller.code_count())
  }

  spelling.sizes.write(edit writer, text.size)
  if text.size == 0 { return }
  if speller.seen.is_empty() { speller.seen.grow_to(1 << seen_bits, 0) }
  var distance = speller.begin(edit spelling, text.size)
  start = speller.end - text.size
  speller.history[start..speller.end].copy_from(text)

  var at = start
  while at < speller.end {
    found = speller.find_copy(at, distance)
    edit runs = if at == start { spelling.first_runs } else { spelling.later_runs }
    write_length(edit writer, edit runs, found.start - at, speller.end - at)
    speller.codes[spelling.code].write(edit writer, speller.history[at..found.start])
    if found.size == 0 { return }

    write_distance(edit writer, edit spelling.sources, found.distance, distance)
    most = speller.end - found.start - min_copy
    write_length(edit writer, edit spelling.copy_sizes, found.size - min_copy, most)
    (at, distance) = (found.start + found.size, found.distance)
  }
}

// Reads a text, and returns its size for `last_text`.
pub inline fn read_text(
  edit speller: Speller<ReadingCode>,
  edit reader: Reader,
  edit spelling: Spelling,
) -> Size fails DecodeError {
  proved require spelling.has_code_in(speller.code_count())
  claim never panics
  claim terminates
  claim speller.code_count() >= (old speller).code_count()
  claim spelling.has_code_in(speller.code_count())
  claim if succeeds { result <= max_piece_size and speller.has_last_text(result) }

  size = spelling.sizes.read(edit reader)
  if size == 0 { return 0 }
  if size > max_piece_size { fail :malformed }
  var distance = speller.begin(edit spelling, size)
  start = speller.end - size

  var at = start
  while at < speller.end {
    // A copy can run over the text's end, into the slack.
    invariant start <= at <= speller.end and speller.end + slack <= speller.history.size
    decreases speller.end - at

    edit runs = if at == start { spelling.first_runs } else { spelling.later_runs }
    run = read_length(edit reader, edit runs, speller.end - at)
    speller.codes[spelling.code].read(edit reader, edit speller.history[at..at + run])
    at += run
    if at == speller.end { break }

    distance = read_distance(edit reader, edit spelling.sources, distance)
    if distance > at or speller.end - at < min_copy { fail :malformed }
    length =
      read_length(edit reader, edit spelling.copy_sizes, speller.end - at - min_copy) + min_copy
    if distance >= 16 {
      for to in at..at + length by 16 { speller.history.copy16(to - distance, to) }
    } else {
      for to in at..at + length { speller.history[to] = speller.history[to - distance] }
    }

    at += length
  }

  size
}

pub spec fn Speller.has_last_text(self, size: Int) -> Bool { size <= @end }

pub fn Speller.last_text(self, size: Size) -> [u8] { @history[@end - size..@end] }

// `seen` has where each hash of six bytes last occurred: the position's low bits, and above them
// more of the hash, which rules out most false leads without a look at the history.
const seen_bits = 16
const position_mask: u32 = (1 << 22) - 1

// Its low bits are zeros, so that a product with it ignores a word's last two bytes.
const six_byte_key: u64 = 0x79b9_7f4a_7c15_0000

data Repeat { start: Size, size: Size, distance: Size }

// Returns the first copy worth making from `from` on, or else an empty one at the text's end.
inline fn Speller.find_copy(edit self, from: Size, guess: Size) -> Repeat {
  history = @history[..]
  var at = from
  while at <= @end - min_copy {
    var distance = 0
    (at, distance) = find_lead(history[..@end + 4], edit @seen, at, guess, u32.wrap(@forgotten))
    if at > @end - min_copy { break }

    var best = Repeat { start: at, size: 0, distance: guess }
    if history.load_le32(at) == history.load_le32(at - guess) {
      best.size = shared_size(history, at, guess, @end)
    }

    if 0 < distance <= min(at, @window) {
      size = shared_size(history, at, distance, @end)
      least = if distance < near { min_near_copy } else { min_far_copy }
      if size >= best.size + least - Int(best.size > 0) * 3 {
        best = Repeat { start: at, size, distance }
      }
    }

    at += 1
    if best.size == 0 { continue }
    while best.start > max(from, best.distance)
        and history[best.start - 1] == history[best.start - 1 - best.distance] {
      (best.start, best.size) = (best.start - 1, best.size + 1)
    }

    return best
  }

  Repeat { start: @end, size: 0, distance: guess }
}

// Notes each place from `from` on in `seen`, up to the first where a copy might start. Returns that
// place, and the distance that `seen` suggests for it or 0. It's past the last word if there's
// none.
inline fn find_lead(
  history: [u8],
  edit seen: [u32],
  from: Size,
  guess: Size,
  forgotten: u32,
) -> (Size, Size) {
  require seen.size == 1 << seen_bits, guess <= from

  for at in from..=history.size - 8 {
    word = history.load_le64(at)
    hash = word *% six_byte_key
    mark = (u32.wrap(hash >> 16) & ~position_mask) | ((forgotten +% u32.wrap(at)) & position_mask)
    earlier = replace(edit seen[Int(hash >> (64 - seen_bits))], mark)
    if (mark ^ earlier) <= position_mask { return (at, (mark -% earlier) & position_mask) }
    if u32.wrap(word) == history.load_le32(at - guess) { return (at, 0) }
  }

  (history.size, 0)
}

// How many of the bytes in `at..end` are the same as those `distance` before them.
inline fn shared_size(history: [u8], at: Size, distance: Size, end: Size) -> Size {
  for next in at..end by 8 {
    difference = history.load_le64(next) ^ history.load_le64(next - distance)
    if difference != 0 { return min(next + difference.trailing_zeros() / 8, end) - at }
  }

  end - at
}

// A length is a symbol for one of these classes, and plain bits for its place in the class. The
// last symbol means as many bytes as the text has left.
const class_starts = [0, 1, 2, 3, 4, 5, 6, 8, 10, 12, 16, 24, 40, 72, 200]
const class_bits = [0, 0, 0, 0, 0, 0, 1, 1, 1, 2, 3, 4, 5, 7, 15]
const all_the_rest = 15
const class_of = List.filled_by(201, n => u8(class_starts.count(start => start <= n) - 1))

inline fn write_length(edit writer: Writer, edit odds: Odds, length: Size, most: Size) {
  if length == most { return writer.symbol(edit odds, all_the_rest) }
  class = class_of[min(length, 200)]
  writer.symbol(edit odds, class)
  writer.bits(u64(length - class_starts[class]), class_bits[class])
}

inline fn read_length(edit reader: Reader, edit odds: Odds, most: Size) -> Size fails DecodeError {
  claim never panics
  claim terminates
  claim if succeeds { result <= most }

  class = reader.symbol(edit odds)
  if class == all_the_rest { return most }
  length = class_starts[class] + Int(reader.bits(class_bits[class]))
  if length > most { fail :malformed }
  length
}

// Symbol 0 keeps the last distance. The others give the width of one less than the distance, which
// is up to 6 bits for symbol 1, and exactly 7 to 20 for the rest.
inline fn write_distance(edit writer: Writer, edit odds: Odds, distance: Size, last: Size) {
  if distance == last { return writer.symbol(edit odds, 0) }
  offset = u64(distance - 1)
  source: Symbol = max(offset.bit_width() - 5, 1)
  writer.symbol(edit odds, source)
  bits = max(source + 4, 6)
  writer.bits(offset & ((u64(1) << bits) - 1), bits)
}

inline fn read_distance(edit reader: Reader, edit odds: Odds, last: Size) -> Size {
  claim never panics
  claim terminates

  source = reader.symbol(edit odds)
  if source == 0 { return last }
  bits = max(source + 4, 6)
  (Int(source > 1) << bits) + Int(reader.bits(bits)) + 1
}

pub inline fn Spelling.prefetch(self) {
  @sizes.prefetch()
  @first_runs.prefetch()
  @sources.prefetch()
}

// Fetches what the path's next text needs, once its Spelling has come.
pub inline fn Speller.prefetch_for(self, spelling: Spelling) {
  claim never panics
  claim terminates

  spelling.sizes.prefetch_second()
  last = @end - @distance_to_last(spelling)
  @history.prefetch(last)
  @history.prefetch(last + 32)
  @history.prefetch(@end)
  @history.prefetch(@end + 64)
  @codes.prefetch(spelling.code)  // That's its first 512 bytes, which is most of what ASCII needs.
}

// Fetches the places in `seen` for the start of a text, but for where it lines up with its path's
// last one, which is likely to be copied.
pub inline fn Speller.prefetch_leads(self, spelling: Spelling, text: Snippet) {
  proved require text.is_whole()
  claim never panics
  claim terminates

  @prefetch_lead(text.head)
  last = @history[@end - @distance_to_last(spelling)..]
  if text.is_short() or last.size < 8 { return }
  bytes = text.long_bytes().first_items(min(last.size, 64))
  for at in 1..=bytes.size - 8 {
    if u32.wrap(bytes.load_le64(at)) != last.load_le32(at) { @prefetch_lead(bytes.load_le64(at)) }
  }

  for cut in 1..=8 - min_copy { @prefetch_lead(bytes.load_le64(bytes.size - 8) >> (8 * cut)) }
}

inline fn Speller.prefetch_lead(self, word: u64) {
  @seen.prefetch(Int((word *% six_byte_key) >> (64 - seen_bits)))
}
