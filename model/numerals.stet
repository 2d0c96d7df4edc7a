// Most numbers are spelled in the one obvious way for their digits and decimal places, so those two
// are all that has to be stored. Any other spelling, such as 1e3, -0 or 007, is stored as text.

part proofs/numerals

import ./snippet { Snippet, low_bytes }

pub const max_places = 18

pub type Places = Int where 0 <= it <= max_places
pub type Digits = Int where it > Int.min_value()

// -12.50 has the digits -1250, and 2 places.
pub data Numeral { digits: Digits, places: Places }

const powers_of_ten = List.filled_by(max_places + 1, n => Int(10).pow(n))

const all_zeros: u64 = 0x3030_3030_3030_3030  // The character 0 in every byte.

// Whether this is the obvious way to write the numeral.
pub spec fn is_spelling(text: [u8], numeral: Numeral) -> Bool {
  sign = Int(numeral.digits < 0)
  text.size > sign
    and (sign == 0 or text[0] == '-')
    and is_body_of(text[sign..], numeral.digits.abs(), numeral.places)
}

spec fn is_body_of(text: [u8], magnitude: Int, places: Int) -> Bool {
  is_body(text, text.size - if places > 0 { places + 1 } else { 0 }) and value_of(text) == magnitude
}

// Whether it's a run that has a digit before the point, and no needless zero there.
spec fn is_body(text: [u8], point: Int) -> Bool {
  is_run(text, point) and point > 0 and (text[0] != '0' or point == 1)
}

// Whether it's all digits, but for a point at `point` unless that's its size.
spec fn is_run(text: [u8], point: Int) -> Bool {
  0 <= point <= text.size and every at, byte in text {
    if at == point { byte == '.' } else { '0' <= byte <= '9' }
  }
}

// The number that its digits make, without the point.
spec fn value_of(text: [u8]) -> Int {
  last = text.last() else return 0
  before = value_of(text[..text.size - 1])
  if last == '.' { before } else { 10 * before + last - '0' }
}

// Any text that an encoder takes for a numeral is spelled just the same by a decoder.
pub fn numeral_comes_back(text: Snippet, take slate: Slate) -> ProofOnly<Bool> {
  proved require text.is_whole()
  claim result

  numeral = Numeral.parse(text) else return proof_only(true)
  start = numeral.spell(edit slate)
  proof spellings_are_equal(slate[start..], text.bytes(), numeral)
  proof_only(slate[start..] == text.bytes())
}

// Returns the numeral that `spell` turns back into exactly this text, if there is one.
pub inline fn Numeral.parse(text: Snippet) -> Numeral? {
  proved require text.is_whole()
  claim never panics
  claim if result is some(numeral) { is_spelling(text.bytes(), numeral) }

  if not text.is_short() { return parse_long(text.long_bytes()) }
  sign = Int(u8.wrap(text.head) == '-')
  body = text.head >> (8 * sign)
  size = text.size - sign
  if size <= 0 { return none }
  prove body.le_bytes()[..size] == text.bytes()[sign..]
  checked(try Run.of(body, size), size, u8.wrap(body), sign > 0, proof_only(text.bytes()))
}

simd fn parse_long(text: [u8]) -> Numeral? {
  require text.size > 8
  claim never panics
  claim if result is some(numeral) { is_spelling(text, numeral) }

  sign = Int(text[0] == '-')
  size = text.size - sign
  if not (8 < size <= 16) { return parse_by_bytes(text) }
  front = try Run.of(text.load_le64(sign), size - 8)
  back = try Run.of(text.load_le64(text.size - 8), 8)
  if front.point < size - 8 and back.point < 8 { return none }
  joined = Run {
    value: front.value * (if back.point < 8 { 10_000_000 } else { 100_000_000 }) + back.value,
    point: if front.point < size - 8 { front.point } else { size - 8 + back.point },
  }

  spec body = text[sign..]
  proof values_join(body, size - 8)
  proof scale_is_power(body[size - 8..], back.point)
  checked(joined, size, text[sign], sign > 0, proof_only(text))
}

// Some digits, and where the point is among them, or their size if there's none.
data Run { value: Int, point: Int }

// Reads the first `size` bytes of a word, all at once.
inline fn Run.of(word: u64, size: Int) -> Run? {
  require 1 <= size <= 8
  spec text = word.le_bytes()[..size]
  claim never panics
  claim if result is some(run) {
    is_run(text, run.point) and run.value == value_of(text) and 0 <= run.value < 100_000_000
  }

  (digits, point) = try digits_in(word, size)
  prove every k in 0..size { text[k] == byte_of(word, k) }
  proof word_agrees(text, point, digits)
  Run { value: value_of_eight(digits), point }
}

// Returns a digit in each byte, with the last one highest, and where the point was.
inline fn digits_in(word: u64, size: Int) -> (u64, Int)? {
  require 1 <= size <= 8
  claim never panics
  claim if result is some((_, point)) {
    0 <= point <= size and every k in 0..8 {
      k >= size or if k == point { byte_of(word, k) == '.' } else { '0' <= byte_of(word, k) <= '9' }
    }
  } by bits

  claim if result is some((digits, point)) {
    every k in 0..8 {
      at = k - 8 + size - Int(point < size and k - 8 + size <= point)
      byte_of(digits, k) == if 0 <= at < 8 { byte_of(word, at) - '0' } else { 0 }
    }
  } by bits

  values = (word ^ all_zeros) & low_bytes[size]

  // This has the top bit of each byte that isn't a digit. Only such a byte can carry into the next.
  others = ((values +% 0x7676_7676_7676_7676) | values) & 0x8080_8080_8080_8080
  var point = size, digits = values <<% (64 - 8 * size)
  if others != 0 {
    point = others.trailing_zeros() >> 3
    if others & (others - 1) != 0 or u8.wrap(word >> (8 * point)) != '.' { return none }

    // The digits before the point move over it, and leave a leading zero.
    before = low_bytes[point]
    digits = ((((values >> 8) & ~before) | (values & before)) <<% 8) <<% (64 - 8 * size)
  }

  (digits, point)
}

inline fn value_of_eight(digits: u64) -> Int {
  claim never panics
  claim if are_digits(digits) { result == value_of_word(digits) }

  pairs = ((digits *% (10 * 256 + 1)) >> 8) & 0x00ff_00ff_00ff_00ff
  fours = ((pairs *% (100 * 65_536 + 1)) >> 16) & 0x0000_ffff_0000_ffff
  Int((fours *% ((10_000 << 32) + 1)) >> 32)
}

// Refuses the spellings that `spell` wouldn't choose: .5, 1., 007 and -0.
inline fn checked(
  run: Run,
  size: Int,
  first: u8,
  is_negative: Bool,
  text: ProofOnly<List<u8>>,
) -> Numeral? {
  spec sign = Int(is_negative)
  proved require 1 <= size <= 16, text.size == sign + size, first == text[sign]
  proved require not is_negative or text[0] == '-'
  proved require is_run(text[sign..], run.point),
    run.value == value_of(text[sign..]),
    run.value >= 0
  claim never panics
  claim if result is some(numeral) { is_spelling(text, numeral) }

  is_padded = (first == '0') & (run.point > 1)
  if (run.point == 0) | (run.point == size - 1) | is_padded | (is_negative & (run.value == 0)) {
    return none
  }

  Numeral {
    digits: if is_negative { -run.value } else { run.value },
    places: max(size - run.point - 1, 0),
  }
}

fn parse_by_bytes(text: [u8]) -> Numeral? {
  claim never panics
  claim if result is some(numeral) { is_spelling(text, numeral) }

  is_negative = text.first() == '-'
  body = text[Int(is_negative)..]

  // Twenty bytes hold the most digits that fit, and a point.
  if body.size == 0 or body.size > 20 { return none }
  var value = u64(0), point = body.size
  for at, byte in body {
    invariant (point == body.size or 0 <= point < at) and is_run(body[..at], min(point, at))
    invariant (at == 20 and point == 20) or value == value_of(body[..at])

    proof scale_is_power(body[..at], min(point, at))
    prove at - Int(point < at) > 18 or value < 1_000_000_000_000_000_000 by { cases at }
    if byte -% '0' < 10 {
      value = value *% 10 +% u64(byte -% '0')
    } else if byte == '.' and point == body.size {
      point = at
    } else {
      return none
    }
  }

  places = max(body.size - point - 1, 0)
  if point == 0 or point == body.size - 1 or point == 20 { return none }
  if (body[0] == '0' and point > 1) or (is_negative and value == 0) { return none }
  digits = try Int.of(value)
  Numeral { digits: if is_negative { -digits } else { digits }, places }
}

// Room for the longest numeral, which ends where this does, and for whole words before it.
pub type Slate = [Ascii; slate_size]

const slate_size = 32
pub const blank_slate: Slate = [0; slate_size]

// Writes the number's text at the end of the slate, and returns where it starts.
pub inline fn Numeral.spell(self, edit slate: Slate) -> Size {
  claim never panics
  claim terminates
  claim result < slate_size, is_spelling(slate[result..], self)

  magnitude = u64(@digits.abs())
  start = if magnitude < 100_000_000 and @places < 8 {
    spell_short(magnitude, @places, edit slate)
  } else {
    spell_long(magnitude, @places, edit slate)
  }

  slate[start - 1] = '-'
  start - Int(@digits < 0)
}

inline fn spell_short(magnitude: u64, places: Places, edit slate: Slate) -> Size {
  require magnitude < 100_000_000, places < 8
  claim never panics
  claim terminates
  claim 2 <= result < slate_size, is_body_of(slate[result..], magnitude, places)

  digits = eight_digits(magnitude)
  put_digits(edit slate, slate_size - 8, digits)
  var start = slate_size - max(8 - leading_zeros_in(digits), places + 1)
  if places > 0 {
    put_digits(edit slate, slate_size - 9 - places, moved_up(digits, places))
    slate[slate_size - 1 - places] = '.'
    start -= 1
  }

  spec point = slate_size - start - if places > 0 { places + 1 } else { 0 }
  prove is_body(slate[start..], point)

  proof word_agrees(slate[start..], point, digits)
  start
}

inline fn leading_zeros_in(digits: u64) -> Int {
  claim 0 <= result <= 8
  claim every k in 0..8 { k > result or (byte_of(digits, k) == 0) == (k < result) } by bits

  digits.trailing_zeros() >> 3
}

inline fn moved_up(digits: u64, count: Int) -> u64 {
  require 0 <= count < 8
  claim every k in 0..8 {
    byte_of(result, k) == if k < count { 0 } else { byte_of(digits, k - count) }
  } by bits

  digits <<% (8 * count)
}

simd fn spell_long(magnitude: u64, places: Places, edit slate: Slate) -> Size {
  claim never panics
  claim terminates
  claim 2 <= result < slate_size, is_body_of(slate[result..], magnitude, places)

  var rest = magnitude, start = slate_size, digits = u64(0)
  while rest > 0 or slate_size - start <= places {
    invariant start == 32 or start == 24 or start == 16 or (start == 8 and rest == 0)
    invariant is_run(slate[start..], slate_size - start)
    invariant magnitude == rest * scale_at(start) + value_of(slate[start..])
    invariant value_of(slate[start..]) >= 0
    invariant start == 32 or every k in 0..8 { slate[start + k] == '0' + byte_of(digits, k) }
    invariant start == 32 or rest > 0 or value_of_word(digits) > 0 or 24 - start <= places
    decreases start

    spec back = slate[start..]
    digits = eight_digits(rest % 100_000_000)
    rest /= 100_000_000
    start -= 8
    put_digits(edit slate, start, digits)
    prove slate[start..][8..] == back
    proof eight_more(slate[start..], digits)
  }

  spec padded = slate[start..]
  start = min(start + leading_zeros_in(digits), slate_size - 1 - places)
  prove is_body(slate[start..], slate_size - start) or start == slate_size - 1 - places
  if places == 0 {
    proof digits_agree(slate[start..], slate_size - start, padded)
    return start
  }

  point = slate_size - 1 - places
  slate.copy_items(start, start - 1, point + 1 - start)
  slate[point] = '.'
  proof digits_agree(slate[start - 1..], point + 1 - start, padded)
  start - 1
}

// Returns a digit in each byte, with the first one lowest. Each step divides several lanes at once.
inline fn eight_digits(n: u64) -> u64 {
  require n < 100_000_000
  claim never panics
  claim are_digits(result), value_of_word(result) == n

  split_pairs(split_fours(n / 10_000, n % 10_000))
}

// Returns two digits in each 16 bits.
inline fn split_fours(front: u64, back: u64) -> u64 {
  proved require front < 10_000, back < 10_000
  claim every k in 0..4 { pair_of(result, k) < 100 } by bits
  claim 100 * pair_of(result, 0) + pair_of(result, 1) == front by bits
  claim 100 * pair_of(result, 2) + pair_of(result, 3) == back by bits

  fours = front | (back <<% 32)
  hundreds = ((fours *% 10_486) >> 20) & 0x0000_007f_0000_007f
  hundreds | ((fours -% hundreds *% 100) <<% 16)
}

inline fn split_pairs(pairs: u64) -> u64 {
  proved require every k in 0..4 { pair_of(pairs, k) < 100 }
  claim are_digits(result) by bits
  claim every k in 0..4 {
    10 * byte_of(result, 2 * k) + byte_of(result, 2 * k + 1) == pair_of(pairs, k)
  } by bits

  tens = ((pairs *% 103) >> 10) & 0x000f_000f_000f_000f
  tens | ((pairs -% tens *% 10) <<% 8)
}

inline fn put_digits(edit slate: Slate, at: Size, digits: u64) {
  require at + 8 <= slate_size
  claim never panics
  claim terminates
  claim if are_digits(digits) {
    every i in at..at + 8 { slate[i] == '0' + byte_of(digits, i - at) }
  }

  claim every i in 0..slate_size { at <= i < at + 8 or slate[i] == (old slate)[i] }

  bytes = (digits | all_zeros).le_bytes()
  for k in 0..8 { slate[at + k] = bytes[k] & 127 }
}

// Returns about the same number with other places. It's only used as a guess at the next number, so
// it drops the digits that no longer have a place, and is 0 if there would be too many.
pub fn Numeral.with_places(self, places: Places) -> Numeral {
  claim never panics

  // The smallest Int is a power of two, so no product with a power of ten is that.
  prove every n in 1..=max_places { powers_of_ten[n] % 10 == 0 }
  digits = if places < @places {
    @digits / powers_of_ten[@places - places]
  } else {
    @digits.checked_mul(powers_of_ten[places - @places]) else 0
  }

  Numeral { digits, places }
}
