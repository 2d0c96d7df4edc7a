// Most numbers are spelled in the one obvious way for their digits and decimal places, so those two
// are all that has to be stored. Any other spelling, such as 1e3, -0 or 007, is stored as text.

import ./snippet { Snippet, low_bytes }

pub const max_places = 18

pub type Places = Int where 0 <= it <= max_places
pub type Digits = Int where it > Int.min_value()

// -12.50 has the digits -1250, and 2 places.
pub data Numeral { digits: Digits, places: Places }

const powers_of_ten = List.filled_by(max_places + 1, n => Int(10).pow(n))

const all_zeros: u64 = 0x3030_3030_3030_3030  // The character 0 in every byte.

// Returns the numeral that `spell` turns back into exactly this text, if there is one.
pub inline fn Numeral.parse(text: Snippet) -> Numeral? {
  if not text.is_short() { return parse_long(text.long_bytes()) }
  sign = Int(u8.wrap(text.head) == '-')
  body = text.head >> (8 * sign)
  size = text.size - sign
  if size <= 0 { return none }
  checked(try Run.of(body, size), size, u8.wrap(body), sign > 0)
}

simd fn parse_long(text: [u8]) -> Numeral? {
  require text.size > 8

  sign = Int(text[0] == '-')
  size = text.size - sign
  if not (8 < size <= 16) { return parse_by_bytes(text) }
  front = try Run.of(text.load_le64(sign), size - 8)
  back = try Run.of(text.load_le64(text.size - 8), 8)
  if front.point < size - 8 and back.point < 8 { return none }
  joined = Run {
    value: front.value * (if back.point < 8 { 10_000_000 } else { 100_000_000 }) + back.value,
    point: if front.point < size - 8 { front.point } else { size - 8 + back.point },
  }

  checked(joined, size, text[sign], sign > 0)
}

// Some digits, and where the point is among them, or their size if there's none.
data Run { value: Int, point: Int }

// Reads the first `size` bytes of a word, all at once.
inline fn Run.of(word: u64, size: Int) -> Run? {
  require 1 <= size <= 8

  values = (word ^ all_zeros) & low_bytes[size]

  // This has the top bit of each byte that isn't a digit. Only such a byte can carry into the next.
  others = ((values +% 0x7676_7676_7676_7676) | values) & 0x8080_8080_8080_8080
  var point = size, digits = values <<% (64 - 8 * size)
  if others != 0 {
    point = others.trailing_zeros() >> 3
    if others & (others - 1) != 0 or u8.wrap(word >> (8 * point)) != '.' { return none }

    // The digits before the point move over it, and leave a leading zero.
    before = low_bytes[point]
    digits = ((((values >> 8) & ~before) | (values & before)) <<% 8) <<% (64 - 8 * size)
  }

  pairs = ((digits *% (10 * 256 + 1)) >> 8) & 0x00ff_00ff_00ff_00ff
  fours = ((pairs *% (100 * 65_536 + 1)) >> 16) & 0x0000_ffff_0000_ffff
  Run { value: Int((fours *% ((10_000 << 32) + 1)) >> 32), point }
}

// Refuses the spellings that `spell` wouldn't choose: .5, 1., 007 and -0.
inline fn checked(run: Run, size: Int, first: u8, is_negative: Bool) -> Numeral? {
  is_padded = (first == '0') & (run.point > 1)
  if (run.point == 0) | (run.point == size - 1) | is_padded | (is_negative & (run.value == 0)) {
    return none
  }

  Numeral {
    digits: if is_negative { -run.value } else { run.value },
    places: max(size - run.point - 1, 0),
  }
}

fn parse_by_bytes(text: [u8]) -> Numeral? {
  is_negative = text.first() == '-'
  body = text[Int(is_negative)..]

  // Twenty bytes hold the most digits that fit, and a point.
  if body.size == 0 or body.size > 20 { return none }
  var value = u64(0), point = body.size
  for at, byte in body {
    if byte -% '0' < 10 {
      value = value *% 10 +% u64(byte -% '0')
    } else if byte == '.' and point == body.size {
      point = at
    } else {
      return none
    }
  }

  places = max(body.size - point - 1, 0)
  if point == 0 or point == body.size - 1 or point == 20 { return none }
  if (body[0] == '0' and point > 1) or (is_negative and value == 0) { return none }
  digits = try Int.of(value)
  Numeral { digits: if is_negative { -digits } else { digits }, places }
}

// Room for the longest numeral, which ends where this does, and for whole words before it.
pub type Slate = [Ascii; slate_size]

const slate_size = 32
pub const blank_slate: Slate = [0; slate_size]

// Writes the number's text at the end of the slate, and returns where it starts.
pub inline fn Numeral.spell(self, edit slate: Slate) -> Size {
  claim never panics
  claim terminates
  claim result < slate_size

  magnitude = u64(@digits.abs())
  var start = slate_size
  if magnitude < 100_000_000 and @places < 8 {
    digits = eight_digits(magnitude)
    put_digits(edit slate, slate_size - 8, digits)
    start -= max(8 - (digits.trailing_zeros() >> 3), @places + 1)
    if @places > 0 {
      put_digits(edit slate, slate_size - 9 - @places, digits <<% (8 * @places))
      slate[slate_size - 1 - @places] = '.'
      start -= 1
    }
  } else {
    start = spell_long(magnitude, @places, edit slate)
  }

  slate[start - 1] = '-'
  start - Int(@digits < 0)
}

simd fn spell_long(magnitude: u64, places: Places, edit slate: Slate) -> Size {
  claim never panics
  claim terminates
  claim 2 <= result < slate_size

  var rest = magnitude, start = slate_size, digits = u64(0)
  while rest > 0 or slate_size - start <= places {
    invariant start == 32
      or (start == 24 and rest < 200_000_000_000)
      or (start == 16 and rest < 2000)
      or (start == 8 and rest == 0)
    decreases start

    digits = eight_digits(rest % 100_000_000)
    rest /= 100_000_000
    start -= 8
    put_digits(edit slate, start, digits)
  }

  start = min(start + (digits.trailing_zeros() >> 3), slate_size - 1 - places)
  if places == 0 { return start }
  point = slate_size - 1 - places
  slate.copy_items(start, start - 1, point + 1 - start)
  slate[point] = '.'
  start - 1
}

// Returns a digit in each byte, with the first one lowest. Each step divides several lanes at once.
inline fn eight_digits(n: u64) -> u64 {
  require n < 100_000_000

  fours = (n / 10_000) | ((n % 10_000) <<% 32)
  hundreds = ((fours *% 10_486) >> 20) & 0x0000_007f_0000_007f
  pairs = hundreds | ((fours -% hundreds *% 100) <<% 16)
  tens = ((pairs *% 103) >> 10) & 0x000f_000f_000f_000f
  tens | ((pairs -% tens *% 10) <<% 8)
}

inline fn put_digits(edit slate: Slate, at: Size, digits: u64) {
  require at + 8 <= slate_size

  bytes = (digits | all_zeros).le_bytes()
  for k in 0..8 { slate[at + k] = bytes[k] & 127 }
}

// Returns about the same number with other places. It's only used as a guess at the next number, so
// it drops the digits that no longer have a place, and is 0 if there would be too many.
pub fn Numeral.with_places(self, places: Places) -> Numeral {
  claim never panics

  // The smallest Int is a power of two, so no product with a power of ten is that.
  prove every n in 1..=max_places { powers_of_ten[n] % 10 == 0 }
  digits = if places < @places {
    @digits / powers_of_ten[@places - places]
  } else {
    @digits.checked_mul(powers_of_ten[places - @places]) else 0
  }

  Numeral { digits, places }
}
