// Why a numeral has just one spelling, and why the word-at-a-time code finds it.

part of numerals

spec fn byte_of(word: u64, k: Int) -> Int {
  require 0 <= k < 8

  Int((word >> (8 * k)) & 255)
}

spec fn pair_of(word: u64, k: Int) -> Int {
  require 0 <= k < 4

  Int((word >> (16 * k)) & 0xffff)
}

// Whether each byte is the value of a digit.
spec fn are_digits(word: u64) -> Bool {
  every k in 0..8 { byte_of(word, k) < 10 }
}

spec fn value_of_word(word: u64) -> Int {
  byte_of(word, 0) * 10_000_000
    + byte_of(word, 1) * 1_000_000
    + byte_of(word, 2) * 100_000
    + byte_of(word, 3) * 10_000
    + byte_of(word, 4) * 1000
    + byte_of(word, 5) * 100
    + byte_of(word, 6) * 10
    + byte_of(word, 7)
}

// The digit that has `k` others after it, which is 0 before the start.
spec fn digit_at(text: [u8], point: Int, k: Int) -> Int {
  at = text.size - 1 - k - Int(point < text.size and text.size - 1 - k <= point)
  if 0 <= at < text.size { Int(text[at]) - '0' } else { 0 }
}

// The value of the first `count` digits of a word.
spec fn value_of_first(word: u64, count: Int) -> Int {
  require count <= 8
  decreases count

  if count <= 0 {
    0
  } else {
    10 * value_of_first(word, count - 1) + byte_of(word, count - 1)
  }
}

// What the digits before a text are multiplied by.
spec fn scale_of(text: [u8]) -> Int {
  claim result >= 1

  last = text.last() else return 1
  (if last == '.' { 1 } else { 10 }) * scale_of(text[..text.size - 1])
}

proof fn scale_is_power(text: [u8], point: Int) {
  require is_run(text, point)
  claim scale_of(text) == Int(10).power(text.size - Int(point < text.size))
  claim 0 <= value_of(text) < scale_of(text)
  decreases text.size

  if text.size > 0 {
    scale_is_power(text[..text.size - 1], min(point, text.size - 1))
  }
}

proof fn values_join(text: [u8], at: Int) {
  require 0 <= at <= text.size
  claim value_of(text) == value_of(text[..at]) * scale_of(text[at..]) + value_of(text[at..])
  decreases text.size

  if at == text.size { return }
  front = text[..text.size - 1]
  values_join(front, at)
}

proof fn first_digits_agree(text: [u8], point: Int, word: u64, count: Int) {
  require is_run(text, point), text.size - Int(point < text.size) <= count <= 8
  require every k in 0..count { byte_of(word, k) == digit_at(text, point, count - 1 - k) }
  claim value_of(text) == value_of_first(word, count)
  decreases text.size + count

  if text.size == 0 {
    if count > 0 { first_digits_agree(text, point, word, count - 1) }
  } else if point == text.size - 1 {
    first_digits_agree(text[..point], point, word, count)
  } else {
    first_digits_agree(text[..text.size - 1], min(point, text.size - 1), word, count - 1)
  }
}

// A word that has a text's digits, after any zeros and without the point, has its value.
proof fn word_agrees(text: [u8], point: Int, word: u64) {
  require is_run(text, point), text.size - Int(point < text.size) <= 8
  require every k in 0..8 { byte_of(word, k) == digit_at(text, point, 7 - k) }
  claim value_of(text) == value_of_word(word)

  first_digits_agree(text, point, word, 8)
}

// What the digits before this place on a slate are multiplied by.
spec fn scale_at(start: Int) -> Int {
  match start {
    32 => 1
    24 => 100_000_000
    16 => 10_000_000_000_000_000
    else => 10_000_000_000_000_000 * 100_000_000
  }
}

proof fn eight_more(text: [u8], word: u64) {
  require text.size == 8 or text.size == 16 or text.size == 24
  require is_run(text, text.size), every k in 0..8 { text[k] == '0' + byte_of(word, k) }
  claim value_of(text) == value_of_word(word) * scale_at(40 - text.size) + value_of(text[8..])

  values_join(text, 8)
  scale_is_power(text[8..], text.size - 8)
  word_agrees(text[..8], 8, word)
}

// Putting a point among some digits, and dropping the zeros before them, keeps their value.
proof fn digits_agree(text: [u8], point: Int, digits: [u8]) {
  require is_run(text, point), is_run(digits, digits.size)
  require text.size - Int(point < text.size) <= digits.size
  require every at in 0..digits.size {
    digits[at] - '0' == digit_at(text, point, digits.size - 1 - at)
  }

  claim value_of(text) == value_of(digits)
  decreases text.size

  if text.size == 0 { return }
  if point == text.size - 1 {
    digits_agree(text[..point], point, digits)
  } else {
    digits_agree(text[..text.size - 1], min(point, text.size - 1), digits[..digits.size - 1])
  }
}

proof fn has_a_value(text: [u8]) {
  require is_run(text, text.size), text.size > 0, text[0] != '0'
  claim value_of(text) >= if text.size > 1 { 10 } else { 1 }
  decreases text.size

  if text.size > 1 { has_a_value(text[..text.size - 1]) }
}

// Each has `tail` bytes from its point on.
proof fn bodies_are_equal(a: [u8], b: [u8], tail: Int) {
  require tail >= 0,
    is_body(a, a.size - tail),
    is_body(b, b.size - tail),
    value_of(a) == value_of(b)
  claim a == b
  decreases a.size

  (a_front, b_front) = (a[..a.size - 1], b[..b.size - 1])
  if tail == 0 and (a.size == 1 or b.size == 1) {
    if a.size > 1 { has_a_value(a) }
    if b.size > 1 { has_a_value(b) }
  } else {
    bodies_are_equal(a_front, b_front, max(tail - 1, 0))
  }
}

proof fn spellings_are_equal(a: [u8], b: [u8], numeral: Numeral) {
  require is_spelling(a, numeral), is_spelling(b, numeral)
  claim a == b

  sign = Int(numeral.digits < 0)
  bodies_are_equal(a[sign..], b[sign..], if numeral.places > 0 { numeral.places + 1 } else { 0 })
}
