// Most numbers are spelled in the one obvious way for their digits and decimal places, so those two
// are all that has to be stored. Any other spelling, such as 1e3, -0 or 007, is stored as text.

pub const max_places = 18

pub type Places = Int where 0 <= it <= max_places
pub type Digits = Int where it > Int.min_value()

// -12.50 has the digits -1250, and 2 places.
pub data Numeral { digits: Digits, places: Places }

const powers_of_ten = List.filled_by(max_places + 1, n => Int(10).pow(n))

// Returns the numeral that `spell` turns back into exactly this text, if there is one.
pub fn Numeral.parse(text: [u8]) -> Numeral? {
  is_negative = text.first() == '-'
  body = text[Int(is_negative)..]

  // Twenty bytes hold the most digits that fit, and a point.
  if body.size == 0 or body.size > 20 { return none }
  var value = u64(0), point = body.size
  for at, byte in body {
    if byte -% '0' < 10 {
      value = value *% 10 +% u64(byte -% '0')
    } else if byte == '.' and point == body.size {
      point = at
    } else {
      return none
    }
  }

  places = max(body.size - point - 1, 0)
  if point == 0 or point == body.size - 1 or point == 20 { return none }
  if (body[0] == '0' and point > 1) or (is_negative and value == 0) { return none }
  digits = try Int.of(value)
  Numeral { digits: if is_negative { -digits } else { digits }, places }
}

// Replaces `out` with the number's text.
pub fn Numeral.spell(self, edit out: Text) {
  out.clear()
  if @places == 0 { return out.add_int(@digits) }

  if @digits < 0 { out.push('-') }
  unit = powers_of_ten[@places]
  out.add_int(@digits.abs() / unit)
  out.push('.')
  out.add_padded(@digits.abs() % unit, @places)
}

// Returns about the same number with other places. It's only used as a guess at the next number, so
// it drops the digits that no longer have a place, and is 0 if there would be too many.
pub fn Numeral.with_places(self, places: Places) -> Numeral {
  digits = if places < @places {
    @digits / powers_of_ten[@places - places]
  } else {
    @digits.checked_mul(powers_of_ten[places - @places]) else 0
  }

  Numeral { digits, places }
}
