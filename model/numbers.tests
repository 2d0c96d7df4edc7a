import random

// Returns the payload's size, having checked that it gives the numerals back.
fn round_trip(numerals: [Numeral]) -> Size {
  var writer = Writer(), numbers = Numbers(), ops = Odds(), payload = List<u8>()
  for numeral in numerals { numbers.write(edit writer, edit ops, numeral) }
  writer.finish(edit payload)
  expect read_all(payload, numerals.size) == numerals
  payload.size
}

fn read_all(payload: [u8], count: Size) -> List<Numeral> {
  var reader = Reader(payload), numbers = Numbers(), ops = Odds(), numerals = List<Numeral>()
  for _ in 0..count {
    op = read_op(edit reader, edit ops)
    numerals.push(numbers.read(edit reader, edit ops, op))
  }

  reader.finish()
  numerals
}

fn integer(digits: Digits) -> Numeral { Numeral { digits, places: 0 } }

test "numerals are read as they were written" (numerals: List<Numeral>) {
  _ = round_trip(numerals)
  _ = round_trip(numerals.flat_map(numeral => List.filled(4, numeral)))
}

test "a step that's too large for an Int" {
  top = Int.max_value()
  _ = round_trip(List.filled(20, integer(top)) + [integer(-top), integer(1), integer(-top)])
}

test "a steady clock is almost free" {
  expect round_trip(List.filled_by(1000, i => integer(1_799_312_000_000 + 15_000 * i))) < 40
}

test "numbers cost little more than their randomness" {
  var rng = random.new(1), reading = 101_325

  // There are enough of these that the first few dozen bytes, spent on learning, hardly count.
  expect round_trip(List.filled_by(10_000, _ => integer(rng.below(1 << 16)))) < 20_300

  // Sixteen steps are half a byte each.
  walk = List.filled_by(1000, _ => {
    reading += rng.between(-8, 7)
    Numeral { digits: reading, places: 2 }
  })

  expect round_trip(walk) < 560
}

test "a step past the largest number is refused" {
  var writer = Writer(), numbers = Numbers(), ops = Odds(), payload = List<u8>()
  for _ in 0..2 {
    write_op(edit writer, edit ops, :rise)
    numbers.steps.write(edit writer, Int.max_value())
  }

  writer.finish(edit payload)
  expect read_all(payload, 2) fails :malformed
}
