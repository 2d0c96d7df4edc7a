import random
import /test/plain/coding/coder as plain
import /test/plain/coding/odds as plain_odds

type Step = symbols(Symbol, times: u8) | bits(u64, BitCount)

fn low_bits(bits: u64, count: BitCount) -> u64 { bits & ((u64(1) << count) - 1) }

fn payload_of(write: fn(edit Writer)) -> List<u8> {
  var writer = Writer(), payload = List<u8>()
  write(edit writer)
  writer.finish(edit payload)
  payload
}

test "symbols and bits are read as they were written" (steps: List<Step>) {
  var odds = Odds()
  payload = payload_of((edit writer) => {
    for step in steps {
      match step {
        :symbols(symbol, times) => for _ in 0..times { writer.symbol(edit odds, symbol) }
        :bits(bits, count) => writer.bits(low_bits(bits, count), count)
      }
    }
  })

  odds = Odds()
  var reader = Reader(payload)
  for step in steps {
    match step {
      :symbols(symbol, times) => for _ in 0..times { expect reader.symbol(edit odds) == symbol }
      :bits(bits, count) => expect reader.bits(count) == low_bits(bits, count)
    }
  }

  expect reader.finish() succeeds
}

// The state's size is worked out from the payload's, so each short length is its own case.
test "every short length is read back" {
  var rng = random.new(each(0..5))
  symbols = List.filled_by(each(0..40), _ => rng.below(16))
  var odds = Odds()
  payload = payload_of((edit writer) => {
    for symbol in symbols { writer.symbol(edit odds, symbol) }
  })

  odds = Odds()
  var reader = Reader(payload)
  for symbol in symbols { expect reader.symbol(edit odds) == symbol }
  expect reader.finish() succeeds
}

test "a likely symbol costs far less than a bit" {
  var odds = Odds()
  payload = payload_of((edit writer) => {
    for _ in 0..10_000 { writer.symbol(edit odds, 7) }
  })

  expect payload.size < 30
}

test "bits go lowest first" {
  payload = payload_of((edit writer) => {
    writer.bits(0b101, 3)
    writer.bits(0b111111, 6)
  })

  expect payload == [0, 0b11111_101, 0b1]
}

test "reading too little or too much is noticed" {
  expect Reader([]) fails :malformed
  expect Reader([2, 0]) fails :malformed
  expect Reader([1, 9]).finish() fails :malformed

  var reader = Reader([0, 0xff])
  expect reader.finish() fails :malformed
  _ = reader.bits(56)
  _ = reader.bits(56)
  expect reader.finish() fails :malformed
}

// These symbols have shares of every size, and some of the quotients come out one short.
test "a payload is the plain writer's" (seed: u32) {
  var rng = random.new(seed), odds = Odds(), plain_writer = plain.Writer()
  var their_odds = plain_odds.Odds(), theirs = List<u8>()
  rarity = 1 + rng.below(300)
  payload = payload_of((edit writer) => {
    for _ in 0..3000 {
      symbol = if rng.below(rarity) == 0 { rng.below(16) } else { 5 }
      writer.symbol(edit odds, symbol)
      plain_writer.symbol(edit their_odds, symbol)
    }
  })

  plain_writer.finish(edit theirs)
  expect payload == theirs
}
