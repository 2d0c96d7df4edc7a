import random
import /test/plain/model/numerals as plain

fn spelled(numeral: Numeral) -> Text {
  var slate: Slate = ['?'; slate_size]
  start = numeral.spell(edit slate)
  slate[start..].as_str()
}

// Parses the text, and checks that the plain version agrees.
fn parsed(text: [u8]) -> Numeral? {
  numeral = Numeral.parse(Snippet.of(text))
  plain_numeral = plain.Numeral.parse(text)
  expect numeral?.digits == plain_numeral?.digits and numeral?.places == plain_numeral?.places
  numeral
}

test "plain spellings are numerals" {
  expect parsed("0") == Numeral { digits: 0, places: 0 }
  expect parsed("-12.50") == Numeral { digits: -1250, places: 2 }
  expect parsed("0.000") == Numeral { digits: 0, places: 3 }
  expect parsed("-0.000000000000000001") == Numeral { digits: -1, places: 18 }
  expect parsed("9223372036854775807")?.digits == Int.max_value()
}

test "other spellings aren't" {
  text = each(
    "",
    "-",
    ".",
    "-0",
    "-0.0",
    "007",
    "00.1",
    "1.",
    ".5",
    "+1",
    "1e3",
    "1.2.3",
    "--1",
    "1-",
    "NaN",
    "9223372036854775808",
    "-9223372036854775808",
    "18446744073709551617",
    "0.0000000000000000001",
  )

  expect parsed(text) is none
}

test "every numeral is read back from its spelling" (numeral: Numeral) {
  expect parsed(spelled(numeral)) == numeral
}

test "every short text that parses is spelled the same again" {
  alphabet = "-.019"
  for size in 1..=6 {
    for n in 0..Int(5).pow(size) {
      text = List.filled_by(size, at => alphabet[n / Int(5).pow(at) % 5])
      if parsed(text) is some(numeral) { expect spelled(numeral).bytes == text }
    }
  }
}

test "changing the places keeps about the same number" {
  expect spelled(Numeral { digits: -1257, places: 2 }.with_places(1)) == "-12.5"
  expect spelled(Numeral { digits: 12, places: 0 }.with_places(3)) == "12.000"
  expect Numeral { digits: 99, places: 0 }.with_places(18).digits == 0
}

test "numerals of every size and with any places are spelled as the plain version does" {
  for power in powers_of_ten {
    for digits in [power - 1, power, -power, 1_234_567_890_987_654_321 % power] {
      for places in 0..=max_places {
        var text = ""
        plain.Numeral { digits, places }.spell(edit text)
        expect spelled(Numeral { digits, places }) == text
        expect parsed(text) == Numeral { digits, places }
      }
    }
  }
}

test "every four digits are spelled in each half of a word" {
  for n in 0..10_000 {
    expect spelled(Numeral { digits: n * 10_001, places: 0 }) == "{n * 10_001}"
  }
}

test "a text that's nearly a numeral is parsed as the plain version does" (seed: u32) {
  var rng = random.new(seed)
  for size in 1..24 {
    var text = List.filled_by(size, _ => u8('0' + rng.below(10)))
    for _ in 0..4 {
      _ = parsed(text)
      _ = parsed(concat(["-", text]))
      text[rng.below(size)] = if rng.chance(0.7) {
        ".0-/:"[rng.below(5)]
      } else {
        u8(rng.below(256))
      }
    }
  }
}
