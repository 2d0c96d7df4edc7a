fn spelled(numeral: Numeral) -> Text {
  var text = "left over"
  numeral.spell(edit text)
  text
}

test "plain spellings are numerals" {
  expect Numeral.parse("0") == Numeral { digits: 0, places: 0 }
  expect Numeral.parse("-12.50") == Numeral { digits: -1250, places: 2 }
  expect Numeral.parse("0.000") == Numeral { digits: 0, places: 3 }
  expect Numeral.parse("-0.000000000000000001") == Numeral { digits: -1, places: 18 }
  expect Numeral.parse("9223372036854775807")?.digits == Int.max_value()
}

test "other spellings aren't" {
  text = each(
    "",
    "-",
    ".",
    "-0",
    "-0.0",
    "007",
    "00.1",
    "1.",
    ".5",
    "+1",
    "1e3",
    "1.2.3",
    "--1",
    "1-",
    "NaN",
    "9223372036854775808",
    "-9223372036854775808",
    "18446744073709551617",
    "0.0000000000000000001",
  )

  expect Numeral.parse(text) is none
}

test "every numeral is read back from its spelling" (numeral: Numeral) {
  expect Numeral.parse(spelled(numeral)) == numeral
}

test "every short text that parses is spelled the same again" {
  alphabet = "-.019"
  for size in 1..=6 {
    for n in 0..Int(5).pow(size) {
      text = List.filled_by(size, at => alphabet[n / Int(5).pow(at) % 5])
      if Numeral.parse(text) is some(numeral) { expect spelled(numeral).bytes == text }
    }
  }
}

test "changing the places keeps about the same number" {
  expect spelled(Numeral { digits: -1257, places: 2 }.with_places(1)) == "-12.5"
  expect spelled(Numeral { digits: 12, places: 0 }.with_places(3)) == "12.000"
  expect Numeral { digits: 99, places: 0 }.with_places(18).digits == 0
}
