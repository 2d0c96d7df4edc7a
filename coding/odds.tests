// The shares lie end to end, fill the whole, and are found by their first and last slots.
fn expect_sound(odds: Odds) {
  var end = 0
  for symbol in 0..16 {
    share = odds.share(symbol)
    expect share.start == end and share.size > 0
    end += share.size
    expect odds.find(i16(share.start)) == symbol and odds.find(i16(end - 1)) == symbol
  }

  expect end == whole
}

test "every symbol keeps a share, whatever is learned" (runs: List<(Symbol, u8)>) {
  var odds = Odds()
  for (symbol, times) in runs {
    for _ in 0..times { odds.learn(symbol) }
    expect_sound(odds)
  }
}

test "a symbol that always comes gets nearly everything" {
  symbol = each(0..16)
  var odds = Odds()
  for _ in 0..3000 { odds.learn(symbol) }
  expect_sound(odds)
  expect odds.share(symbol).size > whole * 99 / 100
}

test "a settled symbol gives way to another" {
  var odds = Odds()
  for _ in 0..1000 { odds.learn(3) }
  expect odds.last == 3 and odds.settled_share == odds.share(3)
  odds.learn(4)
  expect odds.settled_share.size == 0
  for _ in 0..3000 { odds.learn(4) }
  expect odds.last == 4 and odds.settled_share == odds.share(4)
}

test "shares follow how often the symbols come" {
  var odds = Odds()
  for i in 0..1000 {
    odds.learn(if i % 4 == 0 { 2 } else { 9 })
  }

  expect Int(odds.share(2).size) * 100 / whole is 23..=26
  expect Int(odds.share(9).size) * 100 / whole is 73..=76
}
