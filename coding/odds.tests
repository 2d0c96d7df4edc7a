import /test/plain/coding/odds as plain

// The shares lie end to end, fill the whole, and are found by their first and last slots.
fn expect_sound(odds: Odds) {
  var end = 0
  for symbol in 0..16 {
    share = odds.share(symbol)
    expect share.start == end and share.size > 0
    end += share.size
    expect odds.find(i16(share.start)) == symbol and odds.find(i16(end - 1)) == symbol
  }

  expect end == whole
}

test "every symbol keeps a share, whatever is learned" (runs: List<(Symbol, u8)>) {
  var odds = Odds()
  for (symbol, times) in runs {
    for _ in 0..times { _ = odds.spend(symbol) }
    expect_sound(odds)
  }
}

test "a symbol that always comes gets nearly everything" {
  symbol = each(0..16)
  var odds = Odds()
  for _ in 0..3000 { _ = odds.spend(symbol) }
  expect_sound(odds)
  expect odds.share(symbol).size > whole * 99 / 100
}

// Reads the symbol as a reader would, and returns its share.
fn Odds.see(edit self, symbol: Symbol) -> Share {
  (found, share) = @redeem(@share(symbol).start)
  expect found == symbol
  share
}

fn Odds.settled_symbol(self) -> Int? {
  if @starts[0] >= 0 { Int(@starts[0]) & 15 } else { none }
}

test "a settled symbol gives way to another" {
  var odds = Odds()
  for _ in 0..1000 { _ = odds.see(3) }
  expect odds.settled_symbol() == 3
  _ = odds.see(4)
  expect odds.settled_symbol() is none
  for _ in 0..3000 { _ = odds.see(4) }
  expect odds.settled_symbol() == 4
}

// Nothing settles sooner than a symbol that has always come.
test "the pace leaves room for a symbol by the time that one settles" {
  symbol = each(0..16)
  var odds = Odds()
  while odds.share(symbol).size <= settled_size { _ = odds.spend(symbol) }
  expect -odds.starts[0] < 1024
}

test "a writer and a reader both get the plain shares" (runs: List<(Symbol, u8)>) {
  var written = Odds(), read = Odds(), plain_odds = plain.Odds()
  for (symbol, times) in runs {
    for _ in 0..Int(times) * 3 {
      share = plain_odds.share(symbol)
      plain_odds.learn(symbol)
      expect written.spend(symbol) == Share { start: share.start, size: share.size }
      expect read.see(symbol) == Share { start: share.start, size: share.size }
    }
  }
}

test "shares follow how often the symbols come" {
  var odds = Odds()
  for i in 0..1000 {
    _ = odds.spend(if i % 4 == 0 { 2 } else { 9 })
  }

  expect Int(odds.share(2).size) * 100 / whole is 23..=26
  expect Int(odds.share(9).size) * 100 / whole is 73..=76
}
