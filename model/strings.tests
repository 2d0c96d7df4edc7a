import random

// Offers each value as an encoder does, and returns how many the table had.
fn StringTable.offer(edit self, values: [Text]) -> Int {
  var writer = Writer(), ops = Odds(), hits = 0
  for value in values {
    if @write(edit writer, edit ops, value, false) {
      hits += 1
    } else if @wants(value) {
      @add(value, false)
    }
  }

  hits
}

test "a path whose values never recur stops adding" {
  var table = StringTable()
  expect table.offer(List.filled_by(5000, i => "id {i}")) == 0
  expect table.size() == first_credit
}

test "one common value doesn't keep a path adding its unique ones" {
  var table = StringTable()
  expect table.offer(List.filled_by(5000, i => if i % 2 == 0 { "none" } else { "id {i}" })) == 2499
  expect table.size() == first_credit + credit_for_reuse
}

test "a path that recurred for a long time stops soon after it no longer does" {
  var table = StringTable()
  _ = table.offer(List.filled_by(4000, i => "pair {i / 2}"))
  _ = table.offer(List.filled_by(5000, i => "id {i}"))
  expect table.size() == 2000 + max_credit
}

test "a large set of values that recur is learned" {
  var table = StringTable(), rng = random.new(1)
  _ = table.offer(List.filled_by(30_000, _ => "user {rng.below(3000)}"))
  expect table.offer(List.filled_by(1000, _ => "user {rng.below(3000)}")) > 990
}

test "a number isn't the string that looks like it" {
  var table = StringTable(), writer = Writer(), ops = Odds()
  table.add("1", true)
  expect not table.write(edit writer, edit ops, "1", false)
  expect table.write(edit writer, edit ops, "1", true)
}
