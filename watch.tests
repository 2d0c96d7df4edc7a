import ./model/strings { max_entries }

// Returns a watch that has had this many one-offs, none of which it took for a repeat.
fn after_one_offs(count: Size) -> Watch {
  var watch = Watch()
  expect watch.first_seen(count, i => u64(i) + (1 << 40)) is none
  watch
}

// Returns how many of the values it took to see one again.
fn Watch.first_seen(edit self, count: Size, value: fn(Int) -> u64) -> Int? {
  for i in 0..count {
    if @observe(value(i)) { return i + 1 }
  }

  none
}

type Period = Int where 1 <= it <= 5000

fn expect_seen_in_time(one_offs: Size, period: Size) {
  var watch = after_one_offs(one_offs)
  expect watch.first_seen(3 * period + 40, i => u64(i % period)) is not none
}

test "n values that come in turn are noticed within 3n + 40" (one_offs: u16, period: Period) {
  expect_seen_in_time(one_offs, period)
}

test "a cycle of as many values as the tables can hold is noticed within 3n + 40" {
  expect_seen_in_time(each(0, 100_000, 300_000), max_entries)
}

test "one value that keeps coming among one-offs is noticed, whatever its rhythm" {
  period = each(2, 3, 4, 24, 31, 32, 39, 64, 128)
  for phase in 0..period {
    var watch = after_one_offs(phase)
    expect watch.first_seen(1000 * period, i => if i % period == 0 { 0 } else { u64(i) })
      is not none
  }
}
