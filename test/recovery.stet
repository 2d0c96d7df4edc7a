// Checks at the real sizes that what keeps coming is learned, by the size of long streams:
//
// - The benchmark sets cost what they did in version 1, and little more after a map of one-off
//   keys.
// - Values that recur cost about as little after one-offs, or beside them, as they do alone.
// - A field whose values seldom recur doesn't spoil a steady one.
// - With a primer or without, numbers are learned after a counter, records after a nested map, and
//   values of up to 32 KiB.

import codec
import docshrink { Encoder, Primer }
import random
import ../demo/json_events { each_event }
import ./loads/json_lines {
  benchmark_set, expect_documents, late_numbers, lines, primer_of, user_map, with_u,
}

// Returns the stream's size, having checked that it gives the documents back.
fn size_of(documents: Str, is_flushed: Bool = false, primers: [Primer] = []) -> Size {
  var encoder = Encoder.new(primer: primers.first()), stream = List<u8>()
  for line in documents.lines() {
    each_event(line, event => encoder.add(event, edit stream))
    if is_flushed { encoder.flush(edit stream) }
  }

  encoder.finish(edit stream)
  expect_documents(stream, documents, primers)
  stream.size
}

// What the later documents add to a stream.
fn added_by(later: Str, earlier: Str, primers: [Primer] = []) -> Int {
  size_of(earlier + later, primers: primers) - size_of(earlier, primers: primers)
}

type Report { has_failed: Bool = false }

fn Report.compare(edit self, name: Str, size: Int, usual: Int, percent_more: Int = 0) {
  is_within = 100 * size <= (100 + percent_more) * usual
  Console.print("{name}: {size} bytes against {usual}{if is_within { "" } else { ", too many" }}")
  if not is_within { @has_failed = true }
}

// Compares what the later documents add to a stream with what they take alone.
fn Report.compare_later(edit self, name: Str, earlier: Str, later: Str, percent_more: Int) {
  @compare(name, added_by(later, earlier), size_of(later), percent_more)
}

fn Report.check_keys(edit self) {
  snapshot = user_map(300) + "\n"
  for (name, in_version_1) in [
    ("orders", 1_715_293),
    ("logs", 2_949_055),
    ("metrics", 435_540),
    ("sparse", 1_466_464),
  ] {
    documents = benchmark_set(name)
    alone = size_of(documents)
    @compare("{name} alone", alone, in_version_1, percent_more: 1)
    @compare("{name} after a map", size_of(snapshot + documents), alone, percent_more: 5)
  }

  orders = benchmark_set("orders")
  flushed = size_of(snapshot + orders, is_flushed: true)
  @compare("flushed orders", flushed, size_of(orders, is_flushed: true), percent_more: 5)

  wrapped_map = "\{\"type\":\"snapshot\",\"data\":{user_map(100_000)}}\n"
  wrapped_orders = orders.lines().map(order => "\{\"type\":\"order\",\"data\":{order}}\n").join("")
  @compare_later("orders in an envelope", wrapped_map, wrapped_orders, percent_more: 5)
}

fn random_id(edit rng: random.Rng) -> Text { "\"{rng.next().hex(16)}\"" }

fn Report.check_values(edit self) {
  (one_offs, recurring) = late_numbers()
  @compare_later("late numbers", one_offs, recurring, percent_more: 25)

  var rng = random.new(1)
  statuses = [`"pending"`, `"shipped"`, `"cancelled"`]
  ids = lines(100_000, _ => with_u(random_id(edit rng)))
  late_strings = lines(100_000, _ => with_u(statuses[rng.below(3)]))
  @compare_later("late strings", ids, late_strings, percent_more: 25)

  users = List.filled_by(2000, _ => random_id(edit rng))
  requests = lines(1_000_000, _ => {
    "\{\"id\":{random_id(edit rng)},\"user\":{users[rng.below(users.size)]}}"
  })

  @compare("users beside ids", size_of(requests), 9_542_000, percent_more: 1)
}

// Looks at what the last tenth of each stream adds.
fn Report.check_long_values(edit self, primers: [Primer]) {
  var rng = random.new(1)
  for (size, token_count, count, most_for_each) in [
    (513, 2000, 100_000, 3),
    (800, 2000, 100_000, 3),
    (32_768, 50, 5000, 20),
  ] {
    documents = List.filled_by(token_count, _ => {
      "\{\"token\":\"{codec.base64(rng.bytes(size)).first_bytes(size)}\"}"
    })

    earlier = lines(count - count / 10, _ => documents[rng.below(token_count)])
    later = lines(count / 10, _ => documents[rng.below(token_count)])
    most = count / 10 * most_for_each
    @compare("tokens of {size} bytes", added_by(later, earlier, primers), most)
  }
}

fn long_id(edit rng: random.Rng) -> Text { "\"{rng.next().hex(16)}{rng.next().hex(16)}\"" }

// Each size is what the two fields took as separate streams of version 2.
fn Report.check_seldom_recurring(edit self) {
  var rng = random.new(1), x = long_id(edit rng)
  users = List.filled_by(20_000, _ => long_id(edit rng))
  cases: List<(F64?, Int)> = [(0.12, 30_900_000), (0.5, 19_400_000), (none, 6_600_000)]
  for (retry_chance, apart) in cases {
    requests = lines(2_000_000, i => {
      if retry_chance is some(chance) {
        if not rng.chance(chance) { x = long_id(edit rng) }
      } else {
        x = "{rng.below(300_000)}"
      }

      "\{\"u\":{users[i % users.size]},\"x\":{x}}"
    })

    @compare("users beside values that seldom recur", size_of(requests), apart, percent_more: 25)
  }
}

fn Report.check_numbers_after_counter(edit self, primers: [Primer]) {
  var rng = random.new(1)
  counter = lines(20, i => "\{\"v\":{i}}")
  exponents: List<Text> = ["6.02e23", "1.6e-19", "3e8", "9.1e-31"]
  for numbers in [exponents, List.filled_by(200, _ => "{rng.next() | (1 << 63)}")] {
    later = lines(100_000, i => "\{\"v\":{numbers[i % numbers.size]}}")
    most = size_of(later, primers: primers) + 1000
    @compare("{numbers.size} numbers after a counter", added_by(later, counter, primers), most)
  }
}

// A map of maps with these sizes, from the top down.
fn nested_map(sizes: [Int], leaf: Str, edit rng: random.Rng) -> Text {
  max_depth 8

  size = sizes.first() else return leaf
  var members = List<Text>()
  for _ in 0..size {
    members.push("{random_id(edit rng)}:{nested_map(sizes[1..], leaf, edit rng)}")
  }

  "\{{members.join(",")}}"
}

fn Report.check_nested_maps(edit self, primers: [Primer]) {
  var rng = random.new(1)
  records = lines(100_000, i => {
    "\{\"time\":\{\"value\":{1_799_280_000 + 15 * i}},\"sent\":\{\"value\":{7 * i}}}"
  })

  for map in [
    nested_map([16; 3], "1", edit rng),
    nested_map([4; 7], "1", edit rng),
    nested_map([32; 2], `{"a":1,"b":2,"c":3}`, edit rng),
  ] {
    @compare("records after a nested map", added_by(records, "{map}\n", primers), 4000)
  }
}

fn main() -> u8 {
  var report = Report {}
  report.check_keys()
  report.check_values()
  report.check_seldom_recurring()
  orders = benchmark_set("orders")
  for primers in [List<Primer>(), [primer_of(orders.lines()[..1000])]] {
    report.check_numbers_after_counter(primers)
    report.check_nested_maps(primers)
    report.check_long_values(primers)
  }

  if report.has_failed { 1 } else { 0 }
}
