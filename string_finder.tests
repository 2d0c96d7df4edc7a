import random
import ./coding/versions { current_rules }
import ./model/paths { root }
import ./model/strings { credit_for_reuse, first_credit, max_credit }

// One path's table, with what an encoder needs to use it.
type Table {
  paths: Paths<Fingerprint> = Paths(1, 4 << 20, current_rules),
  finder: StringFinder = StringFinder(),
}

fn Table.size(self) -> Size { @paths.models[root].strings.entries.size }

// Offers each value as an encoder does, and returns how many the table had.
fn Table.offer(edit self, values: [Text], is_number: Bool = false) -> Int {
  var writer = Writer(), hits = 0
  for value in values {
    text = Snippet.of(value)
    edit model = @paths.models[root]
    if @finder.write(edit writer, root, edit model, text, text.fingerprint(), is_number) {
      hits += 1
    } else if model.strings.wants(text.size, current_rules) {
      @finder.remember(edit @paths, root, text, text.fingerprint(), is_number)
    }
  }

  hits
}

test "a path whose values never recur stops adding" {
  var table = Table {}
  expect table.offer(List.filled_by(5000, i => "id {i}")) == 0
  expect table.size() == first_credit
}

test "one common value doesn't keep a path adding its unique ones" {
  var table = Table {}
  expect table.offer(List.filled_by(5000, i => if i % 2 == 0 { "none" } else { "id {i}" })) == 2499
  expect table.size() == first_credit + credit_for_reuse
}

test "a path that recurred for a long time stops soon after it no longer does" {
  var table = Table {}
  _ = table.offer(List.filled_by(4000, i => "pair {i / 2}"))
  _ = table.offer(List.filled_by(5000, i => "id {i}"))
  expect table.size() == 2000 + max_credit
}

test "a large set of values that recur is learned" {
  var table = Table {}, rng = random.new(1)
  _ = table.offer(List.filled_by(30_000, _ => "user {rng.below(3000)}"))
  expect table.offer(List.filled_by(1000, _ => "user {rng.below(3000)}")) > 990
}

test "a number isn't the string that looks like it" {
  var table = Table {}
  _ = table.offer(["1"], is_number: true)
  expect table.offer(["1"], is_number: false) == 0
  expect table.offer(["1"], is_number: true) == 1
}

test "texts with the same fingerprint are told apart" {
  var table = Table {}, writer = Writer()
  texts = ["a", "a\0", "the first long text", "the other long text"].map(text => Snippet.of(text))
  for text in texts {
    expect not table.finder.write(edit writer, root, edit table.paths.models[root], text, 7, false)
    table.finder.remember(edit table.paths, root, text, 7, false)
  }
}

test "values are still found once some have moved to the front" (picks: List<u8>) {
  var table = Table {}
  values = List.filled_by(40, i => "value {i}")
  _ = table.offer(values)
  expect table.offer(picks.map(pick => values[pick % 40]) + values) == picks.size + values.size
}
