// Makes up JSON Lines for the scripts that measure whole streams, and primers from those lines.

import docshrink { Primer, PrimerBuilder, decompress }
import exec { any_argument }
import random
import ../../demo/json_events { Printer, each_event }

// Returns the 100,000 documents of one of README.md's benchmarks.
pub fn benchmark_set(name: Str) -> Text {
  exec.output("python3 -- bench/make_data.py {any_argument(name)} 100000")
}

pub fn lines(count: Size, document: fn(Int) -> Text) -> Text {
  var text = ""
  for i in 0..count { text.add("{document(i)}\n") }
  text
}

// Returns one object whose keys are ids, with no end of line.
pub fn user_map(size: Size) -> Text {
  "\{{List.filled_by(size, i => "\"user{i}\":{i}").join(",")}}"
}

pub fn with_u(value: Str) -> Text { "\{\"u\":{value}}" }

// Returns 300 documents with numbers that never recur, and then 100,000 with twenty that do.
pub fn late_numbers() -> (Text, Text) {
  var rng = random.new(1)
  twenty = List.filled_by(20, _ => "{rng.below(1 << 40)}")
  one_offs = lines(300, _ => with_u("{rng.below(1 << 40)}"))
  (one_offs, lines(100_000, _ => with_u(twenty[rng.below(20)])))
}

pub fn builder_of(samples: [Str], repeats: Int = 1) -> PrimerBuilder {
  var builder = PrimerBuilder.new()
  for _ in 0..repeats {
    for line in samples { each_event(line, event => builder.add(event)) }
  }

  builder
}

pub fn primer_of(samples: [Str], repeats: Int = 1) -> Primer {
  var builder = builder_of(samples, repeats)
  builder.finish()
}

pub fn expect_documents(stream: [u8], documents: Str, primers: [Primer] = []) {
  var printer = Printer(), printed = ""
  decompress(stream, primers: primers, event => printer.print(event, edit printed))
  if printed != documents { panic("the events that arrived aren't those that were sent") }
}
