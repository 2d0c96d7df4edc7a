// Sends one huge document through both ends at their real sizes. It fills every table, and has the
// deepest nesting and the longest text that the default limits allow. An argument sets the number
// of rows, for checking by hand that memory doesn't grow with it.

import crc
import docshrink { Decoder, Encoder, Event, Limits }
import random

fn digest(so_far: u32, event: Event) -> u32 {
  (kind, text) = match event {
    :begin_object => ("(", "")
    :end_object => (")", "")
    :begin_array => ("[", "")
    :end_array => ("]", "")
    :key(key) => ("k", key)
    :string(string) => ("s", string)
    :number(number) => ("n", number)
    :bool(value) => (if value { "t" } else { "f" }, "")
    :null => ("0", "")
  }

  crc.crc32c(crc.crc32c(so_far, kind), text)
}

// The keys recur, in more arrangements than the tables of paths and shapes can hold. The strings
// recur for a while, and then give way to others.
fn row<E>(number: Int, edit rng: random.Rng, emit: fn(Event) fails E) fails E {
  for _ in 0..3 {
    emit(:begin_object)
    for _ in 0..rng.below(4) {
      emit(:key("count {rng.below(30)}"))
      emit(:number("{rng.below(100_000)}.{rng.below(100)}"))
    }

    emit(:key("session"))
    emit(:string("{number / 20} ".repeat(20) + "{rng.below(10)}"))
    emit(:key("child {rng.below(20)}"))
  }

  emit(:string("{rng.next()}"))
  for _ in 0..3 { emit(:end_object) }
}

fn document<E>(rows: Int, has_longest_text: Bool, emit: fn(Event) fails E) fails E {
  var rng = random.new(1)
  limits = Limits {}
  emit(:begin_array)
  for number in 0..rows { row(number, edit rng, emit) }
  for _ in 1..limits.max_depth { emit(:begin_array) }
  if has_longest_text { emit(:string("naïve, ".repeat(limits.max_text_size / 8))) }
  for _ in 0..limits.max_depth { emit(:end_array) }
}

fn main() -> u8 {
  rows = Env.args().first()?.to_int()
  var encoder = Encoder.new(), decoder = Decoder.new(), bytes = List<u8>()
  var sent = u32(0), received = u32(0)
  document(rows else 60_000, has_longest_text: rows is none, event => {
    sent = digest(sent, event)
    encoder.add(event, edit bytes)
    decoder.read(bytes, arrived => received = digest(received, arrived))
    bytes.clear()
  })

  encoder.finish(edit bytes)
  decoder.read(bytes, arrived => received = digest(received, arrived))
  decoder.finish()
  if sent == received { return 0 }
  Log.line("the events that arrived aren't those that were sent")
  1
}
