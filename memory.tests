// The claims bound each table that's there today. These tests weigh each end as a whole, so they
// also notice a buffer that no claim mentions. The tables are tiny, so that they soon fill.

import random
import sim
import ./decoder { Decoder }
import ./encoder { Encoder }
import ./events { Limits }
import ./model/state { Capacities }
import ./samples { events_of }

const capacities = Capacities {
  paths: 8,
  shape_bytes: 1500,
  string_bytes: 600,
  window: 256,
  frame_weight: 300,
  piece_size: 100,
}

type Link {
  encoder: Encoder = Encoder.sized(Limits {}, capacities),
  decoder: Decoder = Decoder.sized(Limits {}, capacities),
}

// The bytes arrive in small chunks, so that the decoder has to hold parts of frames.
fn Link.send(edit self, script: Str, is_flushed: Bool) {
  var bytes = List<u8>()
  for event in events_of(script) { @encoder.add(event, edit bytes) }
  if is_flushed { @encoder.flush(edit bytes) }
  for chunk in bytes.chunks(7) {
    @decoder.read(chunk, _ => {})
  }
}

// A copy allocates all that a value holds, whatever its fields are.
fn weight<T: Copy + Owned>(value: T) -> Int {
  var copies = List<T>()
  copies.reserve(1)
  sim.bytes_allocated(() => copies.push(copy value))
}

type Load = records | new_keys | new_shapes | new_values | long_texts | deep | lone_values

fn Load.script(self, n: Int, edit rng: random.Rng) -> Text {
  match self {
    :records => "\{ id: #{n} at: [ #{n % 90}.5 #-3 ] user: \{ name: u{n % 7} ok: true } }"
    :new_keys => "\{ user{n}: null user{n}: null }"
    :new_shapes => "\{ {List.filled_by(5, _ => "k{rng.below(8)}: \{ }").join(" ")} }"
    :new_values => "[ value{n} value{n} #{n}e9 ]"
    :long_texts => "\{ {"key".repeat(40)}: {"{n}".repeat(101).first_bytes(101)} }"
    :deep => "[ ".repeat(n % 20) + "] ".repeat(n % 20)
    :lone_values => "null"
  }
}

// A list that gained a byte with each round would go over the tolerance.
const rounds = 3000
const tolerance = 2500

test "neither end grows with the length of a stream, or the size of a document" {
  set_time_limit(120s)
  load = each(Load.all)
  (opening, is_flushed) = each(("", true), ("", false), (`{ rows: [`, false))
  var link = Link {}, rng = random.new(1)
  link.send(opening, is_flushed)
  for n in 0..rounds { link.send(load.script(n, edit rng), is_flushed) }
  (encoder_weight, decoder_weight) = (weight(link.encoder), weight(link.decoder))
  expect encoder_weight > 0 and decoder_weight > 0

  for n in rounds..2 * rounds { link.send(load.script(n, edit rng), is_flushed) }
  expect weight(link.encoder) < encoder_weight + tolerance
  expect weight(link.decoder) < decoder_weight + tolerance
}

test "an encoder doesn't grow with the documents that it abandons" {
  var link = Link {}, weights = List<Int>()
  for _ in 0..2 {
    for n in 0..rounds {
      link.send(`[ ] { rows: [ ` + "a-new-text-{n} ".repeat(n % 10), is_flushed: false)
      link.encoder.abandon()
    }

    link.send("", is_flushed: true)
    weights.push(weight(link.encoder))
  }

  expect weights[1] < weights[0] + tolerance
}
