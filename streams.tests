// Drives the two ends of a stream with generated calls, and compares what arrives with a plain list
// of what was sent, and the bytes with the plain encoder's. The tables are tiny, so that they fill
// and the frames end anywhere. Each stream then becomes the samples for a primed one.

import random
import ./decoder { Decoder }
import ./encoder { Encoder }
import ./events { Event, Limits }
import ./model/state { Capacities }
import ./samples {
  events_of, is_well_nested, outline_of, plain_capacities, primer_of, read_into, script_of,
}
import ./test/plain/abandoning { AbandoningEncoder }
import ./test/plain/encoder as plain
import ./test/plain/primer as plain_primer

type Small = Int where 1 <= it <= 40

data Sizes {
  paths: Small,
  shapes: Small,
  strings: Small,
  window: Small,
  frame: Small,
  piece: Small,
}

fn Sizes.capacities(self) -> Capacities {
  Capacities {
    paths: @paths,
    shape_bytes: 50 * @shapes,
    string_bytes: 20 * @strings,
    window: @window * @window,
    frame_weight: @frame * @frame,
    piece_size: @piece,
  }
}

const texts = [
  "a",
  "b",
  "id",
  "",
  "1",
  "2",
  "1.50",
  "-7",
  "-0",
  "1e3",
  "9223372036854775807",
  "naïve café",
  "2027-01-07T08:53:11Z",
  "2027-01-07T09:12:45Z",
  "a text that's longer than the largest tiny piece",
]

// Most events are ones that can't come next, which the encoder has to refuse.
fn any_event(edit rng: random.Rng) -> Event {
  text = texts[rng.below(if rng.chance(0.7) { 3 } else { texts.size })]
  match rng.below(14) {
    0 | 1 => :begin_object
    2 | 3 | 4 => :key(text)
    5 | 6 => :end_object
    7 => :begin_array
    8 | 9 => :end_array
    10 => :string(text)
    11 => :number(texts[rng.below(texts.size)])
    12 => :bool(rng.chance(0.5))
    else => :null
  }
}

// The plain encoder gets the same calls, and `plain_bytes` is what it has in transit.
type Link {
  encoder: Encoder,
  plain_encoder: AbandoningEncoder,
  decoder: Decoder,
  in_transit: List<u8> = [],
  plain_bytes: List<u8> = [],
  arrived: Text = "",
}

fn Link.sized(capacities: Capacities) -> Link {
  Link {
    encoder: Encoder.sized(Limits {}, capacities),
    plain_encoder: AbandoningEncoder(plain.Encoder.sized(Limits {}, plain_capacities(capacities))),
    decoder: Decoder.sized(Limits {}, capacities),
  }
}

fn Link.primed(samples: [Event], capacities: Capacities, version: Int) -> Link {
  primer = primer_of(samples, capacities: capacities, version: version)
  plain_one = plain_primer.Primer(samples, plain_capacities(capacities), version)
  expect primer.save() == plain_one.save()
  Link {
    encoder: Encoder.new(primer: primer),
    plain_encoder: AbandoningEncoder(plain_one.start_encoder()),
    decoder: Decoder.new(primers: [primer_of([]), primer]),
  }
}

fn Link.deliver(edit self, size: Size) {
  expect @in_transit == @plain_bytes
  count = min(size, @in_transit.size)
  read_into(edit @arrived, edit @decoder, @in_transit[..count])
  @in_transit.remove_range(0, count)
  @plain_bytes.remove_range(0, count)
}

// Returns whether the encoder accepted the event.
fn Link.offer(edit self, event: Event) -> Bool {
  @encoder.add(event, edit @in_transit) catch :misplaced_event {
    expect @plain_encoder.add(event, edit @plain_bytes) fails :misplaced_event
    return false
  }

  @plain_encoder.add(event, edit @plain_bytes)
  expect @in_transit.size == @plain_bytes.size
  true
}

fn Link.flush(edit self) {
  @encoder.flush(edit @in_transit)
  @plain_encoder.flush(edit @plain_bytes)
}

// Returns whether the encoder accepted the call.
fn Link.abandon(edit self) -> Bool {
  @encoder.abandon() catch :partly_written {
    expect @plain_encoder.abandon() fails :partly_written
    return false
  }

  @plain_encoder.abandon()
  true
}

fn Link.finish(edit self) {
  @encoder.finish(edit @in_transit)
  @plain_encoder.finish(edit @plain_bytes)
}

fn expect_faithful(seed: u32, capacities: Capacities) {
  var rng = random.new(seed)
  sent = send_any(Link.sized(capacities), edit rng)
  for version in [1, 2] {
    expect through_version(version, sent, capacities, edit rng) == script_of(sent)
  }

  for version in [2, 4] {
    _ = send_any(Link.primed(sent, capacities, version), edit rng)
  }
}

// Sends a whole stream, and returns its events, having checked what arrives.
fn send_any(take link: Link, edit rng: random.Rng) -> List<Event> {
  var sent = List<Event>(), whole_size = 0
  abandon_chance = [0.0, 0.01, 0.1][rng.below(3)]
  for _ in 0..1500 {
    event = any_event(edit rng)
    if link.offer(event) { sent.push(event) }
    if link.plain_encoder.is_between_documents() { whole_size = sent.size }
    if rng.chance(abandon_chance) and link.abandon() { sent.truncate(whole_size) }
    if rng.chance(0.05) { link.deliver(rng.below(30)) }
    if rng.chance(0.005) {
      link.flush()
      link.deliver(link.in_transit.size)
      expect link.arrived == script_of(sent)
    }
  }

  expect link.decoder.finish() fails :truncated
  for _ in 0..sent.size {
    for event in [Event.end_array, :end_object] {
      if link.offer(event) { sent.push(event) }
    }

    if sent.last() is some(:key(_)) and link.offer(:null) { sent.push(:null) }
  }

  link.finish()
  link.deliver(link.in_transit.size)
  expect link.decoder.finish() succeeds
  expect link.arrived == script_of(sent) and is_well_nested(outline_of(sent))
  sent
}

// Returns what arrives if an older release sends the events.
fn through_version(
  version: Int,
  events: [Event],
  capacities: Capacities,
  edit rng: random.Rng,
) -> Text {
  var encoder = plain.Encoder.sized(Limits {}, plain_capacities(capacities), version)
  var decoder = Decoder.sized(Limits {}, capacities), stream = List<u8>(), arrived = ""
  for event in events {
    encoder.add(event, edit stream)
    if rng.chance(0.01) { encoder.flush(edit stream) }
  }

  encoder.finish(edit stream)
  read_into(edit arrived, edit decoder, stream)
  expect decoder.finish() succeeds
  arrived
}

test "what arrives is what was sent, with tiny tables" (seed: u32, sizes: Sizes) {
  expect_faithful(seed, sizes.capacities())
}

// Returns the size of a stream of many objects of each of 40 shapes, having checked what it holds.
fn size_with_shapes(capacities: Capacities) -> Size {
  var link = Link.sized(capacities), rng = random.new(1), sent = ""
  for _ in 0..2000 {
    n = rng.below(40)
    script = "\{ first: null k{n}: null k{n % 3}: null first: null last: null }"
    for event in events_of(script) { expect link.offer(event) }
    sent.add(script_of(events_of(script)))
  }

  link.finish()
  size = link.in_transit.size
  link.deliver(size)
  expect link.arrived == sent
  size
}

test "once the shape table is full, new shapes are spelled out and nothing is dropped" {
  with_room = size_with_shapes(Capacities {})
  half_full = size_with_shapes(Capacities { shape_bytes: 8000 })
  expect with_room < half_full < size_with_shapes(Capacities { shape_bytes: 0 })
}

test "what arrives is what was sent, with the real tables" (seed: u32) {
  expect_faithful(seed, Capacities {})
}
