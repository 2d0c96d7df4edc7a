// Attacks a decoder that has its real tables and limits, as they fill and once they're full. Each
// attack changes a few frames and mends the checksums. Whatever the decoder yields has to be well
// nested and within its limits, and the plain decoder has to yield and fail the same. An argument
// sets the number of attacks at each point, for a longer run by hand.

import crc
import docshrink { Decoder, Event, Limits }
import random
import ../bench/traffic { Batch, Traffic }
import ./helpers/forgery { Damage, Frame, bytes_of, damage, frames_of }
import ./loads/crowded { crowded_round }
import ./plain/coding/frames { FrameReader, FrameWriter, Version }
import ./plain/decoder as plain
import ./plain/encoder { Encoder }

// Ordinary traffic comes before and after the tables have been filled. Some frames are short, since
// a decoder only looks ahead at the start of one.
fn honest_frames(version: Version) -> List<Frame> {
  var encoder = Encoder.new(version), stream = List<u8>(), rng = random.new(1)
  add_traffic(edit encoder, edit stream)
  add_late_values(edit encoder, edit stream)
  crowded_round(0, event => {
    encoder.add(event, edit stream)
    if rng.below(5000) == 0 { encoder.flush(edit stream) }
  })

  add_traffic(edit encoder, edit stream)
  encoder.finish(edit stream)
  frames_of(stream, FrameReader())
}

fn add_traffic(edit encoder: Encoder, edit stream: List<u8>) {
  var traffic = Traffic(1), batch = Batch()
  for _ in 0..200 {
    batch.clear()
    traffic.add_document(edit batch)
    for event in batch.events() { encoder.add(event, edit stream) }
    encoder.flush(edit stream)
  }
}

// Most keys and values never recur, so their tables stop, and from version 2 on are woken again
// and again.
fn add_late_values(edit encoder: Encoder, edit stream: List<u8>) {
  var rng = random.new(1)
  for i in 0..10_000 {
    text = "{if rng.chance(0.1) { i / 100 * 1_234_567 } else { rng.below(1 << 40) }}"
    document: List<Event> = [
      :begin_object,
      :key(text),
      :begin_array,
      :string(text),
      :number(text),
      :end_array,
      :end_object,
    ]
    for event in document { encoder.add(event, edit stream) }
    if i % 50 == 0 { encoder.flush(edit stream) }
  }
}

// What a decoder has yielded. `open` says whether each open container is an object.
type Seen { open: List<Bool> = [], has_key: Bool = false, count: Int = 0, digest: u32 = 0 }

fn Seen.add(edit self, event: Event) {
  is_key_due = @open.last() == true and not @has_key
  if is_key_due != (event is :key(_) | :end_object) { panic("an event is misplaced") }
  if event is :end_array and @open.last() != false { panic("no array is open") }
  @has_key = event is :key(_)
  if event is :begin_object | :begin_array { @open.push(event is :begin_object) }
  if event is :end_object | :end_array { _ = @open.pop() }
  if @open.size > Limits {}.max_depth { panic("a document is too deep") }
  @count += 1
  @digest = crc.crc32c(@digest, "{event}")
}

type Victim {
  frames: FrameWriter,
  decoder: Decoder = Decoder.new(),
  plain_decoder: plain.Decoder = plain.Decoder.new(),
  seen: Seen = Seen {},
}

// Returns whether the decoders accepted the frame.
fn Victim.receive(edit self, frame: Frame) -> Bool {
  var plain_seen = copy @seen, failure = "", plain_failure = ""
  bytes = bytes_of([frame], edit @frames)
  @decoder.read(bytes, event => @seen.add(event)) catch e { failure = "{e}" }
  @plain_decoder.read(bytes, event => plain_seen.add(event)) catch e { plain_failure = "{e}" }
  if @seen != plain_seen or failure != plain_failure { panic("the plain decoder disagrees") }
  if failure == "" and frame.kind is :last_events and not @seen.open.is_empty() {
    panic("a stream has ended inside a document")
  }

  failure == ""
}

const damages: [Damage] = [
  :cut_short,
  :new_ending(2000),
  :any_kind,
  :copy_of_any,
  :flipped_late_bit,
  :flipped_late_bit,
  :flipped_bit,
]

fn attack(version: Version, attacks: Int) {
  honest = honest_frames(version)
  var victim = Victim { frames: FrameWriter(version) }
  var rng = random.new(1), accepted = 0, refused = 0
  for at, frame in honest {
    if at % 40 == 0 or frame.kind is :text_piece {
      for _ in 0..attacks {
        var attacked = copy victim, frames = copy honest
        damage(edit frames, at, damages, edit rng)
        is_accepted = frames[at..].first_items(4).all(next => attacked.receive(next))
        if is_accepted { accepted += 1 } else { refused += 1 }
      }
    }

    if not victim.receive(frame) { panic("the honest stream was refused") }
  }

  Log.line("version {version}: {accepted} attacks were accepted, and {refused} refused")
  if accepted == 0 or refused == 0 { panic("the attacks should end in both ways") }
}

fn main() {
  for version in [1, 2, 4] { attack(version, Env.args().first()?.to_int() else 25) }
}
