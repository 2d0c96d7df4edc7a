// A checksum only stops accidents. These tests change what's inside a stream's frames and then mend
// the checksums, as an attacker would, so that the damage reaches the decoder's models.

import random
import ./coding/byte_code { WritingCode }
import ./coding/coder { Writer }
import ./coding/frames as real_frames { Version }
import ./coding/magnitudes { Magnitudes }
import ./decoder { Decoder }
import ./events { Limits }
import ./model/ops { Op, write_op }
import ./model/paths { root }
import ./model/speller { max_piece_size, write_text }
import ./model/state { Capacities, State }
import ./samples { events_of, is_well_nested, outline_of, plain_capacities, primer_of, script_of }
import ./test/plain/coding/frames { FrameKind, FrameReader, FrameWriter }
import ./test/plain/decoder as plain
import ./test/plain/encoder { Encoder }
import ./test/plain/primer { Primer }

data Frame { kind: FrameKind, payload: List<u8> }

const usual_limits = Limits { max_depth: 4, max_text_size: 60 }

const capacities = Capacities {
  paths: 12,
  shape_bytes: 900,
  string_bytes: 400,
  window: 64,
  frame_weight: 200,
  piece_size: 24,
}

// A primer's samples. They're deeper than the limit, and have texts that pass a low one.
const sample_script = `{ id: #7 at: [ [ [ [ [ ] ] ] ] ] } { id: #8 url: /päth/1/päth/päth } `
  + "\{ {"key".repeat(7)}: {"text".repeat(6)} } lone lone lone"

fn plain_primer(version: Version) -> Primer {
  Primer(events_of(sample_script), plain_capacities(capacities), version - 1)
}

// It has every kind of value, and fills every table.
fn honest_frames(version: Version) -> List<Frame> {
  var stream = List<u8>()
  var encoder = if version is 3 | 5 {
    plain_primer(version).start_encoder()
  } else {
    Encoder.sized(usual_limits, plain_capacities(capacities), version)
  }

  for i in 0..12 {
    script = "\{ id: #{1000 + i} at: [ #1.5 #-{i}.25 #1e{i} ] url: /päth/{i % 3}/päth/päth"
      + " k{i % 5}: \{ ok: true no: false gone: null } note: {"long".repeat(i)}. }"
    for event in events_of(script) { encoder.add(event, edit stream) }
  }

  encoder.finish(edit stream)
  var frames = List<Frame>()
  var reader = if version is 3 | 5 {
    FrameReader.primed(version - 1, plain_primer(version).digest())
  } else {
    FrameReader()
  }

  reader.read(stream, (_, kind, payload) => frames.push(Frame { kind, payload }))
  frames
}

// Returns whether the decoder accepted the stream. Whatever it yields has to be well nested and
// within its limits, even if it goes on to fail. The plain decoder has to yield and fail the same.
fn is_accepted(version: Version, frames: [Frame], limits: Limits = usual_limits) -> Bool {
  var stream = List<u8>()
  var writer = if version is 3 | 5 {
    plain_primer(version).frame_writer()
  } else {
    FrameWriter(version)
  }

  for frame in frames { writer.write(frame.kind, frame.payload, edit stream) }

  var decoder = if version is 3 | 5 {
    Decoder.new(limits, [
      primer_of(events_of(sample_script), capacities: capacities, version: version - 1),
    ])
  } else {
    Decoder.sized(limits, capacities)
  }

  var seen = "", depth = 0, transcript = ""
  decoder.read(stream, event => {
    seen.add(outline_of([event]))
    transcript.add(script_of([event]))
    depth += Int(event is :begin_object | :begin_array) - Int(event is :end_object | :end_array)
    expect depth <= limits.max_depth and (event.text()?.size else 0) <= limits.max_text_size
  }) catch e {
    transcript.add("{e}")
  }

  expect transcript == plain_transcript(version, stream, limits)
  expect is_well_nested(seen)
  decoder.finish() catch _ { return false }
  expect depth == 0
  true
}

fn plain_transcript(version: Version, stream: [u8], limits: Limits) -> Text {
  var transcript = ""
  var decoder = if version is 3 | 5 {
    plain_primer(version).start_decoder(limits)
  } else {
    plain.Decoder.sized(limits, plain_capacities(capacities))
  }

  decoder.read(stream, event => transcript.add(script_of([event]))) catch e {
    transcript.add("{e}")
  }

  transcript
}

test "the honest stream is accepted" {
  version = each(1..=5)
  expect is_accepted(version, honest_frames(version))
}

test "changed payloads can't crash the decoder or break its promises" (seed: u32) {
  var rng = random.new(seed)
  version = each(1..=5)
  honest = honest_frames(version)
  for _ in 0..30 {
    var frames = copy honest
    edit frame = frames[rng.below(frames.size)]
    at = rng.below(frame.payload.size)
    match rng.below(5) {
      0 => frame.payload.truncate(at)
      1 => frame.payload.replace_range(at, frame.payload.size, rng.bytes(200))
      2 => frame.kind = FrameKind.all[rng.below(3)]
      3 => frames.swap(rng.below(frames.size), rng.below(frames.size))
      else => frame.payload[at] ^= u8(1) << rng.below(8)
    }

    _ = is_accepted(version, frames)
  }
}

test "nor can a payload that's made up" (payload: List<u8>, after: u8) {
  version = each(1..=5)
  honest = honest_frames(version)
  _ = is_accepted(version, honest.first_items(after) + [Frame { kind: :events, payload }])
}

test "nor can one that reaches for a primer's texts that pass the limit" (payload: List<u8>) {
  frame = Frame { kind: :events, payload }
  _ = is_accepted(each(3, 5), [frame], Limits { max_depth: 2, max_text_size: each(0, 2, 20) })
}

test "a stream can't end inside a document, or between a long text and its event" {
  version = each(1..=5)
  frames = honest_frames(version)
  piece = frames.find_where(frame => frame.kind is :text_piece) else panic("there's a long text")
  for last in [0, piece - 1] {
    expect not is_accepted(version, frames[..last] + [Frame { ..frames[last], kind: :last_events }])
  }

  expect not is_accepted(version, frames[..piece + 1] + [frames[frames.size - 1]])
}

// Each text is a copy of the last, so it costs a fraction of a byte.
test "a short frame can't make the decoder spell more text than an encoder's frame holds" {
  var state = State<u8, WritingCode>.new(Capacities {}, WritingCode()), writer = Writer()
  text = "é".repeat(max_piece_size / 2)
  state.event_counts.write(edit writer, 50)
  edit model = state.paths.models[root]
  for _ in 0..50 {
    write_op(edit writer, edit model.ops, :string)
    write_text(edit state.speller, edit writer, edit model.spelling(), text)
  }

  var frames = FrameWriter(each(1, 2, 4)), payload = List<u8>(), stream = List<u8>()
  writer.finish(edit payload)
  frames.write(:last_events, payload, edit stream)
  var decoder = Decoder.new(), count = 0
  expect stream.size < 100
  expect decoder.read(stream, _ => count += 1) fails :malformed
  expect count == 3
}

test "version 1 can't wake a table, and only a new text can follow that" {
  (version, next) = (each(1, 2, 4), each(Op.all))
  var state = State<u8, WritingCode>.new(capacities, WritingCode()), writer = Writer()
  state.event_counts.write(edit writer, 1)
  edit model = state.paths.models[root]
  write_op(edit writer, edit model.ops, :recalled)
  model.indexes.write(edit writer, 0)
  write_op(edit writer, edit model.ops, next)
  var digits = Magnitudes()
  is_spelled = next is :string | :spelled_number
  is_numeral = next is :positive | :negative | :rise | :fall
  if is_spelled {
    write_text(edit state.speller, edit writer, edit model.spelling(), "1e3")
  }

  if is_numeral { digits.write(edit writer, 5) }

  var payload = List<u8>()
  writer.finish(edit payload)
  frame = Frame { kind: :last_events, payload }
  expect is_accepted(version, [frame]) == (version > 1 and (is_spelled or is_numeral))
}
