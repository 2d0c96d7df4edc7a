// A checksum only stops accidents. These tests change what's inside a stream's frames and then mend
// the checksums, as an attacker would, so that the damage reaches the decoder's models.

import random
import ./coding/byte_code { WritingCode }
import ./coding/coder { Writer }
import ./coding/magnitudes { Magnitudes }
import ./coding/versions { current_rules }
import ./decoder { Decoder }
import ./events { Limits }
import ./model/ops { Op, write_op }
import ./model/paths { root }
import ./model/speller { max_piece_size, write_text }
import ./model/state { Capacities, State }
import ./samples { events_of, is_well_nested, outline_of, plain_capacities, primer_of, script_of }
import ./test/helpers/forgery { Damage, Frame, bytes_of, damage, frames_of }
import ./test/plain/coding/frames { FrameReader, FrameWriter }
import ./test/plain/decoder as plain
import ./test/plain/encoder { Encoder }
import ./test/plain/primer as plain_primer

const usual_limits = Limits { max_depth: 4, max_text_size: 60 }

const capacities = Capacities {
  paths: 12,
  shape_bytes: 900,
  string_bytes: 400,
  window: 64,
  frame_weight: 200,
  piece_size: 24,
}

// A primer's samples. They're deeper than the limit, and have texts that pass a low one.
const sample_script = `{ id: #7 at: [ [ [ [ [ ] ] ] ] ] } { id: #8 url: /päth/1/päth/päth } `
  + "\{ {"key".repeat(7)}: {"text".repeat(6)} } lone lone lone"

// A kind of stream. If it's primed, `version` is that of its primer's samples.
data Format { version: Int, is_primed: Bool = false }

const unprimed_formats = [1, 2, 4].map(version => Format { version })
const primed_formats = [2, 4].map(version => Format { version, is_primed: true })
const formats = unprimed_formats + primed_formats

fn Format.plain_primer(self) -> plain_primer.Primer? {
  if not @is_primed { return none }
  plain_primer.Primer(events_of(sample_script), plain_capacities(capacities), @version)
}

// It has every kind of value, and fills every table.
fn honest_frames(format: Format) -> List<Frame> {
  var encoder = Encoder.sized(usual_limits, plain_capacities(capacities), format.version)
  var reader = FrameReader(), stream = List<u8>()
  if format.plain_primer() is some(primer) {
    encoder = primer.start_encoder()
    reader = FrameReader.primed(format.version, primer.digest())
  }

  for i in 0..12 {
    script = "\{ id: #{1000 + i} at: [ #1.5 #-{i}.25 #1e{i} ] url: /päth/{i % 3}/päth/päth"
      + " k{i % 5}: \{ ok: true no: false gone: null } note: {"long".repeat(i)}. }"
    for event in events_of(script) { encoder.add(event, edit stream) }
  }

  encoder.finish(edit stream)
  frames_of(stream, reader)
}

// The two decoders, and a writer of frames whose checksums they accept.
data Victim { writer: FrameWriter, decoder: Decoder, plain_decoder: plain.Decoder }

fn Victim.new(format: Format, limits: Limits) -> Victim {
  plain_one = format.plain_primer() else return Victim {
    writer: FrameWriter(format.version),
    decoder: Decoder.sized(limits, capacities),
    plain_decoder: plain.Decoder.sized(limits, plain_capacities(capacities)),
  }

  primer = primer_of(events_of(sample_script), capacities: capacities, version: format.version)
  Victim {
    writer: plain_one.frame_writer(),
    decoder: Decoder.new(limits, [primer]),
    plain_decoder: plain_one.start_decoder(limits),
  }
}

// Returns whether the decoder accepted the stream. Whatever it yields has to be well nested and
// within its limits, even if it goes on to fail. The plain decoder has to yield and fail the same.
fn is_accepted(format: Format, frames: [Frame], limits: Limits = usual_limits) -> Bool {
  var victim = Victim(format, limits)
  stream = bytes_of(frames, edit victim.writer)

  var seen = "", depth = 0, transcript = ""
  victim.decoder.read(stream, event => {
    seen.add(outline_of([event]))
    transcript.add(script_of([event]))
    depth += Int(event is :begin_object | :begin_array) - Int(event is :end_object | :end_array)
    expect depth <= limits.max_depth and (event.text()?.size else 0) <= limits.max_text_size
  }) catch e {
    transcript.add("{e}")
  }

  expect transcript == plain_transcript(edit victim.plain_decoder, stream)
  expect is_well_nested(seen)
  victim.decoder.finish() catch _ { return false }
  expect depth == 0
  true
}

fn plain_transcript(edit decoder: plain.Decoder, stream: [u8]) -> Text {
  var transcript = ""
  decoder.read(stream, event => transcript.add(script_of([event]))) catch e {
    transcript.add("{e}")
  }

  transcript
}

test "the honest stream is accepted" {
  format = each(formats)
  expect is_accepted(format, honest_frames(format))
}

const damages: [Damage] = [:cut_short, :new_ending(200), :any_kind, :swap_any_two, :flipped_bit]

test "changed payloads can't crash the decoder or break its promises" (seed: u32) {
  var rng = random.new(seed)
  format = each(formats)
  honest = honest_frames(format)
  for _ in 0..30 {
    var frames = copy honest
    damage(edit frames, rng.below(honest.size), damages, edit rng)
    _ = is_accepted(format, frames)
  }
}

test "a made-up payload can't crash the decoder or break its promises" (
  payload: List<u8>,
  after: u8,
) {
  format = each(formats)
  honest = honest_frames(format)
  _ = is_accepted(format, honest.first_items(after) + [Frame { kind: :events, payload }])
}

test "a made-up payload can't get at a primer's texts that pass the limit" (payload: List<u8>) {
  frame = Frame { kind: :events, payload }
  _ = is_accepted(each(primed_formats), [frame], Limits {
    max_depth: 2,
    max_text_size: each(0, 2, 20),
  })
}

test "a stream can't end inside a document, or between a long text and its event" {
  format = each(formats)
  frames = honest_frames(format)
  piece = frames.find_where(frame => frame.kind is :text_piece) else panic("there's a long text")
  for last in [0, piece - 1] {
    expect not is_accepted(format, frames[..last] + [Frame { ..frames[last], kind: :last_events }])
  }

  expect not is_accepted(format, frames[..piece + 1] + [frames[frames.size - 1]])
}

// Each text is a copy of the last, so it costs a fraction of a byte.
test "a short frame can't make the decoder spell more text than an encoder's frame holds" {
  var state = State<u8, WritingCode>.new(Capacities {}, current_rules, WritingCode())
  var writer = Writer()
  text = "é".repeat(max_piece_size / 2)
  state.event_counts.write(edit writer, 50)
  edit model = state.paths.models[root]
  for _ in 0..50 {
    write_op(edit writer, edit model.ops, :string)
    write_text(edit state.speller, edit writer, edit model.spelling(), text)
  }

  var frames = FrameWriter(each(1, 2, 4)), payload = List<u8>(), stream = List<u8>()
  writer.finish(edit payload)
  frames.write(:last_events, payload, edit stream)
  var decoder = Decoder.new(), count = 0
  expect stream.size < 100
  expect decoder.read(stream, _ => count += 1) fails :malformed
  expect count == 3
}

test "version 1 can't wake a table, and only a new text can follow that" {
  (version, next) = (each(1, 2, 4), each(Op.all))
  var state = State<u8, WritingCode>.new(capacities, current_rules, WritingCode())
  var writer = Writer()
  state.event_counts.write(edit writer, 1)
  edit model = state.paths.models[root]
  write_op(edit writer, edit model.ops, :recalled)
  model.indexes.write(edit writer, 0)
  write_op(edit writer, edit model.ops, next)
  var digits = Magnitudes()
  is_spelled = next is :string | :spelled_number
  is_numeral = next is :positive | :negative | :rise | :fall
  if is_spelled {
    write_text(edit state.speller, edit writer, edit model.spelling(), "1e3")
  }

  if is_numeral { digits.write(edit writer, 5) }

  var payload = List<u8>()
  writer.finish(edit payload)
  frame = Frame { kind: :last_events, payload }
  expect is_accepted(Format { version }, [frame]) == (version > 1 and (is_spelled or is_numeral))
}
