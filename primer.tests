import random
import ./docshrink { compress, decompress }
import ./samples { events_of, primer_of, read_back, rules_for, script_of }
import ./test/helpers/forgery { Damage, Frame, bytes_of, damage, frames_of }
import ./test/plain/coding/frames { FrameReader, FrameWriter }
import ./test/plain/encoder as plain

fn saved_from(script: Str) -> List<u8> { primer_of(events_of(script)).save() }

test "a primer is loaded as it was saved, and its id comes from its samples" {
  scripts = ["", `{ role: admin }`, `{ role: guest }`, `{ role: admin } null`]
  for script in scripts {
    primer = primer_of(events_of(script))
    loaded = Primer.load(primer.save())
    expect loaded.id() == primer.id() and loaded.save() == primer.save()
    for other in scripts {
      expect (primer_of(events_of(other)).id() == primer.id()) == (other == script)
    }
  }
}

test "a primer that has a flipped bit, is cut short or goes on is refused" {
  samples = events_of(each("", `{ role: admin }`, `{ role: admin } [ #1 ]`))
  saved = primer_of(samples, version: each(2, 4)).save()
  for bit in 0..saved.size * 8 {
    var flipped = copy saved
    flipped[bit / 8] ^= u8(1) << (bit % 8)
    for damaged in [flipped[..], saved[..bit / 8]] {
      if bit / 8 < 3 {
        expect Primer.load(damaged) fails :not_a_primer
      } else {
        expect Primer.load(damaged) fails :damaged
      }
    }
  }

  for byte in u8(0)..=255 { expect Primer.load(saved + [byte]) fails :damaged }
}

test "a stream isn't a primer, and a primer isn't a stream" {
  expect Primer.load(compress(events_of(`{ role: admin }`))) fails :not_a_primer
  expect decompress(saved_from(`{ role: admin }`), _ => {}) fails :not_a_stream
}

test "a refused call leaves no trace in the primer" {
  var builder = PrimerBuilder.new(Limits { max_depth: 2, max_text_size: 3 })
  for event in events_of(`{ a: [`) { builder.add(event) }
  expect builder.add(:key("b")) fails :misplaced_event
  expect builder.add(:begin_array) fails :too_deep
  expect builder.add(:string("long")) fails :text_too_long
  builder.add(:end_array)
  expect builder.finish() fails :unfinished_document
  builder.add(:end_object)
  expect builder.finish().save() == saved_from(`{ a: [ ] }`)
  expect builder.add(:null) fails :finished
  expect builder.finish() fails :finished
}

test "samples count up to the first that doesn't fit, and refusals still apply after it" {
  // Each event weighs one, and so does each byte of its text.
  text = "x".repeat(max_weight - 4)
  fitting = events_of("null [ {text} ]")
  var builder = PrimerBuilder.new()
  for event in fitting { builder.add(event) }
  expect not builder.is_full()
  builder.add(:begin_array)
  expect builder.is_full()
  expect builder.add(:key("a")) fails :misplaced_event
  expect builder.finish() fails :unfinished_document
  builder.add(:end_array)
  saved = builder.finish().save()
  expect saved == primer_of(fitting).save() and saved != saved_from("null")
  expect saved_from("null [ {text} null ] true") == saved_from("null")
}

test "a primer that was made with higher limits than the usual ones is loaded" {
  samples = events_of("[ ".repeat(20_000) + "] ".repeat(20_000))
  primer = primer_of(samples, Limits { max_depth: 20_000 })
  expect Primer.load(primer.save()).id() == primer.id() and primer.id() != primer_of([]).id()
}

// A digest only stops accidents, so this makes a good one for any stream.
fn forged(stream: [u8], version: Int = current_rules.version) -> List<u8> {
  content = concat([signature(rules_for(version)), stream])
  concat([content, sha256.sha256(content)])
}

// Returns a stream with no end, which is flushed after each part.
fn flushed(parts: [Str], version: Int = current_rules.version) -> List<u8> {
  var encoder = plain.Encoder.new(version), stream = List<u8>()
  for part in parts {
    for event in events_of(part) { encoder.add(event, edit stream) }
    encoder.flush(edit stream)
  }

  stream
}

test "a stream that a builder wouldn't have written is refused, though its digest is good" {
  honest = flushed([`{ a: #1 }`, `{ a: #2 }`])
  expect forged(honest) == saved_from(`{ a: #1 } { a: #2 }`)
  stream = each(
    flushed([`{ a: #1 } { a: #2 }`]),
    flushed([`{ a: #1`, `}`]),
    flushed([`{ a: #1 }`, `{ a: #2`]),
    flushed(["[ {"x".repeat(40_000)}"]),
    flushed([`{ a: #1 }`], version: 1),
    flushed(["x".repeat(max_weight)]),
    compress(events_of(`{ a: #1 }`)),
    copy honest[..honest.size - 1],
    honest + [0],
  )

  expect Primer.load(forged(stream)) fails :damaged
}

test "a primer's samples have to be in the version that its signature names" {
  (named, used) = (each(2, 4), each(1, 2, 4))
  saved = forged(flushed([`{ a: #1 }`], used), named)
  if named == used {
    expect Primer.load(saved) succeeds
  } else {
    expect Primer.load(saved) fails :damaged
  }
}

test "made-up bytes with a good digest are refused" (ending: List<u8>, kept: u8) {
  honest = flushed([`{ a: #1 }`, `{ a: #2 }`])
  stream = concat([honest.first_items(kept % 50), ending])
  if stream == [] or stream == flushed([`{ a: #1 }`]) or stream == honest {
    expect Primer.load(forged(stream)) succeeds
  } else {
    expect Primer.load(forged(stream)) fails :damaged
  }
}

fn forged_from(frames: [Frame]) -> List<u8> {
  var writer = FrameWriter()
  forged(bytes_of(frames, edit writer))
}

const damages: [Damage] = [
  :new_ending_under(50),
  :any_kind,
  :swap_any_two,
  :flipped_bit,
  :flipped_bit,
]

test "changed samples with good checksums are refused, or else make a primer that works" (
  seed: u32,
) {
  parts = List.filled_by(4, i => "\{ id: #{i}.5 at: [ #1e{i} päth{i % 2} ] k{i % 3}: true }")
  honest = frames_of(flushed(parts.map(part => part[..])), FrameReader())
  sent = events_of(parts.join(" "))
  var rng = random.new(seed)
  for _ in 0..10 {
    var frames = copy honest
    damage(edit frames, rng.below(honest.size), damages, edit rng)
    primer = Primer.load(forged_from(frames)) catch :damaged { continue }
    expect read_back(compress(sent, primer: primer), [primer]) == script_of(sent)
  }
}

test "a primer whose few bytes stand for billions of events is soon refused" {
  var encoder = Encoder.new(), stream = List<u8>()
  encoder.add(:begin_array, edit stream)
  for _ in 0..40_000_000 { encoder.add(:null, edit stream) }

  // By the last frame the odds have settled, so it can be repeated.
  frames = frames_of(stream, FrameReader())
  last = frames[frames.size - 1]
  expect last == frames[frames.size - 2]
  saved = forged_from(frames + List.filled(250_000, last))
  expect saved.size <= max_saved_size
  expect Primer.load(saved) fails :damaged
}

test "the deepest sample that fits is loaded, and a deeper one is refused" {
  depth = max_weight / 2 + each(0, 1)
  var encoder = Encoder.new(Limits { max_depth: depth }), stream = List<u8>()
  for at in 0..2 * depth {
    encoder.add(if at < depth { :begin_array } else { :end_array }, edit stream)
  }

  encoder.flush(edit stream)
  if 2 * depth <= max_weight {
    expect Primer.load(forged(stream)) succeeds
  } else {
    expect Primer.load(forged(stream)) fails :damaged
  }
}

test "a message isn't read with another primer that has the same id" {
  (a, b) = (primer_of(events_of("admin")), primer_of(events_of("guest")))
  var digest = b.digest
  digest[..8].copy_from(a.digest[..8])
  twin = Primer { ..b, digest }
  expect twin.id() == a.id()
  stream = compress(events_of("admin"), primer: a)
  expect decompress(stream, primers: [twin], _ => panic("it was read")) fails :bad_checksum
}
