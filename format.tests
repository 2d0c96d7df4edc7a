// The two ends of a stream may run different releases. A change to any model still passes every
// round trip, so these pin the bytes. If they have to change, so does the version in the signature,
// and the old streams stay here as tests of reading.

import codec
import crc
import random
import ./docshrink { Decoder, Event, Primer, compress, decompress }
import ./samples { events_of, primer_of, script_of }
import ./test/plain/encoder as plain

const short_script =
  `{ id: #7 at: [ #1.50 #-2e3 ] id: tea ok: true } { id: #8 at: [ ] id: tea ok: null }`

// It's long enough for the models to adapt.
fn long_script() -> Text {
  var rng = random.new(1), script = ""
  for i in 0..3000 {
    script.add("\{ n: #{i * 3} k{rng.below(50)}: #{rng.below(5000)}.5 ok: true")
    script.add(" url: /users/{rng.below(400)}/posts/{rng.below(2)} } ")
  }

  script
}

// It has each way for a table to start again: by a shape, a key, a long key, a string and a number.
// Then the string tables are emptied, and it all comes again.
fn recovering_script() -> Text {
  var rng = random.new(1)
  long_key = "k".repeat(600)
  var script = "\{ {List.filled_by(300, i => "user{i}: null").join(" ")} }"
  for i in 0..2000 {
    n = if i < 1000 { rng.below(1 << 40) } else { 12_345_678_901 * rng.below(20) }
    script.add(" \{ n: #{n} text: t{n} } \{ id{i}: null kind: true {long_key}: false }")
  }

  padding = "x".repeat(500)
  script + List.filled_by(8000, i => " [ {padding}{i} {padding}{i} ] ").join("") + script
}

fn in_version(version: Int, events: [Event]) -> List<u8> {
  var encoder = plain.Encoder.new(version), stream = List<u8>()
  for event in events { encoder.add(event, edit stream) }
  encoder.finish(edit stream)
  stream
}

// The bytes come one at a time, so that the signature is split too.
fn expect_read(stream: [u8], script: Str) {
  for primers in [List<Primer>(), [primer_of(events_of(short_script)), primer_of([])]] {
    expect_read_with(primers, stream, script)
  }
}

fn expect_read_with(primers: [Primer], stream: [u8], script: Str) {
  var decoder = Decoder.new(primers: primers), arrived = ""
  for byte in stream.chunks(1) { decoder.read(byte, event => arrived.add(script_of([event]))) }

  expect decoder.finish() succeeds
  expect arrived == script_of(events_of(script))
}

test "a stream of version 1 is still read" {
  pinned = "6453017913fe7d2b019b9815d7b4fce3ae8dcaa04fd13b59cb1afff8b616a6f8e7009a90607f"
  expect codec.hex(in_version(1, events_of(short_script))) == pinned
  expect_read(try codec.from_hex(pinned), short_script)
}

test "a long stream of version 1 is still read" {
  script = long_script()
  stream = in_version(1, events_of(script))
  expect crc.crc32(0, stream) == 3_679_959_859
  expect_read(stream, script)
}

test "a stream of version 2 is still written and read" {
  pinned = "6453027913fe7d2b019b9815d7b4fce3ae8dcaa04fd13b59cb1afff8b616a6f8e70077bcee93"
  expect codec.hex(compress(events_of(short_script))) == pinned
  expect_read(try codec.from_hex(pinned), short_script)
}

test "long streams of version 2 are still written and read" {
  (script, checksum) = each((long_script(), 2_128_232_501), (recovering_script(), 62_964_211))
  stream = compress(events_of(script))
  expect crc.crc32(0, stream) == checksum and stream == in_version(2, events_of(script))
  expect_read(stream, script)
}

test "a stream whose version has been changed yields nothing" {
  script = each("", short_script)
  for honest in [in_version(1, events_of(script)), compress(events_of(script))] {
    for version in 0..256 {
      if version == honest[2] { continue }
      var stream = copy honest, count = 0
      stream[2] = u8(version)
      if version is 1 | 2 {
        expect decompress(stream, _ => count += 1) fails :bad_checksum
      } else if version == 3 {
        // The next eight bytes are taken for a primer's id.
        if stream.size < 11 {
          expect decompress(stream, _ => count += 1) fails :truncated
        } else {
          expect decompress(stream, _ => count += 1) fails :missing_primer(_)
        }
      } else {
        expect decompress(stream, _ => count += 1) fails :not_a_stream
      }

      expect count == 0
    }
  }
}
