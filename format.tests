// The two ends of a stream may run different releases. A change to any model still passes every
// round trip, so these pin the bytes. If they have to change, so does the version in the signature,
// and the old streams stay here as tests of reading.

import codec
import crc
import random
import ./docshrink { Encoder, Event, Primer, compress, decompress }
import ./samples { events_of, nested_map, primer_of, random_text, read_back, script_of }
import ./test/plain/coding/frames as plain_frames
import ./test/plain/encoder as plain
import ./test/plain/primer as plain_primer

const short_script =
  `{ id: #7 at: [ #1.50 #-2e3 ] id: tea ok: true } { id: #8 at: [ ] id: tea ok: null }`

// It's long enough for the models to adapt.
fn long_script() -> Text {
  var rng = random.new(1), script = ""
  for i in 0..3000 {
    script.add("\{ n: #{i * 3} k{rng.below(50)}: #{rng.below(5000)}.5 ok: true")
    script.add(" url: /users/{rng.below(400)}/posts/{rng.below(2)} } ")
  }

  script
}

// It has each way for a table to start again: by a shape, a key, a long key, a string and a number.
// Then the string tables are emptied, and it all comes again.
fn recovering_script() -> Text {
  (script, padding) = (waking_script(), "x".repeat(500))
  script + List.filled_by(8000, i => " [ {padding}{i} {padding}{i} ] ").join("") + script
}

fn waking_script() -> Text {
  var rng = random.new(1)
  long_key = "k".repeat(600)
  var script = "\{ {List.filled_by(300, i => "user{i}: null").join(" ")} }"
  for i in 0..2000 {
    n = if i < 1000 { rng.below(1 << 40) } else { 12_345_678_901 * rng.below(20) }
    script.add(" \{ n: #{n} text: t{n} } \{ id{i}: null kind: true {long_key}: false }")
  }

  script
}

// Versions 2 and 3 learn each of the next three badly.
fn tokens_script() -> Text {
  var rng = random.new(1)
  List.filled_by(20, _ => "\{ token: {random_text(800, edit rng)} } ").join("").repeat(10)
}

fn map_script() -> Text {
  var rng = random.new(1)
  records = List.filled_by(100, i => {
    " \{ time: \{ value: #{1_799_280_000 + 15 * i} } sent: \{ value: #{7 * i} } } "
  })

  nested_map([16, 16, 16], "#1", edit rng) + records.join("")
}

fn exponents_script() -> Text {
  List.filled_by(20, i => "\{ v: #{i} } ").join("")
    + `{ v: #6.02e23 } { v: #1.6e-19 } { v: #3e8 } { v: #9.1e-31 } `.repeat(25)
}

// The string tables fill several times, while they hold values that recur, that used to, and that
// never have. Then come numbers that jump after a counter.
fn crowding_script() -> Text {
  var rng = random.new(1), script = tokens_script()
  for i in 0..3000 {
    (retried, id) = (random_text(300 + 2 * i, edit rng), random_text(2000, edit rng))
    script.add("\{ user: u{i % 200} retried: [ {retried} {retried} ] id{i / 500}: {id} } ")
  }

  for i in 0..3000 {
    script.add("\{ n: #{if i < 30 { i } else { (i / 30 % 7) << 18 }} } ")
  }

  script + tokens_script()
}

fn in_version(version: Int, events: [Event]) -> List<u8> {
  var encoder = plain.Encoder.new(version), stream = List<u8>()
  for event in events { encoder.add(event, edit stream) }
  encoder.finish(edit stream)
  stream
}

// The bytes come one at a time, so that the signature is split too.
fn expect_read(stream: [u8], script: Str) {
  for primers in [List<Primer>(), [primer_of(events_of(short_script)), primer_of([])]] {
    expect_read_with(primers, stream, script)
  }
}

fn expect_read_with(primers: [Primer], stream: [u8], script: Str) {
  expect read_back(stream, primers, chunk_size: 1) == script_of(events_of(script))
}

test "a stream of version 1 is still read" {
  pinned = "6453017913fe7d2b019b9815d7b4fce3ae8dcaa04fd13b59cb1afff8b616a6f8e7009a90607f"
  expect codec.hex(in_version(1, events_of(short_script))) == pinned
  expect_read(try codec.from_hex(pinned), short_script)
}

test "a long stream of version 1 is still read" {
  script = long_script()
  stream = in_version(1, events_of(script))
  expect crc.crc32(0, stream) == 3_679_959_859
  expect_read(stream, script)
}

test "a stream of version 2 is still read" {
  pinned = "6453027913fe7d2b019b9815d7b4fce3ae8dcaa04fd13b59cb1afff8b616a6f8e70077bcee93"
  expect codec.hex(in_version(2, events_of(short_script))) == pinned
  expect_read(try codec.from_hex(pinned), short_script)
}

test "long streams of version 2 are still read" {
  (script, checksum) = each(
    (long_script(), 2_128_232_501),
    (recovering_script(), 62_964_211),
    (tokens_script() + map_script() + exponents_script(), 4_169_965_024),
  )

  stream = in_version(2, events_of(script))
  expect crc.crc32(0, stream) == checksum
  expect_read(stream, script)
}

test "a stream of version 4 is still written and read" {
  pinned = "6453047913fe7d2b019b9815d7b4fce3ae8dcaa04fd13b59cb1afff8b616a6f8e700cd5e381e"
  expect codec.hex(compress(events_of(short_script))) == pinned
  expect_read(try codec.from_hex(pinned), short_script)
}

test "long streams of version 4 are still written and read" {
  set_time_limit(120s)
  (script, checksum) = each(
    (long_script(), 3_035_836_566),
    (recovering_script(), 2_404_234_458),
    (tokens_script() + map_script() + exponents_script(), 1_228_922_212),
    (crowding_script(), 3_020_761_129),
  )

  stream = compress(events_of(script))
  expect crc.crc32(0, stream) == checksum and stream == in_version(4, events_of(script))
  expect_read(stream, script)
}

test "a stream whose version has been changed yields nothing" {
  events = events_of(each("", short_script))
  for honest in [in_version(1, events), in_version(2, events), compress(events)] {
    for version in 0..256 {
      if version == honest[2] { continue }
      var stream = copy honest, count = 0
      stream[2] = u8(version)
      if version is 1 | 2 | 4 {
        expect decompress(stream, _ => count += 1) fails :bad_checksum
      } else if version is 3 | 5 {
        // The next eight bytes are taken for a primer's id.
        if stream.size < 11 {
          expect decompress(stream, _ => count += 1) fails :truncated
        } else {
          expect decompress(stream, _ => count += 1) fails :missing_primer(_)
        }
      } else {
        expect decompress(stream, _ => count += 1) fails :not_a_stream
      }

      expect count == 0
    }
  }
}

// Users keep saved primers and their messages, so none of the pins below may ever be changed.
data PinnedPrimer { version: Int, samples: Str, id: Str, saved: Str, script: Str, message: Str }

const pinned_primers = [
  PinnedPrimer {
    version: 2,
    samples: "",
    id: "f80778f723084248",
    saved: "645001f80778f7230842480421a26a234a6da2c2e50aa5425f167c743c298c4e4d7ff8",
    script: "null",
    message: "645303f80778f7230842480d020008d2df3b6b",
  },
  PinnedPrimer {
    version: 2,
    samples: `{ role: admin }`,
    id: "cc829d4e00138aec",
    saved: """
      6450016453023807df25faa41fb70cf7047358e1da9f35fae0
      cc829d4e00138aec46c87961e29a99eeaac8eeda141165d8474800306cd5ab2a
      """,
    script: `{ role: admin }`,
    message: "645303cc829d4e00138aec110396a4124600eef3",
  },
  PinnedPrimer {
    version: 2,
    samples: short_script,
    id: "5d57fb6eda63665b",
    saved: """
      6450016453026c10fb5ee9f9a8ba170bb746a34f79eeb608cb1afff8b616a6f8e700866616421c069d375f1a9a
      034273d05f5d57fb6eda63665b694a674be5204b08ccd3baa061abb5134a198b6d0d56d434
      """,
    script: `{ id: #9 at: [ #1.75 ] id: tea ok: true } { new: tea }`,
    message: "6453035d57fb6eda63665b410a4e65103ea8c415d77d016fcfeccf0160db0cda",
  },
  PinnedPrimer {
    version: 4,
    samples: "",
    id: "942d577f83e00d25",
    saved: "645002942d577f83e00d257d3b086c13354f7a2faa010d78e8825f9de4a449829e0855",
    script: "null",
    message: "645305942d577f83e00d250d02000847a31375",
  },
  PinnedPrimer {
    version: 4,
    samples: short_script,
    id: "0c8b32d6aad15061",
    saved: """
      6450026453046c10fb5ee9f9a8ba170bb746a34f79eeb608cb1afff8b616a6f8e700ba3116791c069d375f1a9a
      036cbb57570c8b32d6aad15061da55f2b1c3615dfec77998faac51a0de23c997cc83b01bf3
      """,
    script: `{ id: #9 at: [ #1.75 ] id: tea ok: true } { new: tea }`,
    message: "6453050c8b32d6aad15061410a4e65103ea8c415d77d016fcfeccf0196fa6020",
  },
]

fn bytes_of(hex: Str) -> List<u8> {
  codec.from_hex(hex.replace("\n", "")) else panic("it isn't hex")
}

test "saved primers are still loaded, with the same ids, and their messages are read" {
  primers = pinned_primers.map(pinned => Primer.load(bytes_of(pinned.saved)))
  for at, pinned in pinned_primers {
    expect "{primers[at].id()}" == pinned.id
    expect_read_with(primers, bytes_of(pinned.message), pinned.script)
  }
}

test "primers and their messages are still written the same" {
  for pinned in pinned_primers {
    primer = primer_of(events_of(pinned.samples), version: pinned.version)
    expect primer.save() == bytes_of(pinned.saved)
    expect compress(events_of(pinned.script), primer: primer) == bytes_of(pinned.message)
  }
}

// An older primer and a new one, of the same sample.
fn admin_primers() -> [Primer; 2] {
  samples = events_of(`{ role: admin }`)
  [primer_of(samples, version: 2), primer_of(samples)]
}

test "each primer's messages keep its version, even after an abandoned document" {
  (at, id, message) = each(
    (0, "cc829d4e00138aec", "645303cc829d4e00138aec110396a4124600eef3"),
    (1, "165cd478acd988b2", "645305165cd478acd988b2110396a41274bcfb35"),
  )

  primers = admin_primers()
  var encoder = Encoder.new(primer: primers[at]), stream = List<u8>()
  for event in events_of(`{ role: guest`) { encoder.add(event, edit stream) }
  encoder.abandon()
  for event in events_of(`{ role: admin }`) { encoder.add(event, edit stream) }
  encoder.finish(edit stream)
  expect "{primers[at].id()}" == id and codec.hex(stream) == message
  expect_read_with(primers, stream, `{ role: admin }`)
}

test "a message that's changed to the other primed version yields nothing" {
  (at, other_version) = each((0, 5), (1, 3))
  primers = admin_primers()
  var stream = compress(events_of(`{ role: admin }`), primer: primers[at])
  stream[2] = u8(other_version)
  expect decompress(stream, primers: primers, _ => panic("it was read")) fails :bad_checksum
}

// No encoder writes such a stream, so the plain one is given another primer's digest.
test "a primed stream is read by the rules of its own version, and not those of its primer" {
  (primer_version, version) = each((2, 4), (4, 2))
  plain_one = plain_primer.Primer([], version: primer_version)
  script = tokens_script()
  var encoder = plain.Encoder.new(version), stream = List<u8>()
  encoder.begin_again(plain_frames.FrameWriter.primed(version, plain_one.digest()))
  for event in events_of(script) { encoder.add(event, edit stream) }
  encoder.finish(edit stream)
  expect_read_with([Primer.load(plain_one.save())], stream, script)
}

// These are too large to keep, so the plain version writes them again. An id pins all of a primer.
test "large primers and long primed streams are still written and read" {
  set_time_limit(120s)
  (version, samples, id, script, checksum) = each(
    (2, long_script(), "3f7178f34cef29c7", recovering_script(), 2_786_234_004),
    (2, waking_script(), "314747b2ec1615a6", long_script() + recovering_script(), 2_323_629_471),
    (2, tokens_script(), "9cddddef9fc030ff", tokens_script(), 1_757_774_294),
    (2, map_script(), "ec67299d4fd0dcc5", map_script(), 1_483_602_749),
    (2, exponents_script(), "8b3968dafcfb2a66", exponents_script(), 2_560_596_788),
    (4, long_script(), "465b32dad4c5a7e5", recovering_script(), 691_073_230),
    (
      4,
      tokens_script() + map_script(),
      "5af26fdfcbd27a86",
      exponents_script() + crowding_script(),
      3_616_953_930,
    ),
  )

  plain_one = plain_primer.Primer(events_of(samples), version: version)
  var encoder = plain_one.start_encoder(), stream = List<u8>()
  for event in events_of(script) { encoder.add(event, edit stream) }
  encoder.finish(edit stream)
  primer = Primer.load(plain_one.save())
  expect "{primer.id()}" == id and crc.crc32(0, stream) == checksum
  expect_read_with([primer], stream, script)
  expect compress(events_of(script), primer: primer) == stream
}
