// Streams that start from a primer.

import tasks
import ./docshrink { DecodeError, Encoder, Event, Limits, Primer, compress, decompress }
import ./samples { events_of, primer_of, read_back, script_of }

const admin = `{ role: admin }`
const guest = `{ role: guest }`

fn primer_for(script: Str) -> Primer { primer_of(events_of(script)) }

fn message(script: Str, primer: Primer) -> List<u8> { compress(events_of(script), primer: primer) }

fn read_nothing(stream: [u8], primers: [Primer]) {
  decompress(stream, primers: primers, _ => panic("it yielded an event"))
}

test "a decoder picks the primer that a message was written with" {
  (a, b) = (primer_for(admin), primer_for(guest))
  primers = each([a, b], [b, a], [a, a])
  expect read_back(message(admin, a), primers, each(1, 5, 1000)) == script_of(events_of(admin))
}

test "without its primer, a message yields nothing and names the one that it needs" {
  (a, b) = (primer_for(admin), primer_for(guest))
  for primers in [List<Primer>(), [b]] {
    expect read_nothing(message(admin, a), primers) fails :missing_primer(id) and id == a.id()
  }
}

test "a message whose id is changed to another primer's yields nothing" {
  (a, b) = (primer_for(admin), primer_for(guest))
  var stream = message(admin, a)
  stream[3..11].copy_from(b.id().number.be_bytes())
  expect read_nothing(stream, [a, b]) fails :bad_checksum
}

test "a message that has a flipped bit, is cut short or goes on fails" {
  (a, b) = (primer_for(admin), primer_for(guest))
  stream = message(admin, a)
  for bit in 0..stream.size * 8 {
    var flipped = copy stream
    flipped[bit / 8] ^= u8(1) << (bit % 8)
    expect read_nothing(flipped, [a, b]) fails
    expect read_nothing(stream[..bit / 8], [a, b]) fails :truncated
  }

  expect read_back(stream + [0], [a]) fails :trailing_bytes
}

test "a primed stream holds any documents, and never the samples" {
  primer = primer_for(each("", admin, `{ id: #1 id: x } [ #1 #2 ] text`))
  script = each("", guest, `{ id: #-0.0e+10 id: x : [ ] }`, "{admin} null {"long".repeat(20_000)}")
  expect read_back(message(script, primer), [primer]) == script_of(events_of(script))
}

test "what the samples had costs a message next to nothing, and the rest is learned" {
  record = `{ status: active region: north-west plan: monthly seats: #5 }`
  primer = primer_for("{record} ".repeat(50))

  // The signature, the id and a frame with nothing in it take 17 bytes.
  expect message(record, primer).size < 20
  expect message(`{ created: never currency: euros } `.repeat(2000), primer).size < 200
}

fn numbered(n: Int) -> Text { "\{ id: #{n} user: u{n % 7} k{n % 5}: [ text-{n} ] }" }

test "messages don't depend on each other, though they use one primer at once" {
  primer = primer_for(List.filled_by(30, n => numbered(n)).join(" "))
  scripts = List.filled_by(8, n => "{numbered(100 + n)} {numbered(200 + n % 2)}")
  alone = scripts.map(script => message(script, Primer.load(primer.save())))
  together = tasks.map(scripts.reversed(), script => {
    var encoder = Encoder.new(primer: primer), stream = List<u8>()
    for event in events_of(script) {
      encoder.add(event, edit stream)
      _ = tasks.sleep(1ms)
    }

    encoder.finish(edit stream)
    expect read_back(stream, [primer]) == script_of(events_of(script))
    stream
  })

  expect together.reversed() == alone
}

// Returns what a decoder with these limits yields, and then how it fails.
fn outcome(stream: [u8], limits: Limits, primers: [Primer]) -> Text {
  var arrived = ""
  decompress(stream, limits, primers, event => arrived.add(script_of([event]))) catch e {
    arrived.add("{e}")
  }

  arrived
}

const deep_and_long = `{ a: [ [ [ #1 ] ] ] s: 0123456789abcdef } `
const low_limits = Limits { max_depth: 1, max_text_size: 8 }

test "a decoder's limits apply to a message, and not to the samples" {
  primer = primer_for(deep_and_long.repeat(50))
  short = message(`{ s: ok }`, primer)
  expect outcome(short, low_limits, [primer]) == script_of(events_of(`{ s: ok }`))

  long = message(`{ s: 0123456789abcdef }`, primer)
  expect outcome(long, low_limits, [primer])
    == script_of(events_of(`{ s:`)) + "{DecodeError.text_too_long}"
}

test "an encoder's limits apply to a message, and not to the samples" {
  primer = primer_for(deep_and_long.repeat(50))
  expect compress(events_of(`{ s: ok }`), low_limits, primer) == message(`{ s: ok }`, primer)
  expect compress(events_of(`{ s: 0123456789abcdef }`), low_limits, primer) fails :text_too_long
  expect compress(events_of(`{ a: [ ] }`), low_limits, primer) fails :too_deep
}

test "the limits that a primer was made with don't hold back its messages" {
  primer = primer_of(events_of(`{ s: ok }`), low_limits)
  expect read_back(message(deep_and_long, primer), [primer]) == script_of(events_of(deep_and_long))
}

test "a key or a value that comes from the primer meets the limits just as it would without one" {
  primer = primer_for(`{ a: [ { } ] long: #12345 } { a: text } #1e+100 string `.repeat(each(1, 20)))
  script = each(
    `{ a: [ { } ] long: #12345 }`,  // The shape is the primer's.
    `{ long: null }`,               // The key is, in a new shape.
    `{ a: text }`,
    "#1e+100 string",
    "string",
  )

  (primed, unprimed) = (message(script, primer), compress(events_of(script)))
  for max_depth in 0..=3 {
    for max_text_size in 0..=6 {
      limits = Limits { max_depth, max_text_size }
      expect outcome(primed, limits, [primer]) == outcome(unprimed, limits, [])
    }
  }
}
