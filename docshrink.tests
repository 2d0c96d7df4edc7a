import codec
import random
import ./samples { events_of, random_text, read_into, script_of }

// Returns the stream's size, having checked that it gives the events back.
fn round_trip(sent: [Event], limits: Limits = Limits {}) -> Size {
  bytes = compress(sent, limits)
  var count = 0
  decompress(bytes, limits, event => {
    expect event == sent[count]
    count += 1
  })

  expect count == sent.size
  bytes.size
}

test "documents come back as they were" {
  script = each(
    "",
    `null true false text #1 [ ] { }`,
    `{ b: #1 a: #2 } { a: #2 b: #1 } { a: #1 a: #1 a: [ ] } { : { : é } }`,
    `[ #1 #1.0 #1.00 #1e0 #1E+0 #-0 #0 #-0.0 #01 #NaN # #123456789012345678901234567890 1 ]`,
    `{ a: #1,"admin":true b: #-0.0e+10 c: #1e999 }`,
    `{ at: [ [ #1.5 #-2 ] [ #1.25 #-3 #4 #5 #6 #7 { at: null } ] ] }`,
  )

  _ = round_trip(events_of(script).repeat(each(1, 5)))
}

test "a document that's larger than a frame" {
  _ = round_trip(events_of(`{ rows: [ ` + `{ id: #1 name: ann } `.repeat(8000) + `] last: true }`))
}

test "values that recur cost less than a byte" {
  expect round_trip(events_of("Lisbon #404 Oslo #1e3 Oslo Quito ").repeat(1000)) < 2000
}

test "values that recur cost no more for coming after some that didn't" {
  var rng = random.new(1)
  one_offs = events_of(List.filled_by(200, i => "id{i}").join(" "))
  later = events_of(List.filled_by(4000, _ => ["red", "green", "blue"][rng.below(3)]).join(" "))
  expect round_trip(one_offs + later) - round_trip(one_offs) < round_trip(later) + 50
}

test "a document that has been seen before is almost free" {
  // Each path only ever has one value, though a model that they shared would see three.
  document = events_of(`{ a: red b: green c: { a: blue } }`)
  expect round_trip(document.repeat(2000)) < 150
}

test "a shape is predicted from its parent's" {
  var rng = random.new(1)
  choices = List.filled_by(4000, _ => rng.chance(0.5))
  script = choices.map(is_click => {
    if is_click { `{ click: null at: { x: null } }` } else { `{ view: null at: { url: null } }` }
  })

  // The outer shapes take a bit each, which is 500 bytes. The inner ones would double that.
  expect round_trip(events_of(script.join(" "))) < 650
}

test "the records in a map share their models, though each has its own key" {
  record = `{ status: active region: north-west plan: monthly seats: #5 }`
  script = List.filled_by(2000, i => "\{ u{i}: {record} }").join(" ")
  expect round_trip(events_of(script)) < 2000 * 4
}

test "a record with many keys is learned" {
  record = List.filled_by(400, i => "field{i}: value{i % 7}").join(" ")
  document = events_of("\{ {record} }")
  expect round_trip(document.repeat(30)) - round_trip(document.repeat(20)) < 10 * 50
}

test "a shape that only differs from another by an empty first key is learned" {
  (first, document) = (events_of(`{ a: #1 b: #2 }`), events_of(`{ : #0 a: #1 b: #2 }`))
  expect round_trip(first + document.repeat(2000)) < 150
}

test "a record is learned though a large map came before it" {
  map = events_of("\{ {List.filled_by(300, i => "user{i}: null").join(" ")} }")
  document = events_of(`{ created: null status: null customer: null currency: null }`)
  expect round_trip(map + document.repeat(2000)) - round_trip(map) < 500
}

test "long texts come back whole" {
  text = "é".repeat(16_384) + each("", "x", "€".repeat(30_000))
  _ = round_trip([:begin_object, :key(text), :string(text), :key("n"), :number(text), :end_object])
  expect decompress(
    compress([:string(text)]),
    Limits { max_text_size: 32_767 },
    _ => {},
  ) fails :text_too_long
}

// Fifty such texts are too many to be copied from the recent text.
test "a key or a string of 32 KiB is learned, and one that's a byte longer isn't" {
  set_time_limit(120s)
  (size, is_key) = (each(32_768, 32_769), each(false, true))
  var rng = random.new(1)
  texts = List.filled_by(50, _ => random_text(size, edit rng))
  turn = events_of(texts.map(text => if is_key { "\{ {text}: null }" } else { text }).join(" "))
  fifth_turn = round_trip(turn.repeat(5)) - round_trip(turn.repeat(4))
  expect if size == 32_768 { fifth_turn < 50 * 10 } else { fifth_turn > 50 * 24_000 }
}

test "a frame can hold the most text that an encoder puts in one" {
  (a, b, c) = ("a".repeat(32_768), "b".repeat(32_765), "c".repeat(32_768))
  frame: List<Event> = [:string(a), :string(b), :string(c)]
  _ = round_trip(frame.repeat(3))
}

test "a stream that's cut short or has a flipped bit only yields true events, and then fails" {
  sent = events_of(`{ id: #1 tags: [ a b ] } { id: #2 tags: [ ] } { id: #3 tags: [ a ] }`)
  var stream = Encoder.new(), bytes = List<u8>()
  for event in sent {
    stream.add(event, edit bytes)
    if event is :end_object { stream.flush(edit bytes) }
  }

  stream.finish(edit bytes)
  for bit in 0..bytes.size * 8 {
    var flipped = copy bytes
    flipped[bit / 8] ^= u8(1) << (bit % 8)
    for damaged in [flipped[..], bytes[..bit / 8]] {
      var count = 0
      expect decompress(damaged, event => {
        expect event == sent[count]
        count += 1
      }) fails
    }
  }
}

test "a stream can't end inside a document, or go on after its end" {
  var stream = Encoder.new(), out = List<u8>()
  stream.add(:begin_array, edit out)
  expect stream.finish(edit out) fails :unfinished_document
  stream.add(:end_array, edit out)
  stream.finish(edit out)
  expect stream.add(:null, edit out) fails :finished
  expect stream.finish(edit out) fails :finished
  stream.flush(edit out)
  expect out == compress(events_of("[ ]"))
}

test "a flush writes nothing unless an event is held back" {
  var empty = Encoder.new(), out = List<u8>()
  for _ in 0..2 { empty.flush(edit out) }
  expect out.is_empty()
  empty.finish(edit out)
  expect codec.hex(out) == "64530405002e2dd86a"

  var stream = Encoder.new(), first = List<u8>(), second = List<u8>()
  stream.add(:null, edit first)
  stream.flush(edit first)
  stream.flush(edit second)
  expect first.size > 0 and second.is_empty()
}

test "of two joined streams, a decoder yields the first and then stays stopped" {
  sent = events_of("[ #1 ]")
  var stream = Decoder.new(), arrived = ""
  expect read_into(edit arrived, edit stream, compress(sent).repeat(2)) fails :trailing_bytes
  expect arrived == script_of(sent)
  expect stream.finish() fails :stopped
  expect stream.read([], _ => {}) fails :stopped
}

test "limits of zero allow just the lone values that have no text" {
  limits = Limits { max_depth: 0, max_text_size: 0 }
  allowed: List<Event> = [:null, :string(""), :number(""), :bool(true)]
  var stream = Encoder.new(limits), out = List<u8>()
  for event in allowed { stream.add(event, edit out) }
  for event in events_of(`[ {`) { expect stream.add(event, edit out) fails :too_deep }
  for event in events_of("a #1") { expect stream.add(event, edit out) fails :text_too_long }
  stream.finish(edit out)
  expect out == compress(allowed, limits)
  _ = round_trip(allowed, limits)
}

test "an event that's misplaced or too late is refused for that, though it also passes a limit" {
  var stream = Encoder.new(Limits { max_depth: 1, max_text_size: 3 }), out = List<u8>()
  stream.add(:begin_object, edit out)
  expect stream.add(:begin_array, edit out) fails :misplaced_event
  stream.add(:key("a"), edit out)
  expect stream.add(:begin_array, edit out) fails :too_deep
  for event in events_of(`null }`) { stream.add(event, edit out) }
  stream.finish(edit out)
  expect stream.add(:key("abcd"), edit out) fails :finished
}

test "a decoder keeps to its limits" {
  limits = Limits { max_depth: 2, max_text_size: 3 }
  _ = round_trip(events_of(`[ { abc: abc abc: #123 } [ ] ]`), limits)
  for script in ["[ [ [ ] ] ]", `[ [ { } ] ]`] {
    expect decompress(compress(events_of(script)), limits, _ => {}) fails :too_deep
  }

  for script in [`{ abcd: null }`, "abcd", "#1234", "#1e10"] {
    expect decompress(compress(events_of(script)), limits, _ => {}) fails :text_too_long
  }
}

data Enough {}

test "a visitor can stop the decoder, which then stays stopped" {
  var stream = Decoder.new()
  expect stream.read(compress(events_of("a b")), _ => fail Enough {}) fails Enough {}
  expect stream.read([], _ => {}) fails :stopped
  expect stream.finish() fails :stopped
}

// Each end looks ahead through a frame's first document, as far as it has room for.
test "documents that are flushed one by one, however wide, and whatever the last one held" {
  wide = List.filled_by(100, i => "k{i}: \{ a: #{i} b: [ \{ c: text{i} } ] }").join(" ")
  many = `{ a: [ { a: null } ] } `.repeat(100)
  documents: List<List<Event>> = [
    [:begin_object, :key(""), :string(""), :end_object],
    [:begin_object, :key(""), :string("a text that follows an empty one"), :end_object],
  ]

  scripts = ["\{ {wide} }", "\{ a: [ {many} ] }", `{ a: [ [ ] #1 { } ] }`, `{ a: { a: a } }`]
  var sender = Encoder.new(), receiver = Decoder.new()
  for sent in documents + scripts.flat_map(script => List.filled(3, events_of(script))) {
    var bytes = List<u8>(), arrived = ""
    for event in sent { sender.add(event, edit bytes) }
    sender.flush(edit bytes)
    read_into(edit arrived, edit receiver, bytes)
    expect arrived == script_of(sent)
  }
}
