// Documents that the writer abandons.

import ./docshrink { Decoder, Encoder, Event, Limits, compress }
import ./samples { events_of, primer_of, read_back, read_into, script_of }

type Stream { encoder: Encoder = Encoder.new(), bytes: List<u8> = [] }

fn Stream.add_all(edit self, events: [Event]) {
  for event in events { @encoder.add(event, edit @bytes) }
}

fn Stream.add(edit self, script: Str) { @add_all(events_of(script)) }

fn Stream.flush(edit self) { @encoder.flush(edit @bytes) }

fn Stream.finish(edit self) -> List<u8> {
  @encoder.finish(edit @bytes)
  @bytes
}

// Finishes the stream, which has to be the plain one of these documents, and give them back.
fn Stream.expect_only(edit self, script: Str) {
  events = events_of(script)
  expect @finish() == compress(events)
  expect read_back(@bytes) == script_of(events)
}

test "the documents before and after an abandoned one are kept" {
  var stream = Stream {}
  stream.add(`{ id: #1 } { id: #2 items: [ { sku: A7`)
  stream.encoder.abandon()
  stream.add(`{ id: #3 }`)
  stream.expect_only(`{ id: #1 } { id: #3 }`)
}

test "a document can be abandoned after any event but its last" {
  script = `{ a: [ #1 { b: null } ] a: x }`
  count = each(1..=12)
  var stream = Stream {}
  stream.add_all(events_of(script)[..count])
  stream.encoder.abandon()
  stream.add(`{ a: x }`)
  stream.expect_only(if count == 12 { script + ` { a: x }` } else { `{ a: x }` })
}

test "abandoning does nothing between documents, and is refused after the end" {
  var stream = Stream {}
  stream.encoder.abandon()
  stream.add("kept")
  stream.encoder.abandon()
  stream.add("[")
  stream.encoder.abandon()
  stream.encoder.abandon()
  stream.expect_only("kept")
  expect stream.encoder.abandon() fails :finished
}

test "a stream can end once its unfinished document is abandoned" {
  var stream = Stream {}
  stream.add(`{ a:`)
  expect stream.finish() fails :unfinished_document
  stream.encoder.abandon()
  stream.expect_only("")
}

test "abandoning closes every container, and keeps the limits" {
  var stream = Stream { encoder: Encoder.new(Limits { max_depth: 2 }) }
  stream.add("[ [")
  expect stream.add("[") fails :too_deep
  stream.encoder.abandon()
  expect stream.add("]") fails :misplaced_event
  stream.add("[ [ #1.50")
  expect stream.add("[") fails :too_deep
  stream.add("] ]")
  stream.expect_only("[ [ #1.50 ] ]")
}

test "a primed stream can abandon a document" {
  admin = events_of(`{ role: admin }`)
  primer = primer_of(admin)
  var stream = Stream { encoder: Encoder.new(primer: primer) }
  stream.add(`{ role: guest`)
  stream.encoder.abandon()
  stream.add_all(admin)
  expect stream.finish() == compress(admin, primer: primer)
  expect read_back(stream.bytes, [primer]) == script_of(admin)
}

test "a document that's partly written can't be abandoned, and can still be completed" {
  var stream = Stream {}
  stream.add(`{ id: #1 } { rows: [`)
  match each("flush", "long text", "many events") {
    "flush" => stream.flush()
    "long text" => stream.add("x".repeat(32_769))
    else => stream.add("null ".repeat(140_000))
  }

  stream.add(each("", "[ [ [ ] ] ] [ ]"))
  var untouched = copy stream
  expect stream.encoder.abandon() fails :partly_written

  // Containers that begin later don't hide that the document began earlier.
  stream.add("[ [")
  expect stream.encoder.abandon() fails :partly_written
  stream.add(`] ] ] } { id: #3`)
  stream.encoder.abandon()
  untouched.add(`[ [ ] ] ] }`)
  expect stream.finish() == untouched.finish()
}

// Returns a stream whose frame will be full after this many more events and bytes of text, and the
// documents that it has.
fn nearly_full(room: Int) -> (Stream, Text) {
  script = "{"a".repeat(32_767)} {"b".repeat(32_767 - room)} "
  var stream = Stream {}
  stream.add(script)
  expect stream.bytes.is_empty()
  (stream, script)
}

test "a small document can be abandoned wherever a frame ends" {
  events = events_of(`{ a: [ #1 { b: null } ] a: longer-than-8`)
  (start, earlier) = nearly_full(each(1..30))
  for count in 1..=events.size {
    var stream = copy start
    stream.add_all(events[..count])
    stream.encoder.abandon()
    stream.add(`{ a: another-long-one }`)
    stream.expect_only(earlier + `{ a: another-long-one }`)
  }
}

test "the largest document that's promised can be abandoned wherever it begins" {
  (start, earlier) = each((Stream {}, ""), nearly_full(1), nearly_full(30_000))
  var stream = copy start
  stream.add("[ " + each("null ".repeat(65_534), "{"c".repeat(32_768)} {"d".repeat(32_764)}"))
  stream.encoder.abandon()
  stream.expect_only(earlier)
}

test "a frame that waits is written by its document's last event, or by a flush" {
  (start, earlier) = nearly_full(2)
  (opening, closing) = each((`{ a: [ ]`, `}`), (`[ { }`, "]"))
  var stream = copy start, flushed = copy start
  stream.add(opening)
  expect stream.bytes.is_empty()
  stream.add(closing)
  expect stream.bytes.size > 0

  flushed.add(opening)
  flushed.flush()
  expect flushed.encoder.abandon() fails :partly_written
  var decoder = Decoder.new(), arrived = ""
  read_into(edit arrived, edit decoder, flushed.bytes)
  expect decoder.finish() fails :truncated
  expect arrived == script_of(events_of(earlier + opening))
}

test "no document is held back once its events and their text add up to 163,840" {
  // Its first frame is as large as one can be, and the second is one event short of full.
  var stream = Stream {}
  stream.add("null [ {"null ".repeat(65_533)} {"x".repeat(32_768)} {"null ".repeat(65_535)}")
  expect stream.bytes.is_empty()
  stream.add("null")
  expect stream.encoder.abandon() fails :partly_written
}
