// An encoder that never learned a shape would still pass every round trip. So these check that an
// object which keeps coming stops paying for its keys, whatever came before it.

import ./docshrink { Decoder, Encoder, Event }
import ./model/strings { max_entry_size, max_string_bytes }
import ./samples { events_of }
import ./test/plain/encoder as plain

// `send` puts all its objects at one path, which is `depth` members down from the top of a
// document.
type Stream {
  depth: Int,
  encoder: Encoder = Encoder.new(),
  plain_encoder: plain.Encoder = plain.Encoder.new(),
  decoder: Decoder = Decoder.new(),
}

// Returns the size of the events, having checked their bytes and what arrives.
fn Stream.send_events(edit self, events: [Event]) -> Size {
  var bytes = List<u8>(), plain_bytes = List<u8>(), count = 0
  for event in events {
    @encoder.add(event, edit bytes)
    @plain_encoder.add(event, edit plain_bytes)
  }

  @encoder.flush(edit bytes)
  @plain_encoder.flush(edit plain_bytes)
  @decoder.read(bytes, event => {
    expect event == events[count]
    count += 1
  })

  expect bytes == plain_bytes and count == events.size
  bytes.size
}

// Sends copies of an object whose values are null, and returns their size.
fn Stream.send(edit self, keys: [Text], copies: Int) -> Size {
  var document = List<Event>()
  for _ in 0..@depth { document.extend([:begin_object, :key("inner")]) }
  document.push(:begin_object)
  for key in keys { document.extend([:key(key), :null]) }
  for _ in 0..=@depth { document.push(:end_object) }
  @send_events(document.repeat(copies))
}

// Whether a batch of these objects comes to cost no more than a flush, which is about ten bytes.
// Spelling even one key in each would double that.
fn Stream.learns(edit self, keys: [Text]) -> Bool {
  for _ in 0..30 {
    if @send(keys, copies: 50) <= 12 { return true }
  }

  false
}

test "every short list of keys is learned, however like the others it is" {
  var shapes: List<List<Text>> = [[]]
  for at in 0..13 {
    for key in ["", "a", "\0"] { shapes.push(shapes[at] + [key]) }
  }

  var stream = Stream { depth: each(0..3) }
  for keys in shapes { expect stream.learns(keys) }
}

// The counts go past the 32 members and the 256 keys that a path takes on trust.
type Fifties = Int where 0 <= it <= 12
type Earlier = large_map(Fifties) | small_maps(Fifties) | wide_records(Fifties)
type History = List<Earlier> where it.size <= 4

fn numbered(prefix: Str, count: Int) -> List<Text> { List.filled_by(count, i => "{prefix} {i}") }

fn Stream.send_history(edit self, history: History) {
  for at, earlier in history {
    match earlier {
      :large_map(size) => _ = @send(numbered("map {at}", 50 * size), copies: 1)
      :small_maps(count) => for id in numbered("id {at}", 50 * count) { _ = @send([id], copies: 1) }
      :wide_records(size) => _ = @send(numbered("wide {at}", 50 * size), copies: 4)
    }
  }
}

test "a record that keeps coming is learned, whatever came before" (
  history: History,
  is_nested: Bool,
  is_wide: Bool,
  has_long_key: Bool,
) {
  var stream = Stream { depth: Int(is_nested) }
  var keys = numbered("field", if is_wide { 40 } else { 2 })
  if has_long_key { keys.push("k".repeat(max_entry_size + 1)) }
  stream.send_history(history)
  expect stream.learns(keys)
}

test "a record that followed a map gets its own models once the string tables have been emptied" {
  set_time_limit(120s)
  var stream = Stream { depth: 0 }
  records = events_of(`{ a: true b: false c: null }`).repeat(5000)
  _ = stream.send(numbered("user", 300), copies: 1)

  // Its keys are free, but its values share a model, and so take over a bit each.
  expect 5000 * 3 / 8 < stream.send_events(records) < 5000 * 6 / 8

  for text in numbered("x".repeat(500), max_string_bytes / 500) {
    _ = stream.send_events([:begin_array, :string(text), :string(text), :end_array])
  }

  _ = stream.send_events(records)
  expect stream.send_events(records) < 100
}
