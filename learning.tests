// An encoder that never learned a shape would still pass every round trip. So these check that an
// object which keeps coming stops paying for its keys, whatever came before it.

import ./docshrink { Decoder, Encoder, Event }

// Its objects are all at one path, which is `depth` members down from the top of a document.
type Stream { depth: Int, encoder: Encoder = Encoder.new(), decoder: Decoder = Decoder.new() }

// Sends copies of an object whose values are null. Returns their size, having checked what arrives.
fn Stream.send(edit self, keys: [Text], copies: Int) -> Size {
  var document = List<Event>(), bytes = List<u8>(), count = 0
  for _ in 0..@depth { document.extend([:begin_object, :key("inner")]) }
  document.push(:begin_object)
  for key in keys { document.extend([:key(key), :null]) }
  for _ in 0..=@depth { document.push(:end_object) }

  for event in document.repeat(copies) { @encoder.add(event, edit bytes) }
  @encoder.flush(edit bytes)
  @decoder.read(bytes, event => {
    expect event == document[count % document.size]
    count += 1
  })

  expect count == copies * document.size
  bytes.size
}

// Whether a batch of these objects comes to cost no more than a flush, which is about ten bytes.
// Spelling even one key in each would double that.
fn Stream.learns(edit self, keys: [Text]) -> Bool {
  for _ in 0..30 {
    if @send(keys, copies: 50) <= 12 { return true }
  }

  false
}

test "every short list of keys is learned, however like the others it is" {
  var shapes: List<List<Text>> = [[]]
  for at in 0..13 {
    for key in ["", "a", "\0"] { shapes.push(shapes[at] + [key]) }
  }

  var stream = Stream { depth: each(0..3) }
  for keys in shapes { expect stream.learns(keys) }
}
