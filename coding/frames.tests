import /test/plain/coding/frames as plain

data Frame { kind: FrameKind, payload: List<u8> }

fn written(frames: [Frame]) -> List<List<u8>> {
  var writer = FrameWriter()
  frames.map(frame => {
    var out = List<u8>()
    writer.write(frame.kind, edit out, (edit bytes) => bytes.extend(frame.payload))
    out
  })
}

fn FrameReader.read_unprimed(edit self, chunk: [u8], visit: fn(FrameKind, [u8])) {
  start = @begin(chunk, opening => fail DecodeError.missing_primer(try opening.primer))
  @read(chunk[start..], visit)
}

fn frames_in(stream: [u8], chunk_size: Int = 1000) -> List<Frame> {
  var reader = FrameReader(), frames = List<Frame>()
  for chunk in stream.chunks(chunk_size) {
    reader.read_unprimed(chunk, (kind, payload) => frames.push(Frame { kind, payload }))
  }

  if not reader.has_ended() { fail DecodeError.truncated }
  frames
}

const sample: List<Frame> = [
  Frame { kind: :events, payload: [1, 2, 3] },
  Frame { kind: :text_piece, payload: List.filled(40, u8(7)) },
  Frame { kind: :events, payload: [4] },
  Frame { kind: :last_events, payload: [] },
]

test "frames come back however the stream is split" (payloads: List<List<u8>>, size: u8) {
  var frames = payloads.map(payload => Frame { kind: :events, payload })
  frames.push(Frame { kind: :last_events, payload: [9] })
  expect frames_in(written(frames).flatten(), Int(size) + 1) == frames
}

test "the largest frame is read, and a header for a larger one is refused at once" {
  frames: List<Frame> = [
    Frame { kind: :last_events, payload: List.filled(max_payload_size, u8(0)) },
  ]
  expect frames_in(written(frames).flatten(), 100_000) == frames

  var stream = signature(current_rules.version).list()
  leb128.put(edit stream, (max_payload_size + 1) * 4)
  expect frames_in(stream) fails :malformed
  expect frames_in(concat([
    signature(current_rules.version),
    [0x80, 0x80, 0x80, 0x80],
  ])) fails :malformed
  expect frames_in(concat([signature(current_rules.version), [3]])) fails :malformed
}

test "a stream that's cut short or goes on is refused" {
  stream = written(sample).flatten()
  for size in 0..stream.size { expect frames_in(stream[..size]) fails :truncated }
  expect frames_in(stream + [0]) fails :trailing_bytes
  expect frames_in(`{"a":1}`) fails :not_a_stream
}

test "any flipped bit is noticed" {
  stream = written(sample).flatten()
  for bit in 0..stream.size * 8 {
    var damaged = copy stream
    damaged[bit / 8] ^= u8(1) << (bit % 8)
    expect frames_in(damaged) fails
  }
}

test "a frame that's lost, repeated or out of order is noticed" {
  parts = written(sample)
  for order in ["023", "01123", "0213"] {
    expect frames_in(order.bytes.flat_map(digit => parts[digit - '0'])) fails :bad_checksum
  }
}

// Returns the sizes of the frames in a stream, and then how it ended.
fn outcome(stream: [u8], chunk_size: Int) -> Text {
  var reader = FrameReader(), outcome = ""
  for chunk in stream.chunks(chunk_size) {
    reader.read_unprimed(chunk, (_, payload) => outcome.add("{payload.size} ")) catch e {
      return "{outcome}{e}"
    }
  }

  "{outcome}{reader.has_ended()}"
}

fn plain_outcome(stream: [u8]) -> Text {
  var reader = plain.FrameReader(), outcome = ""
  reader.read(stream, (_, _, payload) => outcome.add("{payload.size} ")) catch e {
    return "{outcome}{e}"
  }

  "{outcome}{reader.has_ended()}"
}

test "any ending is read as the plain reader does" (kept: u8, ending: List<u8>, size: u8) {
  stream = concat([written(sample).flatten().first_items(kept % 80), ending])
  expect outcome(stream, Int(size) + 1) == plain_outcome(stream)
}

test "with no primer, a primed stream's opening is read as the plain reader does" {
  stream = concat(["dS", [each(3, 5)], "12345678 and more".first_bytes(each(0..12))])
  expect outcome(stream, each(1, 100)) == plain_outcome(stream)
}

test "each size of header is written as the plain writer does" {
  payload = List.filled_by(each(0, 31, 32, 4095, 4096, 524_287, 524_288), i => u8.wrap(i))
  var writer = plain.FrameWriter(), out = List<u8>()
  writer.write(:text_piece, payload, edit out)
  expect written([Frame { kind: :text_piece, payload }]) == [out]
}
