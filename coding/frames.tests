data Frame { kind: FrameKind, payload: List<u8> }

fn written(frames: [Frame]) -> List<List<u8>> {
  var writer = FrameWriter()
  frames.map(frame => {
    var out = List<u8>()
    writer.write(frame.kind, frame.payload, edit out)
    out
  })
}

fn frames_in(stream: [u8], chunk_size: Int = 1000) -> List<Frame> {
  var reader = FrameReader(), frames = List<Frame>()
  for chunk in stream.chunks(chunk_size) {
    reader.read(chunk, (kind, payload) => frames.push(Frame { kind, payload }))
  }

  if not reader.has_ended() { fail DecodeError.truncated }
  frames
}

const sample: List<Frame> = [
  Frame { kind: :events, payload: [1, 2, 3] },
  Frame { kind: :text_piece, payload: List.filled(40, u8(7)) },
  Frame { kind: :events, payload: [4] },
  Frame { kind: :last_events, payload: [] },
]

test "frames come back however the stream is split" (payloads: List<List<u8>>, size: u8) {
  var frames = payloads.map(payload => Frame { kind: :events, payload })
  frames.push(Frame { kind: :last_events, payload: [9] })
  expect frames_in(written(frames).flatten(), Int(size) + 1) == frames
}

test "the largest frame is read, and a header for a larger one is refused at once" {
  frames: List<Frame> = [
    Frame { kind: :last_events, payload: List.filled(max_payload_size, u8(0)) },
  ]
  expect frames_in(written(frames).flatten(), 100_000) == frames

  var stream = copy signature
  leb128.put(edit stream, (max_payload_size + 1) * 4)
  expect frames_in(stream) fails :malformed
  expect frames_in(concat([signature, [0x80, 0x80, 0x80, 0x80]])) fails :malformed
  expect frames_in(concat([signature, [3]])) fails :malformed
}

test "a stream that's cut short or goes on is refused" {
  stream = written(sample).flatten()
  for size in 0..stream.size { expect frames_in(stream[..size]) fails :truncated }
  expect frames_in(stream + [0]) fails :trailing_bytes
  expect frames_in(`{"a":1}`) fails :not_a_stream
}

test "any flipped bit is noticed" {
  stream = written(sample).flatten()
  for bit in 0..stream.size * 8 {
    var damaged = copy stream
    damaged[bit / 8] ^= u8(1) << (bit % 8)
    expect frames_in(damaged) fails
  }
}

test "a frame that's lost, repeated or out of order is noticed" {
  parts = written(sample)
  for order in ["023", "01123", "0213"] {
    expect frames_in(order.bytes.flat_map(digit => parts[digit - '0'])) fails :bad_checksum
  }
}
