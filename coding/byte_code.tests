import random
import /test/plain/coding/byte_code as plain
import /test/plain/coding/coder as plain_coder

// Returns the payload's size, having checked that it gives the texts back, and that the plain
// code writes the same.
fn round_trip(texts: [List<u8>]) -> Size {
  var writer = Writer(), code = WritingCode(), payload = List<u8>()
  for text in texts { code.write(edit writer, text) }
  writer.finish(edit payload)

  var plain_writer = plain_coder.Writer(), plain_code = plain.ByteCode(), plain_payload = List<u8>()
  for text in texts { plain_code.write(edit plain_writer, text) }
  plain_writer.finish(edit plain_payload)
  expect payload == plain_payload

  var reader = Reader(payload), reading = ReadingCode()
  for text in texts {
    var bytes = List.filled(text.size, u8(0))
    reading.read(edit reader, edit bytes)
    expect bytes == text
  }

  reader.finish()
  payload.size
}

test "bytes are read as they were written" (texts: List<List<u8>>) {
  _ = round_trip(texts.repeat(8))
}

test "every byte survives a code that has only seen one" {
  _ = round_trip([List.filled(5000, u8('a')), List.filled_by(256, i => u8(i)), [0, 255]])
}

test "counts that would make a very deep tree" {
  var text = List.filled_by(256, i => u8(i)), count = 1, next = 2
  for byte in 0..20 {
    text.grow_by(count, u8(byte))
    (count, next) = (next, count + next)
  }

  _ = round_trip([text, text])
}

test "hex digits come to cost little more than four bits" {
  var rng = random.new(1)
  texts = List.filled_by(500, _ => List.filled_by(32, _ => "0123456789abcdef"[rng.below(16)]))
  expect round_trip(texts) < 500 * 17
}

test "the counts of a long run don't overflow" {
  _ = round_trip([List.filled(200_000, u8('a')), copy "abc".bytes])
}

test "a code of every length for every byte" {
  var rng = random.new(each(0..4))
  _ = round_trip([List.filled_by(9000, _ => u8(rng.below(1 + rng.below(256))))])
}
