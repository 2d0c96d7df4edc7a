// Returns the payload's size, having checked that it gives the numbers back.
fn round_trip(numbers: [Magnitude]) -> Size {
  var writer = Writer(), model = Magnitudes(), payload = List<u8>()
  for n in numbers { model.write(edit writer, n) }
  writer.finish(edit payload)

  var reader = Reader(payload)
  model = Magnitudes()
  for n in numbers { expect model.read(edit reader) == n }
  reader.finish()
  payload.size
}

test "numbers are read as they were written" (numbers: List<Magnitude>) {
  _ = round_trip(numbers + numbers.reversed())
}

test "the buckets lie end to end, and both ends of each are read back" {
  var last = same_as_last - 1, edges = List<Magnitude>()
  for bucket, span in spans {
    expect span.start == last + 1
    last += 1 << span.bits
    expect bucket_of(span.start) == bucket and bucket_of(last) == bucket
    edges.extend([span.start, last])
  }

  expect last == Int.max_value() and bucket_count <= 128
  _ = round_trip(edges)
}

test "repeating a large number is almost free" {
  expect round_trip(List.filled_by(1000, _ => 86_400_000)) < 20
}

test "a bucket that doesn't exist is refused" {
  var writer = Writer(), model = Magnitudes(), payload = List<u8>()
  writer.symbol(edit model.first, 15)
  writer.symbol(edit model.second_odds(7), 15)
  writer.finish(edit payload)

  var reader = Reader(payload)
  model = Magnitudes()
  expect model.read(edit reader) fails :malformed
}
