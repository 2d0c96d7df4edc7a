// Times the traffic between services, encoded and then decoded. Making the documents isn't timed.
// `long` sends them as one stream that's read in chunks. `many` sends them over short streams, many
// of which are open at once, with a flush and a read after every document. `single` does that with
// one open at a time, and `tiny` gives each document a stream of its own.

import crc
import docshrink { Decoder, Encoder, Event }
import io
import ./traffic { Batch, Traffic }

const chunk_size = 64 << 10
const batch_size = 100

// `unread` counts the events and the bytes of text that have been sent and haven't arrived.
type Totals { time: Duration = 0s, size: Int = 0, checksum: u32 = 0, unread: Int = 0 }

fn Totals.count_bytes(edit self, bytes: [u8]) {
  @size += bytes.size
  @checksum = crc.crc32(@checksum, bytes)
}

fn weight(event: Event) -> Int {
  if event is :key(text) | :string(text) | :number(text) { 1 + text.size } else { 1 }
}

// Calls `send` with each batch of documents and where each one ends, and times that.
fn in_batches<E>(
  documents: Int,
  edit totals: Totals,
  send: fn(edit Totals, [Event], [Size]) fails E,
) fails E {
  var traffic = Traffic(1), batch = Batch()
  for _ in 0..documents / batch_size {
    batch.clear()
    for _ in 0..batch_size { traffic.add_document(edit batch) }
    events = batch.events()
    totals.unread += events.size + batch.text_size()
    start = Clock.monotonic()
    send(edit totals, events, batch.ends)
    totals.time += Clock.monotonic() - start
  }
}

fn Totals.receive(edit self, edit decoder: Decoder, bytes: [u8]) {
  var arrived = 0
  decoder.read(bytes, event => arrived += weight(event))
  @unread -= arrived
  @count_bytes(bytes)
}

fn long_stream(documents: Int, edit result: Totals) {
  var encoder = Encoder.new(), decoder = Decoder.new(), bytes = List<u8>()
  in_batches(documents, edit result, (edit totals, events, _) => {
    for event in events { encoder.add(event, edit bytes) }
    while bytes.size >= chunk_size {
      totals.receive(edit decoder, bytes[..chunk_size])
      bytes.remove_range(0, chunk_size)
    }
  })

  encoder.finish(edit bytes)
  result.receive(edit decoder, bytes)
  decoder.finish()
}

type Link { encoder: Encoder = Encoder.new(), decoder: Decoder = Decoder.new() }

fn short_streams(documents: Int, open_streams: Int, stream_documents: Int, edit result: Totals) {
  var links = List<Link>(), bytes = List<u8>(), turn = 0, round = 0
  in_batches(documents, edit result, (edit totals, events, ends) => {
    var start = 0
    for end in ends {
      if links.is_empty() { links = List.filled_by(open_streams, _ => Link {}) }
      is_last = round == stream_documents - 1
      edit link = links[turn]
      bytes.clear()
      for event in events[start..end] { link.encoder.add(event, edit bytes) }
      link.encoder.flush(edit bytes)
      if is_last { link.encoder.finish(edit bytes) }
      totals.receive(edit link.decoder, bytes)
      if is_last { link.decoder.finish() }

      start = end
      turn += 1
      if turn < open_streams { continue }
      turn = 0
      round = if is_last { 0 } else { round + 1 }
      if is_last { links.clear() }
    }
  })
}

fn main() -> u8 {
  usage: LogLine = "usage: services long|many|single|tiny DOCUMENTS"
  [part, count] = Env.args() else return io.report(2, usage)
  documents = count.to_int() else return io.report(2, usage)
  var totals = Totals {}
  match part {
    "long" => long_stream(documents, edit totals)
    "many" => short_streams(documents, open_streams: 100, stream_documents: 1000, edit totals)
    "single" => short_streams(documents, open_streams: 1, stream_documents: 1000, edit totals)
    "tiny" => short_streams(documents, open_streams: 1, stream_documents: 1, edit totals)
    else => return io.report(2, usage)
  }

  if totals.unread != 0 { return io.report(1, "what arrived isn't what was sent") }
  Console.print("{totals.size} bytes, with the checksum {totals.checksum.hex(8)}")
  Log.line("{totals.time.ms()} ms")
  0
}
