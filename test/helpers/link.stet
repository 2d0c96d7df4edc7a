// The two ends of a stream, beside a plain encoder that has to write the same bytes.

import /docshrink { Decoder, Encoder, Event }
import ../plain/encoder as plain

pub data Link {
  encoder: Encoder = Encoder.new(),
  plain_encoder: plain.Encoder = plain.Encoder.new(),
  decoder: Decoder = Decoder.new(),
}

// Sends the events and flushes. Returns their size, having checked their bytes and what arrives.
pub fn Link.send(edit self, events: [Event]) -> Size {
  var bytes = List<u8>(), plain_bytes = List<u8>(), count = 0
  for event in events {
    @encoder.add(event, edit bytes)
    @plain_encoder.add(event, edit plain_bytes)
  }

  @encoder.flush(edit bytes)
  @plain_encoder.flush(edit plain_bytes)
  if bytes != plain_bytes { panic("the bytes aren't the plain encoder's") }
  @decoder.read(bytes, event => {
    if event != events[count] { panic("an event has changed") }
    count += 1
  })

  if count != events.size { panic("an event was lost") }
  bytes.size
}
