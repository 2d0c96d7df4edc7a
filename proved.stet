// No input crashes the decoder, or keeps it running forever.
//
// On `Decoder.read` itself these claims would also cover each caller's `visit`, and so refuse a
// program whose own visitor can panic or wait. Here `visit` is any function that does neither.

import ./docshrink { DecodeError, Decoder, Event, Limits, Primer }

pub fn start_any_stream(limits: Limits, primers: [Primer]) -> Decoder {
  claim never panics
  claim terminates

  Decoder.new(limits, primers)
}

// The decoder may have read anything before, and may have failed.
pub fn read_any_chunk<E>(edit decoder: Decoder, chunk: [u8], visit: fn(Event) fails E | DecodeError)
    fails E | DecodeError {
  claim never panics
  claim terminates

  decoder.read(chunk, visit)
}

pub fn finish_any_stream(decoder: Decoder) fails DecodeError {
  claim never panics
  claim terminates

  decoder.finish()
}
