// Compresses a stream of nested objects and arrays.
//
// An Encoder takes events and writes bytes, and a Decoder gives the events back. `compress` and
// `decompress` do the same for a stream that's all in memory.

pub module

import ./decoder
import ./encoder
import ./errors
import ./events
import ./primer
import ./primer_id

pub type Event = events.Event
pub type Limits = events.Limits
pub type Encoder = encoder.Encoder
pub type Decoder = decoder.Decoder
pub type Primer = primer.Primer
pub type PrimerBuilder = primer.PrimerBuilder
pub type PrimerId = primer_id.PrimerId
pub type EncodeError = errors.EncodeError
pub type DecodeError = errors.DecodeError
pub type PrimerError = errors.PrimerError

// Returns a whole stream that holds these events.
pub fn compress(source: [Event], limits: Limits = Limits {}) -> List<u8> fails EncodeError {
  var stream = Encoder.new(limits), out = List<u8>()
  for event in source { stream.add(event, edit out) }
  stream.finish(edit out)
  out
}

// Calls `visit` with each event of a whole stream. If the stream is damaged, it fails after the
// events that came before the damage.
pub fn decompress<E>(
  bytes: [u8],
  limits: Limits = Limits {},
  visit: fn(Event) fails E | DecodeError,
) fails E | DecodeError {
  var stream = Decoder.new(limits)
  stream.read(bytes, visit)
  stream.finish()
}
