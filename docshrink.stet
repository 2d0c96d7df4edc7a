// Compresses a stream of nested objects and arrays.
//
// An Encoder takes events and writes bytes, and a Decoder gives the events back. `compress` and
// `decompress` do the same for a stream that's all in memory. Streams that are too short to learn
// much can start from a Primer, which a PrimerBuilder makes from samples.

pub module

import ./decoder
import ./encoder
import ./errors
import ./events
import ./primer as primer_module
import ./primer_id

pub type Event = events.Event
pub type Limits = events.Limits
pub type Encoder = encoder.Encoder
pub type Decoder = decoder.Decoder
pub type Primer = primer_module.Primer
pub type PrimerBuilder = primer_module.PrimerBuilder
pub type PrimerId = primer_id.PrimerId
pub type EncodeError = errors.EncodeError
pub type DecodeError = errors.DecodeError
pub type PrimerError = errors.PrimerError

// The most bytes that a saved primer can have.
pub const max_primer_size = primer_module.max_saved_size

// Returns a whole stream that holds these events.
pub fn compress(source: [Event], limits: Limits = Limits {}, primer: Primer? = none) -> List<u8>
    fails EncodeError {
  var stream = Encoder.new(limits, primer), out = List<u8>()
  for event in source { stream.add(event, edit out) }
  stream.finish(edit out)
  out
}

// Calls `visit` with each event of a whole stream. If the stream is damaged, it fails after the
// events that came before the damage.
pub fn decompress<E>(
  bytes: [u8],
  limits: Limits = Limits {},
  primers: [Primer] = [],
  visit: fn(Event) fails E | DecodeError,
) fails E | DecodeError {
  var stream = Decoder.new(limits, primers)
  stream.read(bytes, visit)
  stream.finish()
}
