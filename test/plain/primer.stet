// A primed stream is the rest of one that began with the samples, under a signature of its own.

import sha256
import /events { Event, Limits }
import ./coding/frames { FrameWriter, Version }
import ./decoder { Decoder }
import ./encoder { Encoder }
import ./model/state { Capacities }

// `encoder` has written the samples as `stream`.
pub type Primer { version: Version, capacities: Capacities, encoder: Encoder, stream: List<u8> }

// All of the samples have to fit.
pub fn Primer.new(
  samples: [Event],
  capacities: Capacities = Capacities {},
  version: Version = 4,
) -> Primer {
  encoder = Encoder.sized(Limits {}, capacities, version)
  var primer = Primer { version, capacities, encoder, stream: [] }
  for event in samples { primer.add(event) }
  primer
}

pub fn Primer.add(edit self, event: Event) {
  @encoder.add(event, edit @stream)
  if @encoder.is_between_documents() { @encoder.flush(edit @stream) }
}

fn Primer.content(self) -> List<u8> {
  concat(["dP", [if @version == 2 { 1 } else { 2 }], @stream])
}

pub fn Primer.digest(self) -> [u8; 32] { sha256.sha256(@content()) }

pub fn Primer.save(self) -> List<u8> { concat([@content(), @digest()]) }

pub fn Primer.frame_writer(self) -> FrameWriter { FrameWriter.primed(@version, @digest()) }

pub fn Primer.start_encoder(self) -> Encoder {
  var encoder = copy @encoder
  encoder.begin_again(@frame_writer())
  encoder
}

// It only reads streams that have this primer.
pub fn Primer.start_decoder(self, limits: Limits) -> Decoder {
  var decoder = Decoder.sized(Limits {}, @capacities)
  decoder.read(@stream, _ => {})
  decoder.begin_again(limits, @version, @digest())
  decoder
}
