// A primed stream is the rest of one that began with the samples, under a signature of its own.

import sha256
import /events { Event, Limits }
import ./coding/frames { FrameWriter }
import ./decoder { Decoder }
import ./encoder { Encoder }
import ./model/state { Capacities }

// `encoder` has written the samples as `stream`.
pub type Primer { capacities: Capacities, encoder: Encoder, stream: List<u8> }

// All of the samples have to fit.
pub fn Primer.new(samples: [Event], capacities: Capacities = Capacities {}) -> Primer {
  var encoder = Encoder.sized(Limits {}, capacities), stream = List<u8>(), depth = 0
  for event in samples {
    encoder.add(event, edit stream)
    depth += Int(event is :begin_object | :begin_array) - Int(event is :end_object | :end_array)
    if depth == 0 { encoder.flush(edit stream) }
  }

  Primer { capacities, encoder, stream }
}

fn Primer.content(self) -> List<u8> { concat(["dP", [1], @stream]) }

pub fn Primer.digest(self) -> [u8; 32] { sha256.sha256(@content()) }

pub fn Primer.save(self) -> List<u8> { concat([@content(), @digest()]) }

pub fn Primer.frame_writer(self) -> FrameWriter { FrameWriter.primed(@digest()) }

pub fn Primer.start_encoder(self) -> Encoder {
  var encoder = copy @encoder
  encoder.begin_again(@frame_writer())
  encoder
}

// It only reads streams that have this primer.
pub fn Primer.start_decoder(self, limits: Limits) -> Decoder {
  var decoder = Decoder.sized(Limits {}, @capacities)
  decoder.read(@stream, _ => {})
  decoder.begin_again(limits, @digest())
  decoder
}
