// Takes a stream apart, damages its frames and mends their checksums, as an attacker would. It uses
// the plain frames, and so nothing of the code that's under attack.

import random
import ../plain/coding/frames { FrameKind, FrameReader, FrameWriter }

pub data Frame { kind: FrameKind, payload: List<u8> }

pub fn frames_of(stream: [u8], take reader: FrameReader) -> List<Frame> {
  var frames = List<Frame>()
  reader.read(stream, (_, kind, payload) => frames.push(Frame { kind, payload }))
  frames
}

// Returns the writer's next bytes, which are these frames with good checksums.
pub fn bytes_of(frames: [Frame], edit writer: FrameWriter) -> List<u8> {
  var bytes = List<u8>()
  for frame in frames { writer.write(frame.kind, frame.payload, edit bytes) }
  bytes
}

pub type Damage =
  | cut_short
  | new_ending(Size)        // The payload's end is replaced by this many random bytes.
  | new_ending_under(Size)  // The same, with any smaller number.
  | any_kind
  | swap_any_two
  | copy_of_any
  | flipped_bit
  // The plain bits come last, and a change to those may go unnoticed for longer.
  | flipped_late_bit

// Damages `frames[target]`, or the frames' order, in one of these ways.
pub fn damage(edit frames: [Frame], target: Size, ways: [Damage], edit rng: random.Rng) {
  edit frame = frames[target]
  size = frame.payload.size
  at = rng.below(size)
  match ways[rng.below(ways.size)] {
    :cut_short => frame.payload.truncate(at)
    :new_ending(count) => frame.payload.replace_range(at, size, rng.bytes(count))
    :new_ending_under(count) => frame.payload.replace_range(at, size, rng.bytes(rng.below(count)))
    :any_kind => frame.kind = FrameKind.all[rng.below(FrameKind.all.size)]
    :swap_any_two => frames.swap(rng.below(frames.size), rng.below(frames.size))
    :copy_of_any => frames[target] = frames[rng.below(frames.size)]
    :flipped_bit => frame.payload[at] ^= u8(1) << rng.below(8)
    :flipped_late_bit => frame.payload[max(at, size * 3 / 4)] ^= u8(1) << rng.below(8)
  }
}
