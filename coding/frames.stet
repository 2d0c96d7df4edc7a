// A stream is `signature` and then a series of frames, each of which is:
//
//   varint   the payload's size times four, plus the frame's kind
//   payload
//   4 bytes  the CRC-32C of the signature, headers and payloads so far, lowest byte first
//
// Each checksum continues the one before, so it also shows a frame that's lost or out of order.
//
// In a primed stream, the primer's id follows the signature. The checksums take in its whole digest
// there, so a stream doesn't even pass with another primer of the same id.

import crc
import leb128
import ../errors { DecodeError }
import ../model/room { make_room }
import ../primer_id { Digest, PrimerId, id_of, id_size }
import ./versions { Rules, current_rules }

const magic: [u8] = ['d', 'S']

fn signature(version: u8) -> [u8; 3] { [magic[0], magic[1], version] }

// What the first frame's checksum continues, or the primer's digest if there is one.
fn first_checksum(rules: Rules, version: u8) -> u32 {
  if rules.checksums_signature() { crc.crc32c(0, signature(version)) } else { 0 }
}

pub const max_payload_size = 1 << 21
const max_header_size = 4
const checksum_size = 4

pub type FrameKind = events | last_events | text_piece

pub type FrameWriter {
  version: u8,
  has_begun: Bool = false,
  checksum: u32,
  primer: PrimerId? = none,
}

pub fn FrameWriter.new(rules: Rules = current_rules) -> FrameWriter {
  FrameWriter { version: rules.version, checksum: first_checksum(rules, rules.version) }
}

pub fn FrameWriter.primed(rules: Rules, digest: Digest) -> FrameWriter {
  version = rules.primed_version else panic("no primer has these rules")
  checksum = crc.crc32c(first_checksum(rules, version), digest)
  FrameWriter { version, checksum, primer: id_of(digest) }
}

fn FrameWriter.begin(edit self, edit out: List<u8>) {
  @has_begun = true
  out.extend(signature(@version))
  if @primer is some(id) { out.put_be64(id.number) }
}

// Appends a frame, whose payload is what `fill` appends.
pub fn FrameWriter.write(edit self, kind: FrameKind, edit out: List<u8>, fill: fn(edit List<u8>)) {
  if not @has_begun { @begin(edit out) }

  // The payload goes straight to its place if the header takes one byte, and otherwise moves up.
  start = out.size
  out.push(0)
  fill(edit out)
  size = out.size - start - 1
  if size > max_payload_size { panic("a frame is too large") }
  var header = u64(size * 4 + Int(kind)), at = start
  if header >= 128 {
    more = (header.bit_width() - 1) / 7
    for _ in 0..more { out.push(0) }
    out.copy_items(start + 1, start + 1 + more, size)
    for _ in 0..more {
      out[at] = u8.wrap(header | 128)
      (header, at) = (header >> 7, at + 1)
    }
  }

  out[at] = u8(header)
  @checksum = crc.crc32c(@checksum, out[start..])
  out.put_le32(@checksum)
}

// All that a stream says before its first frame.
pub data Opening { rules: Rules, primer: PrimerId? }

type Stage = signature | primer_id(Rules) | frames | ended

// A frame's payload is `start..end` of its bytes.
data Header { kind: FrameKind, start: Size, end: Size }

// `held` is the start of a signature, an id or a frame that the last chunk ended in.
pub type FrameReader { stage: Stage = :signature, held: List<u8> = [], checksum: u32 = 0 }
  claim @held.size <= max_header_size + max_payload_size + checksum_size
  claim if @stage is :signature { @held.size <= magic.size }
  claim if @stage is :primer_id(_) { @held.size < id_size }
  claim if @stage is :frames { is_within_frame(@held) }

// Whether the bytes stop by the end of the frame that they begin, or of the longest header.
spec fn is_within_frame(bytes: [u8]) -> Bool {
  bytes.size <= max_header_size or bytes.size <= frame_size(bytes)
}

// What the header says, if the bytes begin with a whole one, and otherwise 0.
spec fn frame_size(bytes: [u8]) -> Int {
  size = header_size(bytes)
  if size == 0 { 0 } else { size + header_value(bytes) / 4 + checksum_size }
}

spec fn header_size(bytes: [u8]) -> Int {
  if bytes.size > 0 and bytes[0] < 128 { return 1 }
  if bytes.size > 1 and bytes[1] < 128 { return 2 }
  if bytes.size > 2 and bytes[2] < 128 { return 3 }
  if bytes.size > 3 and bytes[3] < 128 { 4 } else { 0 }
}

spec fn header_value(bytes: [u8]) -> Int {
  size = header_size(bytes)
  (if size > 0 { Int(bytes[0]) % 128 } else { 0 })
    + (if size > 1 { Int(bytes[1]) % 128 * 128 } else { 0 })
    + (if size > 2 { Int(bytes[2]) % 128 * 16_384 } else { 0 })
    + (if size > 3 { Int(bytes[3]) % 128 * 2_097_152 } else { 0 })
}

pub fn FrameReader.new() -> FrameReader { FrameReader {} }

// Whether all that comes before the first frame has been read.
pub fn FrameReader.has_begun(self) -> Bool { @stage is :frames | :ended }

// Takes any bytes of `chunk` that come before the first frame, and returns how many those are. If
// they complete the opening, it calls `start` with that, which returns the digest of any primer.
pub inline fn FrameReader.begin(
  edit self,
  chunk: [u8],
  start: fn(Opening) -> Digest? fails DecodeError,
) -> Size fails DecodeError {
  claim if succeeds {
    result == chunk.size or (result < chunk.size and @has_begun())
  }

  for at, byte in chunk {
    if @has_begun() { return at }
    opening = @hold_opening(byte) else continue
    if start(opening) is some(digest) { @checksum = crc.crc32c(@checksum, digest) }
  }

  chunk.size
}

// Takes a byte of the signature or of a primer's id. Returns the opening if that's now whole.
fn FrameReader.hold_opening(edit self, byte: u8) -> Opening? fails DecodeError {
  proved require not @has_begun()
  claim never panics

  if @stage is :primer_id(rules) {
    @held.push(byte)
    id = PrimerId { number: try @held.be64(0) }
    @held.clear()
    @stage = :frames
    return Opening { rules, primer: id }
  }

  if @held.size < magic.size {
    if byte != magic[@held.size] { fail :not_a_stream }
    @held.push(byte)
    return none
  }

  rules = Rules.of_version(byte) else fail :not_a_stream
  @checksum = first_checksum(rules, byte)
  @held.clear()
  if byte == rules.primed_version {
    @stage = :primer_id(rules)
    return none
  }

  @stage = :frames
  Opening { rules, primer: none }
}

// Takes the bytes that `begin` left. Calls `visit` with each frame that they complete, once its
// checksum has been checked. A frame that's all in one chunk isn't copied.
pub fn FrameReader.read<E>(edit self, chunk: [u8], visit: fn(FrameKind, [u8]) fails E | DecodeError)
    fails E | DecodeError {
  require chunk.is_empty() or @has_begun()

  var rest = chunk
  while rest.size > 0 {
    decreases (rest.size, @held.size)

    if @stage is :ended { fail DecodeError.trailing_bytes }
    var frame = rest
    if @held.is_empty() and whole_size(rest) is some(size) {
      rest = rest[size..]
    } else {
      rest = rest[@hold(rest)..]
      if whole_size(@held) is none { continue }
      frame = @held[..]
    }

    header = read_header(frame) else panic("the frame is whole")
    @checksum = crc.crc32c(@checksum, frame[..header.end])
    if @checksum != frame.load_le32(header.end) { fail DecodeError.bad_checksum }
    visit(header.kind, frame[header.start..header.end])
    @held.clear()
    if header.kind is :last_events { @stage = :ended }
  }
}

// Holds as many of the bytes as are known to belong to the frame, and returns how many that is.
fn FrameReader.hold(edit self, bytes: [u8]) -> Size fails DecodeError {
  proved require bytes.size > 0, @stage is :frames
  claim never panics
  claim if succeeds { result <= bytes.size }
  claim if succeeds and result == 0 {
    @stage is :frames and @held == old @held and 0 < @held.size == frame_size(@held)
  }

  wanted = read_header(@held).map(header => header.end + checksum_size - @held.size) else 1
  part = bytes.first_items(wanted)
  make_room(edit @held, part.size)
  @held.extend(part)
  part.size
}

// Returns the size of the frame that the bytes begin with, if all of it is there.
inline fn whole_size(bytes: [u8]) -> Size? fails DecodeError {
  claim never panics
  claim if succeeds {
    if result is some(size) {
      size == frame_size(bytes) and 0 < size <= bytes.size
    } else {
      frame_size(bytes) == 0 or frame_size(bytes) > bytes.size
    }
  }

  size = (try read_header(bytes)).end + checksum_size
  if size <= bytes.size { size } else { none }
}

// Returns none if more bytes are needed.
inline fn read_header(bytes: [u8]) -> Header? fails DecodeError {
  claim never panics
  claim if succeeds and result is none { header_size(bytes) == 0 and bytes.size < max_header_size }
  claim if succeeds and result is some(header) {
    0 < header.start == header_size(bytes)
      and header.start <= header.end <= header.start + max_payload_size
      and header.end + checksum_size == frame_size(bytes)
  }

  var start = 0
  header = leb128.read(bytes.first_items(max_header_size), edit start) else {
    if bytes.size >= max_header_size { fail :malformed }
    return none
  }

  kind = FrameKind.all.get(Int(header & 3)) else fail :malformed
  if header >> 2 > max_payload_size { fail :malformed }
  Header { kind, start, end: start + Int(header >> 2) }
}

pub fn FrameReader.has_ended(self) -> Bool { @stage is :ended }
