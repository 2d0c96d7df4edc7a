// A stream is a signature and then a series of frames, each of which is:
//
//   varint   the payload's size times four, plus the frame's kind
//   payload
//   4 bytes  the CRC-32C of the headers and payloads so far, lowest byte first
//
// Each checksum continues the one before, so it also shows a frame that's lost or out of order.
// From version 2 on, the first one continues that of the signature.
//
// A primed stream is coded as its samples were, in version 2 or 4. Its signature has the next
// number, and then the first eight bytes of the primer's digest. Its first checksum continues that
// of a signature with the whole digest.

import crc
import leb128
import /errors { DecodeError }
import /primer_id { PrimerId }

pub type Version = Int where it == 1 or it == 2 or it == 4

fn signature(version: Version) -> List<u8> { ['d', 'S', u8(version)] }

fn first_checksum(version: Version) -> u32 {
  if version == 1 { 0 } else { crc.crc32c(0, signature(version)) }
}

fn primed_signature(version: Version, digest: [u8]) -> List<u8> {
  concat(["dS", [u8(version + 1)], digest])
}

pub const max_payload_size = 1 << 21
const max_header_size = 4
const checksum_size = 4

pub type FrameKind = events | last_events | text_piece

pub type FrameWriter { signature: List<u8>, has_begun: Bool = false, checksum: u32 }

pub fn FrameWriter.new(version: Version = 4) -> FrameWriter {
  FrameWriter { signature: signature(version), checksum: first_checksum(version) }
}

pub fn FrameWriter.primed(version: Version, digest: [u8; 32]) -> FrameWriter {
  checksum = crc.crc32c(0, primed_signature(version, digest))
  FrameWriter { signature: primed_signature(version, digest[..8]), checksum }
}

pub fn FrameWriter.write(edit self, kind: FrameKind, payload: [u8], edit out: List<u8>) {
  require payload.size <= max_payload_size

  if not @has_begun { out.extend(@signature) }
  @has_begun = true

  start = out.size
  leb128.put(edit out, u64(payload.size * 4 + Int(kind)))
  out.extend(payload)
  @checksum = crc.crc32c(@checksum, out[start..])
  out.put_le32(@checksum)
}

type Stage = signature | header | payload(FrameKind, start: Size, end: Size) | ended

// `held` is the part of the signature or the frame that has arrived so far.
pub type FrameReader {
  stage: Stage = :signature,
  version: Version = 1,
  held: List<u8> = [],
  checksum: u32 = 0,
  primed_signature: List<u8>? = none,
}

pub fn FrameReader.new() -> FrameReader { FrameReader {} }

// It only reads streams that have the primer with this digest.
pub fn FrameReader.primed(version: Version, digest: [u8; 32]) -> FrameReader {
  checksum = crc.crc32c(0, primed_signature(version, digest))
  FrameReader { version, checksum, primed_signature: primed_signature(version, digest[..8]) }
}

// Calls `visit` with each frame that `chunk` completes, once its checksum has been checked.
pub fn FrameReader.read<E>(
  edit self,
  chunk: [u8],
  visit: fn(Version, FrameKind, [u8]) fails E | DecodeError,
) fails E | DecodeError {
  var rest = chunk
  while rest.size > 0 {
    wanted = match @stage {
      :signature | :header => 1
      :payload(_, _, end) => end + checksum_size - @held.size
      :ended => fail DecodeError.trailing_bytes
    }

    part = rest.first_items(wanted)
    @held.extend(part)
    rest = rest[part.size..]
    if part.size < wanted { return }

    if @stage is :payload(kind, start, end) {
      @checksum = crc.crc32c(@checksum, @held[..end])
      if @checksum != @held.load_le32(end) { fail DecodeError.bad_checksum }
      visit(@version, kind, @held[start..end])
      @held.clear()
      @stage = if kind is :last_events { :ended } else { :header }
    } else if @stage is :signature {
      @read_signature()
    } else {
      @read_header()
    }
  }
}

fn FrameReader.read_signature(edit self) fails DecodeError {
  if @primed_signature is none {
    if [2, 4].any(version => @held.starts_with(primed_signature(version, []))) {
      fail :missing_primer(PrimerId { number: @held.be64(3) else return })
    }

    @version = [1, 2].first_where(version => signature(version).starts_with(@held)) else 4
    @checksum = first_checksum(@version)
  }

  expected = @primed_signature else signature(@version)
  if not expected.starts_with(@held) { fail :not_a_stream }
  if @held == expected {
    @held.clear()
    @stage = :header
  }
}

fn FrameReader.read_header(edit self) fails DecodeError {
  var start = 0
  header = leb128.read(@held, edit start) else {
    if @held.size == max_header_size { fail :malformed }
    return
  }

  kind = FrameKind.all.get(Int(header & 3)) else fail :malformed
  if header >> 2 > max_payload_size { fail :malformed }
  @stage = :payload(kind, start, start + Int(header >> 2))
}

pub fn FrameReader.has_ended(self) -> Bool { @stage is :ended }
