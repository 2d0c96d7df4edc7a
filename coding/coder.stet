// Turns symbols and plain bits into a frame's payload, and back.
//
// Symbols go through rANS, which can spend a small fraction of a bit on a likely one. Bits that
// can't be predicted skip that work, and go in a stream of their own. A payload is:
//
//   varint  the size of the symbols' part
//   symbols 32-bit words, the last of which is read first, and then the coder's final state
//   bits    lowest first, and padded to a whole byte
//
// The state starts at 0 and is stored without its leading zeros, so a short frame has little waste.

import leb128
import ../errors { DecodeError }
import ./odds { Odds, Symbol, share_bits, whole }

// The most bits that one call can write or read.
pub const max_bits = 56

pub type BitCount = Int where 0 <= it <= max_bits

// Once any word has been written, the state is never below this.
const low_state: u64 = 1 << 32

// rANS reads symbols in the opposite order to how it wrote them, so they wait in `shares` for the
// end of the frame. Each is its size times 65,536, plus its start.
pub type Writer {
  shares: List<u32> = [],
  bytes: List<u8> = [],
  full_bytes: Size = 0,
  pending: u64 = 0,
  pending_bits: Int = 0,
}

pub fn Writer.new() -> Writer { Writer {} }

pub inline fn Writer.symbol(edit self, edit odds: Odds, symbol: Symbol) {
  share = odds.spend(symbol)
  @shares.push((share.size <<% 16) | share.start)
}

// `bits` has to fit in `count` bits.
pub inline fn Writer.bits(edit self, bits: u64, count: BitCount) {
  if @full_bytes + 8 > @bytes.size { @make_room() }

  // Storing all eight bytes each time is quicker than asking how many are ready.
  pending = @pending | (bits <<% (@pending_bits & 7))
  total = (@pending_bits & 7) + count
  @bytes.store_le64(@full_bytes, pending)
  @full_bytes += total >> 3
  @pending = pending >> (total & 56)
  @pending_bits = total & 7
}

// Fetches room for a short frame.
pub fn Writer.prefetch(self) {
  for at in 0..48 by 16 { @shares.prefetch(at) }
  @bytes.prefetch(0)
}

fn Writer.make_room(edit self) { @bytes.grow_by(@bytes.size + 64, 0) }

// Appends the payload of what has been written, and starts again.
pub fn Writer.finish(edit self, edit out: List<u8>) {
  (state, first_word) = code_shares(edit @shares)
  state_size = (state.bit_width() + 7) / 8
  leb128.put(edit out, u64(4 * (@shares.size - first_word) + state_size))
  for word in reverse @shares[first_word..] { out.put_le32(word) }
  out.put_le64(state)
  out.truncate(out.size - 8 + state_size)
  out.extend(@bytes[..@full_bytes + Int(@pending_bits > 0)])

  @shares.clear()
  @full_bytes = 0
  @pending = 0
  @pending_bits = 0
}

// Returns the final state, and where the words begin. They replace the shares that have been used,
// from the last one back.
fn code_shares(edit shares: [u32]) -> (u64, Size) {
  var state = u64(0), first_word = shares.size
  for at in reverse 0..shares.size {
    size = u64(shares[at] >> 16)
    start = u64(shares[at] & 0xffff)
    if state >> (64 - share_bits) >= size {
      first_word -= 1
      shares[first_word] = u32.wrap(state)
      state >>= 32
    }

    state = with_share(state, start, size)
  }

  (state, first_word)
}

// One step of rANS, which `without_share` undoes.
inline fn with_share(state: u64, start: u64, size: u64) -> u64 {
  claim if can_add(state, start, size) { result == state / size * whole + state % size + start }

  // Each step waits for the last, so the slow division is kept apart from the state. Its result is
  // rounded down, which now and then leaves the quotient one short.
  var quotient = state.mul_high(u64.max_value() / size)
  proof guess_is_low(state, size, u64.max_value() / size, quotient)
  while state -% quotient *% size >= size {
    invariant quotient * size <= state

    quotient +%= 1
  }

  prove if can_add(state, start, size) { quotient < 1 << 49 }

  state +% start +% quotient *% (u64(whole) -% size)
}

inline fn without_share(state: u64, start: u64, size: u64) -> u64 {
  (state >> share_bits) *% size +% ((state & (whole - 1)) -% start)
}

// Whether it's a share, and the state is small enough to take it.
spec fn can_add(state: u64, start: u64, size: u64) -> Bool {
  0 < size and start + size <= whole and state >> (64 - share_bits) < size
}

proof fn guess_is_low(state: Int, size: Int, inverse: Int, guess: Int) {
  require state >= 0, size > 0, 0 <= inverse, inverse * size < 1 << 64
  require 0 <= guess, guess * (1 << 64) <= state * inverse
  claim guess * size <= state

  prove guess * (1 << 64) * size <= state * inverse * size
}

// A step leaves a slot in its share, and a reader that finds that share gets the state back.
pub proof fn step_is_undone(state: u64, start: u64, size: u64) {
  require can_add(state, start, size)
  claim if with_share(state, start, size) returns next {
    start <= next & (whole - 1) < start + size and without_share(next, start, size) == state
  }
}

// Reading never fails. Past the end it gives arbitrary symbols and bits, and `finish` then fails.
pub type Reader { state: u64, words: [u8], bytes: [u8], bit_position: BitPosition = 0 }

// No payload reaches this, and a reader that runs past the end of one stops here.
const last_bit_position = 1 << 60

type BitPosition = Int where 0 <= it <= last_bit_position

pub fn Reader.new(payload: [u8]) -> Reader fails DecodeError {
  claim never panics

  var at = 0
  size = leb128.read(payload, edit at) else fail :malformed
  if size > u64(payload.size - at) { fail :malformed }
  symbols = payload[at..at + Int(size)]

  // A state that follows any words has from five to eight bytes.
  words_size = if symbols.size <= 8 { 0 } else { (symbols.size - 5) / 4 * 4 }
  Reader {
    state: symbols[words_size..].load_le64_padded(),
    words: symbols[..words_size],
    bytes: payload[at + symbols.size..],
  }
}

pub inline fn Reader.symbol(edit self, edit odds: Odds) -> Symbol {
  claim never panics
  claim terminates

  (symbol, share) = odds.redeem(u32(@state & (whole - 1)))
  @state = without_share(@state, share.start, share.size)
  if @state < low_state and @words.size >= 4 {
    @state = (@state <<% 32) | u64(@words.load_le32(@words.size - 4))
    @words = @words[..@words.size - 4]
  }

  symbol
}

// Returns at least the next `max_bits` bits, without moving past them.
pub inline fn Reader.peek(self) -> u64 {
  at = @bit_position >> 3
  word = @bytes.le64(at) else @bytes[min(at, @bytes.size)..].load_le64_padded()
  word >> (@bit_position & 7)
}

pub inline fn Reader.skip(edit self, count: Size) {
  @bit_position = min(@bit_position + count, last_bit_position)
}

pub inline fn Reader.bits(edit self, count: BitCount) -> u64 {
  claim never panics
  claim result < 1 << count

  bits = @peek() & ((u64(1) << count) - 1)
  @skip(count)
  bits
}

// Fails unless exactly the whole payload has been read.
pub fn Reader.finish(self) fails DecodeError {
  claim never panics

  if @state != 0 or @words.size > 0 or (@bit_position + 7) / 8 != @bytes.size { fail :malformed }
}
