// Turns symbols and plain bits into a frame's payload, and back.
//
// Symbols go through rANS, which can spend a small fraction of a bit on a likely one. Bits that
// can't be predicted skip that work, and go in a stream of their own. A payload is:
//
//   varint  the size of the symbols' part
//   symbols 32-bit words, the last of which is read first, and then the coder's final state
//   bits    lowest first, and padded to a whole byte
//
// The state starts at 0 and is stored without its leading zeros, so a short frame has little waste.

import leb128
import /errors { DecodeError }
import ./odds { Odds, Share, Symbol, share_bits, whole }

// The most bits that one call can write or read.
pub const max_bits = 56

pub type BitCount = Int where 0 <= it <= max_bits

// Once any word has been written, the state is never below this.
const low_state: u64 = 1 << 32

// rANS reads symbols in the opposite order to how it wrote them, so they wait here for `finish`.
pub type Writer {
  shares: List<Share> = [],
  bytes: List<u8> = [],
  full_bytes: Size = 0,
  pending: u64 = 0,
  pending_bits: Int = 0,
}

pub fn Writer.new() -> Writer { Writer {} }

pub inline fn Writer.symbol(edit self, edit odds: Odds, symbol: Symbol) {
  @shares.push(odds.share(symbol))
  odds.learn(symbol)
}

// `bits` has to fit in `count` bits.
pub inline fn Writer.bits(edit self, bits: u64, count: BitCount) {
  if @full_bytes + 8 > @bytes.size { @bytes.grow_by(@bytes.size + 64, 0) }

  // Storing all eight bytes each time is quicker than asking how many are ready.
  pending = @pending | (bits <<% (@pending_bits & 7))
  total = (@pending_bits & 7) + count
  @bytes.store_le64(@full_bytes, pending)
  @full_bytes += total >> 3
  @pending = pending >> (total & 56)
  @pending_bits = total & 7
}

// Replaces `payload` with what has been written, and starts again.
pub fn Writer.finish(edit self, edit payload: List<u8>) {
  var symbols = List<u8>(), state = u64(0)
  for share in reverse @shares {
    if state >> (64 - share_bits) >= share.size {
      symbols.put_le32(u32.wrap(state))
      state >>= 32
    }

    state = with_share(state, share)
  }

  symbols.extend(state.le_bytes()[..(state.bit_width() + 7) / 8])
  payload.clear()
  leb128.put(edit payload, u64(symbols.size))
  payload.extend(symbols)
  payload.extend(@bytes[..@full_bytes + Int(@pending_bits > 0)])

  @shares.clear()
  (@full_bytes, @pending, @pending_bits) = (0, 0, 0)
}

inline fn with_share(state: u64, share: Share) -> u64 {
  state +% share.start +% state / share.size *% (u64(whole) -% share.size)
}

inline fn without_share(state: u64, share: Share) -> u64 {
  (state >> share_bits) *% share.size +% (state & (whole - 1)) -% share.start
}

// Reading never fails. Past the end it gives arbitrary symbols and bits, and `finish` then fails.
pub type Reader { state: u64, words: [u8], bytes: [u8], bit_position: Int = 0 }

pub fn Reader.new(payload: [u8]) -> Reader fails DecodeError {
  var at = 0
  size = leb128.read(payload, edit at) else fail :malformed
  if size > u64(payload.size - at) { fail :malformed }
  symbols = payload[at..at + Int(size)]

  // A state that follows any words has from five to eight bytes.
  words_size = if symbols.size <= 8 { 0 } else { (symbols.size - 5) / 4 * 4 }
  Reader {
    state: symbols[words_size..].load_le64_padded(),
    words: symbols[..words_size],
    bytes: payload[at + symbols.size..],
  }
}

pub inline fn Reader.symbol(edit self, edit odds: Odds) -> Symbol {
  slot = u16.wrap(@state & (whole - 1))
  var symbol: Symbol = odds.last
  if slot -% odds.settled_share.start < odds.settled_share.size {
    @state = without_share(@state, odds.settled_share)
  } else {
    symbol = odds.find(i16.wrap(slot))
    @state = without_share(@state, odds.share(symbol))
    odds.learn(symbol)
  }

  if @state < low_state and @words.size >= 4 {
    @state = (@state <<% 32) | u64(@words.load_le32(@words.size - 4))
    @words = @words[..@words.size - 4]
  }

  symbol
}

// Returns at least the next `max_bits` bits, without moving past them.
pub inline fn Reader.peek(self) -> u64 {
  at = @bit_position >> 3
  word = @bytes.le64(at) else @bytes[min(at, @bytes.size)..].load_le64_padded()
  word >> (@bit_position & 7)
}

pub inline fn Reader.skip(edit self, count: Int) { @bit_position += count }

pub inline fn Reader.bits(edit self, count: BitCount) -> u64 {
  bits = @peek() & ((u64(1) << count) - 1)
  @skip(count)
  bits
}

// Fails unless exactly the whole payload has been read.
pub fn Reader.finish(self) fails DecodeError {
  if @state != 0 or @words.size > 0 or (@bit_position + 7) / 8 != @bytes.size { fail :malformed }
}
