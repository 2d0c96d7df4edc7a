// An adaptive estimate of how likely each of 16 symbols is. It fits one vector register, so finding
// a symbol and learning from it each take a few instructions and no branches.

part proofs/odds

pub const share_bits = 15
pub const whole = 1 << share_bits

pub type Symbol = Int where 0 <= it < 16

// A symbol's part of the numbers below `whole`. The larger it is, the less the symbol costs.
pub data Share { start: u32, size: u32 }

// Each symbol's share runs up to the start of the next, and is never empty. The first always starts
// at 0, so its lane holds the *pace* instead, negated. That's how far one sighting moves the
// starts, in 65,536ths, and it falls as the evidence grows.
//
// Many values are always the same. A symbol that has nearly all of the whole is *settled*: there's
// nothing more to learn from it, and a reader can test for it without a search. So a reader notes
// it in the first lane, which is then the pace times 16, plus the symbol.
pub type Odds { starts: [i16; 16] = even_starts }
  claim has_every_share(@starts)
  claim has_fitting_pace(@starts)
  claim if @starts[0] >= 0 { size_at(@starts, Int(@starts[0]) % 16) > settled_size }

// No share is ever empty, so any symbol can be written.
spec fn has_every_share(starts: [i16; 16]) -> Bool {
  every k in 0..16 { k <= edge(starts, k) < edge(starts, k + 1) <= whole - 15 + k }
}

// Nothing settles until the pace is small enough to share its lane with a symbol.
spec fn has_fitting_pace(starts: [i16; 16]) -> Bool {
  pace = pace_in(starts[0])
  last_pace <= pace <= first_pace
    and (pace <= max_noted_pace or every k in 0..16 { size_at(starts, k) <= whole + 64 - pace })
}

// Where the share of the symbol `k` starts, and the one before it ends.
spec fn edge(starts: [i16; 16], k: Int) -> Int {
  if k <= 0 { 0 } else if k >= 16 { whole } else { starts[k] }
}

spec fn size_at(starts: [i16; 16], k: Int) -> Int { edge(starts, k + 1) - edge(starts, k) }

spec fn pace_in(lane: Int) -> Int {
  if lane < 0 { -lane } else { lane / 16 }
}

const settled_size = 32_500
const first_pace = 26_000
const last_pace = 400
const max_noted_pace = 2047
const even_starts = starts_by(k => if k == 0 { -first_pace } else { k * whole / 16 })
const highest_starts = starts_by(k => if k == 0 { -last_pace } else { whole - 1 })

// What one symbol moves the starts toward, which gives it everything but one part for each of the
// others. The masks hide the first lane, where it would be the symbol's start or end.
data Lesson { certain_starts: [i16; 16], start_mask: Int, end_mask: Int }

const lessons = all_lessons()

fn starts_by(start_of: fn(Int) -> Int) -> [i16; 16] {
  var starts = [i16(0); 16]
  for k in 0..16 { starts[k] = i16(start_of(k)) }
  starts
}

fn all_lessons() -> [Lesson; 16] {
  var all = [lesson_of(0); 16]
  for symbol in 1..16 { all[symbol] = lesson_of(symbol) }
  all
}

fn lesson_of(symbol: Symbol) -> Lesson {
  Lesson {
    certain_starts: starts_by(k => if k > symbol { whole - 16 + k } else { k }),
    start_mask: if symbol == 0 { 0 } else { whole - 1 },
    end_mask: if symbol == 15 { 0 } else { whole - 1 },
  }
}

pub fn Odds.new() -> Odds { Odds {} }

inline fn Odds.share(self, symbol: Symbol) -> Share {
  claim never panics
  claim result.start == edge(@starts, symbol), result.size == size_at(@starts, symbol)

  // The last share ends at `whole`, which is 0 modulo `whole`.
  start = Int(@starts[symbol]) & lessons[symbol].start_mask
  end = Int(@starts[(symbol + 1) & 15]) & lessons[symbol].end_mask
  Share { start: u32.wrap(start), size: u32.wrap((end -% start) & (whole - 1)) }
}

// If the two ends have the same odds, any slot in the share that one spends gives the other that
// symbol and that share, and they still have the same odds.
pub fn symbol_comes_back(
  edit written: Odds,
  edit read: Odds,
  symbol: Symbol,
  slot: u32,
) -> ProofOnly<Bool> {
  claim if are_alike(old written.starts, old read.starts) { result }

  spec before = written.starts
  share = written.spend(symbol)
  if not (share.start <= slot < share.start + share.size) { return proof_only(true) }
  (found, found_share) = read.redeem(slot)
  proof edges_rise(before, symbol + 1, found)
  proof_only(found == symbol and found_share == share and are_alike(written.starts, read.starts))
}

// For a writer. Returns the symbol's share, and learns from it.
pub inline fn Odds.spend(edit self, symbol: Symbol) -> Share {
  claim result.start == edge(old @starts, symbol), result.size == size_at(old @starts, symbol)
  claim result.size > 0, result.start + result.size <= whole
  claim has_learned(old @starts, @starts, symbol)

  share = @share(symbol)
  if share.size <= settled_size { @learn(symbol) }
  share
}

// For a reader. Returns the symbol whose share has `slot`, and that share, and learns from it.
pub inline fn Odds.redeem(edit self, slot: u32) -> (Symbol, Share) {
  claim never panics
  claim terminates
  claim result.1.start == edge(old @starts, result.0),
    result.1.size == size_at(old @starts, result.0)
  claim if slot < whole { result.1.start <= slot < result.1.start + result.1.size }
  claim has_learned(old @starts, @starts, result.0)

  note = Int(@starts[0])
  if note >= 0 {
    settled = @share(note & 15)
    if slot -% settled.start < settled.size { return (note & 15, settled) }
    @starts[0] = i16(-(note >> 4))
  }

  symbol = @find(i16.wrap(slot))
  share = @share(symbol)
  if share.size <= settled_size {
    @learn(symbol)
  } else {
    // It takes over a hundred sightings to settle, so by now the pace is small enough to fit.
    @starts[0] = i16(symbol - 16 * Int(@starts[0]))
  }

  (symbol, share)
}

inline fn Odds.find(self, slot: i16) -> Symbol {
  claim if slot >= 0 { edge(@starts, result) <= slot < edge(@starts, result + 1) }

  var later: u32 = 0
  for k in 0..16 {
    later |= if @starts[k] > slot { u32(1) << k } else { 0 }
  }

  ((later >> 1) | (1 << 15)).trailing_zeros() & 15
}

// In the first lane this takes the pace p to p - p². That makes it about 1/n after n sightings, as
// a count of them would.
inline fn Odds.learn(edit self, symbol: Symbol) {
  require @starts[0] < 0
  claim never panics
  claim @starts[0] < 0, every k in 0..16 { @starts[k] == learned(old @starts, symbol, k) }

  spec before = @starts
  pace = 0 -% @starts[0]
  for k in 0..16 {
    proof lane_is_exact(before, symbol, k)
    next = toward(@starts[k], lessons[symbol].certain_starts[k], pace)
    @starts[k] = min(next, highest_starts[k])
  }

  proof learning_is_sound(before, @starts, symbol)
}

inline fn toward(start: i16, target: i16, pace: i16) -> i16 {
  claim if pace >= 0 and -whole < target - start < whole { result == moved(start, target, pace) }

  start +% i16.wrap((i32(target -% start) * i32(pace)) >> 16)
}

pub inline fn Odds.prefetch(self) { @starts.prefetch(0) }

// Whether the symbols in `first..end` come often enough that what they need is worth fetching.
pub inline fn Odds.is_likely(self, first: Symbol, end: Int) -> Bool {
  require 0 < first < end <= 16

  (if end == 16 { whole } else { Int(@starts[end]) }) - @starts[first] > whole / 8
}
