// An adaptive estimate of how likely each of 16 symbols is. It fits one vector register, so finding
// a symbol and learning from it each take a few instructions and no branches.

pub const share_bits = 15
pub const whole = 1 << share_bits

pub type Symbol = Int where 0 <= it < 16

// A symbol's part of the numbers below `whole`. The larger it is, the less the symbol costs.
pub data Share { start: u16, size: u16 }

// Each symbol's share runs up to the start of the next, and is never empty. `pace` is how far one
// sighting moves the starts, in 65,536ths. It falls as the evidence grows.
//
// Many values are always the same. A symbol that has nearly all of the whole is *settled*: there's
// nothing more to learn from it, and a reader can test for it without a search. `settled_share` is
// empty unless the last symbol was one.
pub type Odds {
  starts: [i16; 16] = even_starts,
  pace: i16 = first_pace,
  pub readonly last: SmallSymbol = 0,
  pub readonly settled_share: Share = Share { start: 0, size: 0 },
}

type SmallSymbol = u8 where it < 16

const settled_size = 32_500
const first_pace: i16 = 26_000
const last_pace: i16 = 400
const even_starts = starts_by(k => k * whole / 16)

// For each symbol, the starts that give it everything but one part for each of the others.
const certain_starts = all_certain_starts()

fn starts_by(start_of: fn(Int) -> Int) -> [i16; 16] {
  var starts = [i16(0); 16]
  for k in 0..16 { starts[k] = i16(start_of(k)) }
  starts
}

fn all_certain_starts() -> [[i16; 16]; 16] {
  var rows = [[i16(0); 16]; 16]
  for symbol in 0..16 {
    rows[symbol] = starts_by(k => if k > symbol { whole - 16 + k } else { k })
  }

  rows
}

pub fn Odds.new() -> Odds { Odds {} }

pub inline fn Odds.share(self, symbol: Symbol) -> Share {
  // The last share ends at `whole`, which is the first one's start modulo `whole`.
  start = u16.wrap(@starts[symbol])
  end = u16.wrap(@starts[(symbol + 1) & 15])
  Share { start, size: (end -% start) & (whole - 1) }
}

// Returns the symbol whose share has `slot`.
pub inline fn Odds.find(self, slot: i16) -> Symbol {
  var later: u32 = 0
  for k in 0..16 {
    later |= if @starts[k] > slot { u32(1) << k } else { 0 }
  }

  ((later >> 1) | (1 << 15)).trailing_zeros() & 15
}

pub inline fn Odds.learn(edit self, symbol: Symbol) {
  share = @share(symbol)
  is_settled = share.size > settled_size
  @last = u8(symbol)
  @settled_share = Share { start: share.start, size: if is_settled { share.size } else { 0 } }
  if is_settled { return }

  pace = @pace
  for k in 0..16 {
    gap = certain_starts[symbol][k] -% @starts[k]
    @starts[k] = @starts[k] +% i16.wrap((i32(gap) * i32(pace)) >> 16)
  }

  // Taking p to p - p² makes it about 1/n after n sightings, as a count of them would.
  @pace = max(pace -% i16.wrap((i32(pace) * i32(pace)) >> 16), last_pace)
}
