// Why learning leaves every symbol a share, and a pace that fits.

part of odds

// Goes `pace` 65,536ths of the way from `start` to `target`, rounding down.
spec fn moved(start: Int, target: Int, pace: Int) -> Int {
  start + ((target - start) * pace).floor_div(65_536)
}

spec fn certain_edge(symbol: Int, k: Int) -> Int {
  if k > symbol { whole - 16 + k } else { k }
}

// What `learn` leaves in the lane `k`.
spec fn learned(starts: [i16; 16], symbol: Int, k: Int) -> Int {
  require 0 <= k < 16

  pace = pace_in(starts[0])
  if k == 0 {
    min(moved(-pace, 0, pace), -last_pace)
  } else {
    moved(starts[k], certain_edge(symbol, k), pace)
  }
}

// Whether they're the same but for a reader's note.
spec fn are_alike(a: [i16; 16], b: [i16; 16]) -> Bool {
  pace_in(a[0]) == pace_in(b[0]) and every k in 1..16 { a[k] == b[k] }
}

spec fn has_learned(before: [i16; 16], after: [i16; 16], symbol: Int) -> Bool {
  if size_at(before, symbol) > settled_size {
    are_alike(before, after)
  } else {
    every k in 0..16 { after[k] == learned(before, symbol, k) }
  }
}

proof fn edges_rise(starts: [i16; 16], i: Int, j: Int) {
  require has_every_share(starts), 0 <= i, j <= 16
  claim if i <= j { edge(starts, i) <= edge(starts, j) }
  decreases 16 - min(i, 16)

  if i < j { edges_rise(starts, i + 1, j) }
}

proof fn moves_between(start: Int, target: Int, pace: Int) {
  require 0 <= pace <= 65_536
  claim min(start, target) <= moved(start, target, pace) <= max(start, target)
}

// The arithmetic of a 16-bit lane never wraps.
proof fn lane_is_exact(starts: [i16; 16], symbol: Symbol, k: Int) {
  require has_every_share(starts), -first_pace <= starts[0] < 0, 0 <= k < 16
  claim lessons[symbol].certain_starts[k] == certain_edge(symbol, k)
  claim highest_starts[k] == if k == 0 { -last_pace } else { whole - 1 }
  claim -whole < certain_edge(symbol, k) - starts[k] < whole
  claim min(Int(starts[k]), certain_edge(symbol, k))
    <= moved(starts[k], certain_edge(symbol, k), -Int(starts[0]))
    <= max(Int(starts[k]), certain_edge(symbol, k))
}

// What a share leaves for the others shrinks no faster than the pace does, but for rounding.
proof fn grows_slowly(start: Int, end: Int, start_target: Int, end_target: Int, pace: Int) {
  require end - start <= whole + 64 - pace, end_target - start_target <= whole
  require max_noted_pace < pace <= first_pace
  claim moved(end, end_target, pace) - moved(start, start_target, pace)
    <= whole + 64 + moved(-pace, 0, pace)
}

proof fn share_is_sound(before: [i16; 16], after: [i16; 16], symbol: Symbol, k: Int) {
  require has_every_share(before), has_fitting_pace(before), before[0] < 0, 0 <= k < 16
  require every j in 0..16 { after[j] == learned(before, symbol, j) }
  claim k <= edge(after, k) < edge(after, k + 1) <= whole - 15 + k
  claim if -after[0] > max_noted_pace { size_at(after, k) <= whole + 64 + after[0] }

  pace = -Int(before[0])
  (start, end) = (edge(before, k), edge(before, k + 1))
  (start_target, end_target) = (certain_edge(symbol, k), certain_edge(symbol, k + 1))
  prove edge(after, k) == moved(start, start_target, pace)
  prove edge(after, k + 1) == moved(end, end_target, pace)
  moves_between(start, start_target, pace)
  moves_between(end, end_target, pace)
  if pace > max_noted_pace { grows_slowly(start, end, start_target, end_target, pace) }
}

proof fn learning_is_sound(before: [i16; 16], after: [i16; 16], symbol: Symbol) {
  require has_every_share(before), has_fitting_pace(before), before[0] < 0
  require every k in 0..16 { after[k] == learned(before, symbol, k) }
  claim has_every_share(after), has_fitting_pace(after), after[0] < 0

  prove every k in 0..16 { k <= edge(after, k) < edge(after, k + 1) <= whole - 15 + k } by {
    share_is_sound(before, after, symbol, k)
  }

  prove every k in 0..16 {
    if -after[0] > max_noted_pace { size_at(after, k) <= whole + 64 + after[0] }
  } by {
    share_is_sound(before, after, symbol, k)
  }
}
