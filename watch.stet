// Lets an encoder notice that the values which a table leaves out have begun to recur. It keeps no
// text and adds nothing to the table, so values that never recur take no room from other paths.
//
// About one value in 32 is *picked*, and its hash is kept for a while. Half of the picks last for
// two picks, a quarter for four, and so on, as in Gosper's way of finding a cycle. So a few places
// find a short period soon and a long one in proportion, however many one-offs came before.

import ./model/hashing { mixed }

// The last place holds a pick for longer than a cycle of all the values that the tables can hold.
const place_count = 14

// The gaps between picks vary, so that no pattern of values can always fall between them.
const min_gap = 24
const max_gap = 39

// A mark is odd, or 0 in a place that's empty. `gap` is how many more values are to be passed over.
// It all fits one cache line.
internal type Watch { marks: [u32; place_count] = [0; place_count], picks: u32 = 0, gap: u32 = 0 }

internal fn Watch.new() -> Watch { Watch {} }

// Counts the next value, which may become a pick. Returns true if it's one that has come back, and
// then forgets that pick.
internal inline fn Watch.observe(edit self, fingerprint: u64) -> Bool {
  claim never panics
  claim terminates

  mark = u32(mixed(fingerprint) >> 32) | 1
  if @marks.has(mark) {
    for edit kept in @marks {
      if kept == mark { kept = 0 }
    }

    return true
  }

  if @gap == 0 {
    @picks +%= 1
    @marks[min(@picks.trailing_zeros(), place_count - 1)] = mark
    @gap = min_gap + u32(mixed(@picks) % (max_gap - min_gap + 1))
  }

  @gap -= 1
  false
}

internal inline fn Watch.prefetch(self) { @marks.prefetch(0) }
