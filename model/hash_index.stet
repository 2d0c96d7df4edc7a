// Finds a number by a hash, usually from one cache line, where a Map would need two in turn.

// `number` is one more than what was put, or 0 if the slot is empty.
data Slot { hash: u64 = 0, number: Int = 0 }

// A sender can choose hashes that crowd together. So a hash that finds no room this near its slot
// goes in `overflow`.
const max_probes = 8

pub type HashIndex {
  slots: List<Slot> = [],
  overflow: Map<u64, Size> = Map(),
  pub readonly size: Size = 0,
}
  claim every slot in @slots { 0 <= slot.number <= Size.largest() + 1 }
  // Its memory is in proportion to what has been put in it.
  claim @slots.size <= max(4 * @size, min_slots), @stored() <= @size

const min_slots = 16

spec fn HashIndex.stored(self) -> Int { used(@slots) + @overflow.size }

spec fn used(slots: [Slot]) -> Int { slots.count(slot => slot.number > 0) }

// Whether each of its numbers is below `limit`.
pub spec fn HashIndex.is_below(self, limit: Int) -> Bool {
  (every slot in @slots { slot.number <= limit })
    and every _, number in @overflow { number < limit }
}

pub fn HashIndex.new() -> HashIndex { HashIndex {} }

pub inline fn HashIndex.get(self, hash: u64) -> Size? {
  claim never panics
  claim terminates
  claim every limit: Size {
    if @is_below(limit) and result is some(number) { number < limit }
  }

  if @slots.is_empty() { return none }
  home = Int(hash >> 32)
  for probe in home..home + max_probes {
    slot = @slots[probe & (@slots.size - 1)]
    if slot.number == 0 { return none }
    if slot.hash == hash { return slot.number - 1 }
  }

  @overflowed(hash)
}

pub inline fn HashIndex.prefetch(self, hash: u64) {
  @slots.prefetch(Int(hash >> 32) & (@slots.size - 1))
}

fn HashIndex.overflowed(self, hash: u64) -> Size? { @overflow.get(hash) }

// The hash has to be a new one.
pub fn HashIndex.put(edit self, hash: u64, number: Size) {
  proved require @size < 1 << 30
  claim never panics
  claim terminates
  claim @size == old @size + 1
  claim every limit: Size {
    if (old self).is_below(limit) and number < limit { @is_below(limit) }
  }

  // Those in `overflow` need no slots, and would otherwise take memory twice.
  @size += 1
  if 2 * (@size - @overflow.size) > @slots.size { @grow() }
  @place(hash, number)
}

fn HashIndex.grow(edit self) {
  proved require @size <= 1 << 30, @slots.size < 2 * @size
  claim never panics
  claim terminates
  claim @size == old @size, @slots.size > 0, @stored() <= (old self).stored()
  claim every limit: Size {
    if (old self).is_below(limit) { @is_below(limit) }
  }

  slots = replace(edit @slots, List.filled(max(2 * @slots.size, min_slots), Slot {}))
  overflow = replace(edit @overflow, Map())
  for hash, number in overflow {
    invariant @size == old @size and @slots.size > 0 and @stored() + _rest.size() <= overflow.size

    @place(hash, number)
  }

  for at, slot in slots {
    invariant @stored() <= overflow.size + used(slots[..at])

    if slot.number > 0 { @place(slot.hash, slot.number - 1) }
  }
}

fn HashIndex.place(edit self, hash: u64, number: Size) {
  proved require @slots.size > 0, @stored() < @size, @size <= 1 << 30
  claim never panics
  claim terminates
  claim @size == old @size, @slots.size == old @slots.size, @stored() <= (old self).stored() + 1
  claim every limit: Size {
    if (old self).is_below(limit) and number < limit { @is_below(limit) }
  }

  home = Int(hash >> 32)
  for probe in home..home + max_probes {
    edit slot = @slots[probe & (@slots.size - 1)]
    if slot.number == 0 {
      slot = Slot { hash, number: number + 1 }
      return
    }
  }

  @overflow[hash] = number
}
