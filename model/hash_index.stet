// Finds a number by a hash, usually from one cache line, where a Map would need two in turn.

// `number` is one more than what was put, or 0 if the slot is empty.
data Slot { hash: u64 = 0, number: Int = 0 }

// A sender can choose hashes that crowd together. So a hash that finds no room this near its slot
// goes in `overflow`.
const max_probes = 8

pub type HashIndex {
  slots: List<Slot> = [],
  overflow: Map<u64, Size> = Map(),
  pub readonly size: Size = 0,
}

pub fn HashIndex.new() -> HashIndex { HashIndex {} }

pub inline fn HashIndex.get(self, hash: u64) -> Size? {
  if @slots.is_empty() { return none }
  home = Int(hash >> 32)
  for probe in home..home + max_probes {
    slot = @slots[probe & (@slots.size - 1)]
    if slot.number == 0 { return none }
    if slot.hash == hash { return slot.number - 1 }
  }

  @overflowed(hash)
}

pub inline fn HashIndex.prefetch(self, hash: u64) {
  @slots.prefetch(Int(hash >> 32) & (@slots.size - 1))
}

fn HashIndex.overflowed(self, hash: u64) -> Size? { @overflow.get(hash) }

// The hash has to be a new one.
pub fn HashIndex.put(edit self, hash: u64, number: Size) {
  @size += 1
  if 2 * @size > @slots.size { @grow() }
  @place(hash, number)
}

fn HashIndex.grow(edit self) {
  slots = replace(edit @slots, List.filled(max(2 * @slots.size, 16), Slot {}))
  for hash, number in replace(edit @overflow, Map()) { @place(hash, number) }
  for slot in slots {
    if slot.number > 0 { @place(slot.hash, slot.number - 1) }
  }
}

fn HashIndex.place(edit self, hash: u64, number: Size) {
  home = Int(hash >> 32)
  for probe in home..home + max_probes {
    edit slot = @slots[probe & (@slots.size - 1)]
    if slot.number == 0 {
      slot = Slot { hash, number: number + 1 }
      return
    }
  }

  @overflow[hash] = number
}
