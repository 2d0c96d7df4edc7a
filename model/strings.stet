// One path's table of the strings and numbers that it has seen, so that a repeat costs an index.
//
// Adding a value spends one credit, and the first time that one comes back earns several. So a path
// whose values rarely recur runs out and stops adding, and starts again if they do come back.

pub const first_credit = 256
pub const credit_for_reuse = 8
pub const max_credit = 1024

// A longer text is left to the speller, which finds repeats too.
pub const max_entry_size = 512

// The most that the tables can be allowed between them, since an entry has 22 bits for a start, and
// 17 for an index.
pub const max_string_bytes = 4 << 20

// What an entry counts for beside its text.
const entry_overhead = 32

// Each end keeps the texts of all its tables together, and `place` is this one's start there, times
// 1,024, plus its size. `link` is the entry that came after this one last time, its *successor*,
// times 4, plus two flags. In a table of keys, its top bits may have the path of the key's value,
// which saves looking that up. `mark` is whatever else an end needs.
pub type Entry<Mark: Plain> { pub readonly mark: Mark, place: u32, link: u32 }

const number_flag: u32 = 1
const unused_flag: u32 = 2
const member_shift = 19
const successor_mask: u32 = (1 << member_shift) - 4

pub inline fn Entry.start(self) -> Size { @place >> 10 }

pub inline fn Entry.size(self) -> Size { @place & 1023 }

pub inline fn Entry.is_number(self) -> Bool { @link & number_flag != 0 }

pub inline fn Entry.member(self) -> u16? {
  if @link >> member_shift > 0 { u16(@link >> member_shift) } else { none }
}

// Only an encoder keeps `trust`, which is how often the successor has been right lately, out
// of 256.
pub type StringTable<Mark: Plain> {
  pub readonly entries: List<Entry<Mark>> = [],
  last: u32 = 0,
  credit: u16 = first_credit,
  pub trust: u16 = 256,
}

pub fn StringTable.new() -> StringTable<Mark> { StringTable {} }

pub inline fn StringTable.wants(self, size: Size) -> Bool { @credit > 0 and size <= max_entry_size }

pub fn bytes_to_keep(size: Size) -> Int { size + entry_overhead }

pub inline fn StringTable.add(edit self, mark: Mark, start: Size, size: Size, is_number: Bool) {
  require @wants(size), start < max_string_bytes

  @credit -= 1
  link = unused_flag | u32(Int(is_number))
  @entries.push(Entry { mark, place: u32(start * 1024 + size), link })
  @move_to(@entries.size - 1)
}

// The table can't be empty.
pub inline fn StringTable.successor(self) -> Size { (@entries[@last].link & successor_mask) >> 2 }

// This has no branch on the entry, which may still be on its way from memory.
pub inline fn StringTable.reuse(edit self, index: Size) {
  edit entry = @entries[index]
  earned = (entry.link & unused_flag) * (credit_for_reuse / unused_flag)
  entry.link &= ~unused_flag
  @credit = u16(min(earned + @credit, max_credit))
  @move_to(index)
}

pub inline fn StringTable.last_member(self) -> u16? { @entries[@last].member() }

// Notes the path of a key's value in the entry that was used last, if there are bits enough.
pub fn StringTable.note_member(edit self, member: u16) {
  if member < 1 << (32 - member_shift) { @entries[@last].link |= u32(member) << member_shift }
}

inline fn StringTable.move_to(edit self, index: Size) {
  edit entry = @entries[@last]
  entry.link = u32(index * 4) | (entry.link & ~successor_mask)
  @last = u32(index)
}

pub inline fn StringTable.prefetch_last(self) {
  if not @entries.is_empty() { @entries.prefetch(@last) }
}

// Fetches the place of the next new entry.
pub inline fn StringTable.prefetch_end(self) {
  if @credit > 0 { @entries.prefetch(@entries.size) }
}

pub inline fn StringTable.prefetch_successor(self) {
  if not @entries.is_empty() { @entries.prefetch(@successor()) }
}

// Fetches up to this many of a decoder's entries. The first are usually the most common.
pub inline fn StringTable.prefetch_first(self, count: Size) {
  for index in 0..min(count, @entries.size) by 8 { @entries.prefetch(index) }
}
