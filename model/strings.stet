// One path's table of the strings and numbers that it has seen, so that a repeat costs an index.
//
// Adding a value spends credit, and the first time that it comes back earns several times as much.
// So a path whose values rarely recur runs out and stops adding, and starts again if they do come
// back. An encoder can also *wake* a table, by saying that a value which it left out has come back.
// That earns as much as a small value does.

import ../coding/versions { Rules, max_entry_size }

pub const first_credit = 256
pub const credit_for_reuse = 8
pub const max_credit = 1024

// A value costs a credit for each this many bytes, so large ones get no more room on trust than
// small ones.
pub const bytes_per_credit = 512

// The most that the tables can be allowed between them, since an entry has 22 bits for a start, and
// 17 for an index.
pub const max_string_bytes = 4 << 20

// What an entry counts for beside its text.
pub const entry_overhead = 32

pub const max_entries = max_string_bytes / entry_overhead

// Each end keeps the texts of all its tables together. From their lowest bits up:
//
//   `place`  the text's size, and then its start among those texts
//   `link`   three flags, the entry that came after this one last time (its *successor*), and a note
//
// In a table of keys, the note may be the path of the key's value, which saves looking that up.
// `mark` is whatever else an end needs.
//
// A size from `size_unit` up is *split*. `place` then has `size_unit` plus the remainder by that,
// and the note is the quotient.
pub type Entry<Mark: Plain> { pub readonly mark: Mark, place: u32, link: u32 }
  claim @size() <= max_entry_size

const start_shift = 10
const size_mask: u32 = (1 << start_shift) - 1
const size_unit = 1 << (start_shift - 1)

const number_flag: u32 = 1
const unused_flag: u32 = 2  // It has never recurred.
const idle_flag: u32 = 4    // It hasn't since the tables were last full.
const successor_shift = 3
const note_shift = 20
const successor_mask: u32 = (1 << note_shift) - (1 << successor_shift)
const max_note = u32.max_value() >> note_shift

pub inline fn Entry.start(self) -> Size { @place >> start_shift }

pub inline fn Entry.size(self) -> Size {
  if not @has_split_size() { return @place & size_mask }
  Int(@link >> note_shift) * size_unit + Int(@place % size_unit)
}

inline fn Entry.has_split_size(self) -> Bool { @place & size_unit != 0 }

inline fn Entry.cost(self) -> Size {
  if @has_split_size() { @size().ceil_div(bytes_per_credit) } else { 1 }
}

pub inline fn Entry.is_number(self) -> Bool { @link & number_flag != 0 }

pub inline fn Entry.is_unused(self) -> Bool { @link & unused_flag != 0 }

pub inline fn Entry.is_idle(self) -> Bool { @link & idle_flag != 0 }

pub inline fn Entry.member(self) -> u16? {
  if @link >> note_shift > 0 and not @has_split_size() { u16(@link >> note_shift) } else { none }
}

inline fn Entry.successor(self) -> Size { (@link & successor_mask) >> successor_shift }

// Whether they stand for the same value.
pub spec fn Entry.is_like(self, other: Entry<Mark>) -> Bool {
  identical(@mark, other.mark)
    and @start() == other.start()
    and @size() == other.size()
    and @is_number() == other.is_number()
}

// The path that's noted in it, or 0.
pub spec fn Entry.noted(self) -> Int {
  if @has_split_size() { 0 } else { @link >> note_shift }
}

// Each of these sets some of an entry's bits, and is proved to leave the others alone.
inline fn Entry.new(mark: Mark, start: Size, size: Size, is_number: Bool) -> Entry<Mark> {
  proved require start < max_string_bytes, size <= max_entry_size
  claim never panics
  claim identical(result.mark, mark), result.start() == start, result.size() == size
  claim result.is_number() == is_number, result.noted() == 0, result.successor() == 0

  flags = unused_flag | idle_flag | u32(Int(is_number))
  if size < size_unit {
    return Entry { mark, place: u32((start << start_shift) + size), link: flags }
  }

  place = u32((start << start_shift) + size_unit + size % size_unit)
  Entry { mark, place, link: (u32(size / size_unit) << note_shift) | flags }
}

inline fn Entry.set_used(edit self) {
  claim @is_like(old self), @noted() == (old self).noted(), @successor() == (old self).successor()

  @link &= ~(unused_flag | idle_flag)
}

inline fn Entry.set_idle(edit self) {
  claim @is_like(old self), @noted() == (old self).noted(), @successor() == (old self).successor()

  @link |= idle_flag
}

inline fn Entry.set_start(edit self, start: Size) {
  proved require start < max_string_bytes
  claim never panics
  claim @start() == start, @size() == (old self).size(), @is_number() == (old self).is_number()
  claim @noted() == (old self).noted(), @successor() == (old self).successor()

  @place = u32(start << start_shift) | (@place & size_mask)
}

inline fn Entry.set_successor(edit self, index: Size) {
  proved require index < max_entries
  claim never panics
  claim @is_like(old self), @noted() == (old self).noted(), @successor() == index

  @link = u32(index << successor_shift) | (@link & ~successor_mask)
}

// It does nothing if there aren't bits enough.
inline fn Entry.set_member(edit self, member: u16) {
  proved require @member() is none
  claim never panics
  claim @is_like(old self), @successor() == (old self).successor()
  claim @member() is none or @member() == member, @noted() <= member

  if member <= max_note and not @has_split_size() { @link |= u32(member) << note_shift }
}

// Only an encoder keeps `trust`, which is how often the successor has been right lately, out
// of 256.
pub type StringTable<Mark: Plain> {
  pub readonly entries: List<Entry<Mark>> = [],
  last: u32 = 0,
  credit: u16 = first_credit,
  pub trust: u16 = 256,
}
  claim @entries.size <= max_entries, @last < max(@entries.size, 1)
  claim every entry in @entries { entry.successor() < @entries.size }

// Whether it starts with the values of `earlier`, each with the same note.
pub spec fn StringTable.keeps(self, earlier: StringTable<Mark>) -> Bool {
  earlier.entries.size <= @entries.size and every i in 0..earlier.entries.size {
    @entries[i].is_like(earlier.entries[i]) and @entries[i].noted() == earlier.entries[i].noted()
  }
}

// Whether it has just the values of `earlier`, each with the same note. The one that was used last
// may have changed places with another.
pub spec fn StringTable.has_entries_of(self, earlier: StringTable<Mark>) -> Bool {
  @entries.size == earlier.entries.size
    and (@keeps(earlier) or any other in 0..@entries.size { @has_only_swapped(earlier, other) })
}

// The same, if the other one is at `other`.
pub spec fn StringTable.has_only_swapped(self, earlier: StringTable<Mark>, other: Int) -> Bool {
  every i, entry in @entries {
    before = earlier.entries[swapped(i, @last, other)]
    entry.is_like(before) and entry.noted() == before.noted()
  }
}

spec fn swapped(i: Int, a: Int, b: Int) -> Int {
  if i == a { b } else if i == b { a } else { i }
}

// Whether this is the entry that was used last.
pub spec fn StringTable.ends_at(self, entry: Entry<Mark>) -> Bool {
  @last < @entries.size and identical(@entries[@last], entry)
}

// Whether it's empty, and has only stopped if `earlier` had.
pub spec fn StringTable.is_cleared_from(self, earlier: StringTable<Mark>) -> Bool {
  @entries.is_empty() and (@credit > 0 or earlier.credit == 0)
}

pub fn StringTable.new() -> StringTable<Mark> { StringTable {} }

pub fn StringTable.clear(edit self, rules: Rules) {
  claim @is_cleared_from(old self)

  self = StringTable { credit: if rules.keeps_credit() { @credit } else { first_credit } }
}

pub inline fn StringTable.wants(self, size: Size, rules: Rules) -> Bool {
  @credit > 0 and rules.allows_entry(size)
}

pub inline fn StringTable.has_stopped(self) -> Bool { @credit == 0 }

pub inline fn StringTable.earn(edit self, credit: Size) {
  @credit = u16(min(credit + @credit, max_credit))
}

pub fn bytes_to_keep(size: Size) -> Int { size + entry_overhead }

pub spec fn StringTable.text_size(self) -> Int {
  claim result >= 0

  size_of(@entries)
}

pub spec fn size_of<Mark: Plain>(entries: [Entry<Mark>]) -> Int {
  entries.sum(entry => entry.size())
}

pub spec fn StringTable.bytes(self) -> Int { @text_size() + entry_overhead * @entries.size }

// Whether each of its entries has the size and the note that it had in `earlier`.
pub spec fn StringTable.has_notes_of(self, earlier: StringTable<Mark>) -> Bool {
  @entries.size == earlier.entries.size and every i, entry in @entries {
    entry.size() == earlier.entries[i].size() and entry.noted() == earlier.entries[i].noted()
  }
}

// Keeps an entry when the tables have been full. Its text is now at `start`, and it's idle until it
// next recurs.
pub inline fn StringTable.carry_over(edit self, index: Size, start: Size) {
  proved require index < @entries.size, start < max_string_bytes
  claim never panics
  claim @has_notes_of(old self)
  claim every i, entry in @entries {
    entry.start() == if i == index { start } else { (old @entries)[i].start() }
  }

  @entries[index].set_start(start)
  @entries[index].set_idle()
}

pub inline fn StringTable.add(edit self, mark: Mark, start: Size, size: Size, is_number: Bool) {
  require size <= max_entry_size, start < max_string_bytes
  proved require @entries.size < max_entries
  claim never panics
  claim @entries.size == old @entries.size + 1, @keeps(old self)
  claim @entries.last() is some(entry)
    and identical(entry.mark, mark)
    and entry.start() == start
    and entry.size() == size
    and entry.is_number() == is_number
    and entry.noted() == 0

  // Its last credit buys a value of any size, or waking it couldn't add a long one.
  added = Entry(mark, start, size, is_number)
  @credit = u16(max(@credit - added.cost(), 0))
  @entries.push(added)
  @move_to(@entries.size - 1)
}

// The table can't be empty.
pub inline fn StringTable.successor(self) -> Size { @entries[@last].successor() }

// This has no branch that's hard to guess, since the entry may still be on its way from memory.
pub inline fn StringTable.reuse(edit self, index: Size) {
  require index < @entries.size
  claim never panics
  claim @entries.size == old @entries.size, @keeps(old self), @ends_at(@entries[index])

  edit entry = @entries[index]
  earned = Int(entry.link & unused_flag) * (credit_for_reuse / unused_flag) * entry.cost()
  entry.set_used()
  @earn(earned)
  @move_to(index)
}

// Any successor that names one of the two is left, so it makes one wrong guess.
pub fn StringTable.swap(edit self, a: Size, b: Size) {
  require a < @entries.size, b < @entries.size
  claim never panics
  claim @entries.size == old @entries.size
  claim every i, entry in @entries { identical(entry, (old @entries)[swapped(i, a, b)]) }

  @entries.swap(a, b)
  if @last == a { @last = u32(b) } else if @last == b { @last = u32(a) }
}

pub inline fn StringTable.last_member(self) -> u16? { @entries[@last].member() }

// Notes the path of a key's value in the entry that was used last, if there are bits enough.
pub fn StringTable.note_member(edit self, member: u16) {
  proved require @entries.size > 0, @last_member() is none
  claim never panics
  claim @entries.size == old @entries.size
  claim every i, entry in @entries {
    entry.is_like((old @entries)[i]) and entry.noted() <= max((old @entries)[i].noted(), member)
  }

  @entries[@last].set_member(member)
}

inline fn StringTable.move_to(edit self, index: Size) {
  proved require index < @entries.size
  claim never panics
  claim @entries.size == old @entries.size, @keeps(old self), @last == index
  claim @entries[old @last].successor() == index

  @entries[@last].set_successor(index)
  @last = u32(index)
}

pub inline fn StringTable.prefetch_last(self) {
  if not @entries.is_empty() { @entries.prefetch(@last) }
}

// Fetches the place of the next new entry.
pub inline fn StringTable.prefetch_end(self) {
  if @credit > 0 { @entries.prefetch(@entries.size) }
}

pub inline fn StringTable.prefetch_successor(self) {
  if not @entries.is_empty() { @entries.prefetch(@successor()) }
}

// Fetches up to this many of a decoder's entries. The first are usually the most common.
pub inline fn StringTable.prefetch_first(self, count: Size) {
  for index in 0..min(count, @entries.size) by 8 { @entries.prefetch(index) }
}
