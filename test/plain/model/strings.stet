// One path's table of the strings and numbers that it has seen, so that a repeat costs an index.
//
// Adding a value spends one credit, and the first time that one comes back earns several. So a path
// whose values rarely recur runs out and stops adding, and starts again if they do come back.
//
// From version 2 on, each entry whose index is sent joins the first `front` entries, which cost
// least. And the index past the last entry wakes the table, which an encoder sends if it sees that
// a value which was left out has come back.

import ../coding/coder { Reader, Writer }
import ../coding/frames { Version }
import ../coding/magnitudes { Magnitudes }
import ../coding/odds { Odds }
import /errors { DecodeError }
import ./hashing { hash_of, mixed }
import ./ops { Op, write_op }

const first_credit = 256
const credit_for_reuse = 8
const max_credit = 1024

// A longer text is left to the speller, which finds repeats too.
fn max_entry_size(version: Version) -> Size {
  if version >= 4 { 32_768 } else { 512 }
}

// A long text counts as several values, in what it spends and in what it earns.
fn cost_of(size: Size) -> Int { max(size.ceil_div(512), 1) }

// About what an entry takes beside its text.
const entry_overhead = 32

// `successor` is the entry that came after this one last time.
data Entry {
  start: u32,
  size: u16,
  is_number: Bool,
  was_reused: Bool = false,
  was_reused_lately: Bool = false,
  successor: u32 = 0,
}

pub type StringTable {
  texts: Text = "",
  entries: List<Entry> = [],
  last: u32 = 0,
  credit: Int = first_credit,
  indexes: Magnitudes = Magnitudes(),
  front: Size = 0,

  // Only an encoder keeps the rest. `slots` is a hash table of the first `hashed` entries, each as
  // its index plus one, below a few bits of its hash. `trust` says how often the successor has been
  // right lately, out of 256.
  slots: List<u32> = [],
  hashed: Size = 0,
  trust: Int = 256,

  // The hashes of some values that were left out, and the place in that series of the next to keep.
  watched: Map<Int, u64> = Map(),
  watched_count: u64 = 0,
  left_out: u64 = 0,
  next_watched: u64 = 0,
}

pub fn StringTable.new() -> StringTable { StringTable {} }

// Version 2 doesn't give an emptied table its first credit again.
pub fn StringTable.emptied(self, version: Version) -> StringTable {
  if version == 1 { StringTable {} } else { StringTable { credit: @credit } }
}

// Version 4 goes on watching for the same values too.
pub fn StringTable.emptied_but_watching(self) -> StringTable {
  StringTable {
    credit: @credit,
    watched: copy @watched,
    watched_count: @watched_count,
    left_out: @left_out,
    next_watched: @next_watched,
  }
}

pub fn StringTable.bytes(self) -> Int { @bytes_where(_ => true) }

fn StringTable.bytes_where(self, counts: fn(Entry) -> Bool) -> Int {
  @entries.filter(counts).sum(entry => Int(entry.size) + entry_overhead)
}

// Version 4 empties the table with the greatest first.
pub fn StringTable.blame(self) -> (Bool, Bool, Int) {
  is_unused = 16 * @bytes_where(entry => entry.was_reused) < @bytes()
  is_idle = 16 * @bytes_where(entry => entry.was_reused_lately) < @bytes()
  (is_unused, is_idle, @bytes())
}

pub fn StringTable.age(edit self) {
  for edit entry in @entries { entry.was_reused_lately = false }
}

pub fn StringTable.size(self) -> Size { @entries.size }

pub fn StringTable.wants(self, text: Str, version: Version) -> Bool {
  @credit > 0 and text.size <= max_entry_size(version)
}

pub fn bytes_to_keep(text: Str) -> Int { text.size + entry_overhead }

pub fn StringTable.add(edit self, text: Str, is_number: Bool) {
  @credit = max(@credit - cost_of(text.size), 0)
  @entries.push(Entry { start: u32(@texts.size), size: u16(text.size), is_number })
  @texts.add(text)
  @move_to(@entries.size - 1)
}

pub inline fn StringTable.text(self, index: Size) -> Str {
  entry = @entries[index]
  @texts[entry.start..Int(entry.start) + entry.size]
}

pub inline fn StringTable.is_number(self, index: Size) -> Bool { @entries[index].is_number }

inline fn StringTable.move_to(edit self, index: Size) {
  @entries[@last].successor = u32(index)
  @last = u32(index)
}

inline fn StringTable.reuse(edit self, index: Size) {
  @move_to(index)
  @entries[index].was_reused_lately = true
  if not @entries[index].was_reused {
    @entries[index].was_reused = true
    @credit = min(@credit + credit_for_reuse * cost_of(@entries[index].size), max_credit)
  }
}

// Returns the entry's new index. The one that was there takes its old one.
fn StringTable.promote(edit self, index: Size) -> Size {
  if index < @front { return index }
  place = @front
  @front += 1
  @entries.swap(place, index)
  if @last == place or @last == index { @last = u32(place + index - @last) }
  place
}

// Writes the value and returns true if the table has it.
pub inline fn StringTable.write(
  edit self,
  edit writer: Writer,
  edit ops: Odds,
  text: Str,
  is_number: Bool,
  version: Version,
) -> Bool {
  if @entries.is_empty() or text.size > max_entry_size(version) { return false }
  guess = Int(@entries[@last].successor)
  is_guessed = @holds(guess, text, is_number)
  var index = if is_guessed { guess } else { @find(text, is_number) else return false }

  // A guess that's right by chance would only blur the odds of a small index.
  if is_guessed and (@trust > 208 or index >= 8) {
    write_op(edit writer, edit ops, :successor)
  } else {
    write_op(edit writer, edit ops, :recalled)
    @indexes.write(edit writer, index)
    if version >= 2 { index = @promote_with_slots(index) }
  }

  @trust += 16 * Int(is_guessed) - (@trust >> 4)
  @reuse(index)
  true
}

// Says that the next text has recurred, though the table doesn't have it.
pub fn StringTable.write_waking(edit self, edit writer: Writer, edit ops: Odds) {
  write_op(edit writer, edit ops, :recalled)
  @indexes.write(edit writer, @entries.size)
  @wake()
}

// Whether a text that the table doesn't have is seen to recur. `lacks_path` is for a key.
pub fn StringTable.notices(edit self, text: Str, lacks_path: Bool, version: Version) -> Bool {
  is_watched = if text.size > max_entry_size(version) { lacks_path } else { @credit == 0 }
  is_watched and @has_come_back(text)
}

fn StringTable.has_come_back(edit self, text: Str) -> Bool {
  hash = hash_of(text) >> 33
  if @watched.any((_, kept) => kept == hash) {
    @watched.retain((_, kept) => kept != hash)
    return true
  }

  if @left_out == @next_watched {
    @watched_count += 1
    @watched[min(@watched_count.trailing_zeros(), 13)] = hash
    @next_watched += 24 + mixed(@watched_count) % 16
  }

  @left_out += 1
  false
}

fn StringTable.wake(edit self) {
  @credit = min(@credit + credit_for_reuse, max_credit)
  @front = 0
}

// Returns the index of the entry that :successor or :recalled stands for, or none if it's woken.
pub inline fn StringTable.read(edit self, edit reader: Reader, op: Op, version: Version) -> Size?
    fails DecodeError {
  if op is :successor and @entries.is_empty() { fail :malformed }
  var index = if op is :successor {
    Int(@entries[@last].successor)
  } else {
    @indexes.read(edit reader)
  }

  if version >= 2 and index == @entries.size {
    @wake()
    return none
  }

  if index >= @entries.size { fail :malformed }
  if version >= 2 and op is :recalled { index = @promote(index) }
  @reuse(index)
  index
}

inline fn StringTable.holds(self, index: Size, text: Str, is_number: Bool) -> Bool {
  entry = @entries[index]
  entry.size == text.size
    and entry.is_number == is_number
    and @texts.bytes[entry.start..Int(entry.start) + text.size] == text.bytes
}

// An entry that's further than this from its slot is never found. So texts that were chosen to
// collide cost some space, and no time.
const max_probes = 8

const index_mask: u32 = (1 << 20) - 1

fn StringTable.find(edit self, text: Str, is_number: Bool) -> Size? {
  if @hashed < @entries.size { @hash_new_entries() }
  home = home_of(text)
  for probe in 0..max_probes {
    slot = @slots[(home + probe) & (@slots.size - 1)]
    if slot == 0 { break }
    index = Int(slot & index_mask) - 1
    if slot & ~index_mask == tag_of(home) and @holds(index, text, is_number) { return index }
  }

  none
}

fn StringTable.promote_with_slots(edit self, index: Size) -> Size {
  if index < @front { return index }
  if @hashed < @entries.size { @hash_new_entries() }
  place = @promote(index)
  var nearby = Set<Int>()
  for moved in [place, index] {
    for probe in 0..max_probes {
      nearby.add((home_of(@text(moved)) + probe) & (@slots.size - 1))
    }
  }

  for at in nearby {
    named = Int(@slots[at] & index_mask) - 1
    if named == place or named == index {
      @slots[at] = (@slots[at] & ~index_mask) | u32(place + index - named + 1)
    }
  }

  place
}

fn StringTable.hash_new_entries(edit self) {
  if 3 * @entries.size > @slots.size {
    @slots = List.filled(4 << u64(@entries.size).bit_width(), u32(0))
    @hashed = 0
  }

  for index in @hashed..@entries.size {
    home = home_of(@text(index))
    for probe in 0..max_probes {
      edit slot = @slots[(home + probe) & (@slots.size - 1)]
      if slot == 0 {
        slot = tag_of(home) | u32(index + 1)
        break
      }
    }
  }

  @hashed = @entries.size
}

// Rules out most entries without a look at them.
inline fn tag_of(home: Int) -> u32 { u32.wrap(home) & ~index_mask }

inline fn home_of(text: Str) -> Int { Int(hash_of(text) >> 32) }
