// Lets an encoder find a value in its path's string table, and write it as an index.

import ./coding/coder { Writer }
import ./model/hashing { mixed }
import ./model/ops { write_op }
import ./model/paths { PathId, PathModel, Paths }
import ./model/room { make_room }
import ./model/snippet { Snippet }
import ./model/string_budget { free_room }
import ./model/strings { Entry, max_entries }
import ./model/text_store { LongTexts, has_texts_in, pack_texts }
import ./watch { Watch }

// An encoder marks each entry with its text's fingerprint.
internal type Fingerprint = u64

// A hash table of the first `hashed` entries of one path. A slot is an index plus one, below a few
// bits of the entry's hash, which rule out most entries without a look at them. `watch` is for the
// values that the path's table leaves out.
type Slots { slots: List<u32> = [], hashed: Size = 0, watch: Box<Watch>? = none }

// A table never has more than this many slots for each entry.
const max_slots_per_entry = 8

const index_mask: u32 = (1 << 20) - 1

// An entry that's further than this from its slot is never found. So texts that were chosen to
// collide cost some space, and no time.
const max_probes = 8

internal type StringFinder { paths: List<Slots> = [], long_texts: LongTexts = LongTexts {} }

// Whether it has the string tables' texts, and all that it holds is in proportion to those tables,
// which have a capacity.
internal spec fn StringFinder.fits(self, paths: Paths<Fingerprint>) -> Bool {
  opaque

  @long_texts.bytes.size <= paths.text_bytes()
    and (every model in paths.models { has_texts_in(model.strings, @long_texts) })
    and @paths.size <= paths.models.size
    and every path, table in @paths {
      table.slots.size <= max_slots_per_entry * paths.models[path].strings.entries.size
    }
}

// Whether it has only made slots for one path, which has this many entries.
internal spec fn StringFinder.has_only_hashed(
  self,
  earlier: StringFinder,
  path: PathId,
  entries: Int,
) -> Bool {
  @long_texts.bytes.size == earlier.long_texts.bytes.size
    and @paths.size == earlier.paths.size
    and every other, table in @paths {
      table.slots.size == earlier.paths[other].slots.size
        or (other == path and table.slots.size <= max_slots_per_entry * entries)
    }
}

internal fn StringFinder.new() -> StringFinder {
  claim every paths: Paths<Fingerprint> {
    if paths.text_bytes() == 0 and paths.models.all(model => model.strings.entries.is_empty()) {
      result.fits(paths)
    }
  }

  StringFinder {}
}

// Writes the value and returns true if the path's table has it.
internal inline fn StringFinder.write(
  edit self,
  edit writer: Writer,
  path: PathId,
  edit model: PathModel<Fingerprint>,
  text: Snippet,
  fingerprint: Fingerprint,
  is_number: Bool,
) -> Bool {
  claim @has_only_hashed(old self, path, model.strings.entries.size)
  claim model.strings.has_entries_of(old model.strings)
  claim if result { model.strings.entries.size > 0 }

  edit table = model.strings
  if table.entries.is_empty() { return false }
  var index = table.successor()
  is_guessed = @holds(table.entries[index], text, fingerprint, is_number)
  if not is_guessed {
    index = @find(path, table.entries, text, fingerprint, is_number) else return false
  }

  spec found = index
  trust = table.trust
  table.trust = trust -% (trust >> 4) +% (if is_guessed { 16 } else { 0 })

  // A guess that's right by chance would only blur the odds of a small index.
  if is_guessed and (trust > 208 or index >= 8) {
    write_op(edit writer, edit model.ops, :successor)
  } else {
    write_op(edit writer, edit model.ops, :recalled)
    model.indexes.write(edit writer, index)
    if index >= model.front { index = @paths[path].promote(edit model, index) }
  }

  model.strings.reuse(index)

  // If it was promoted, the entry that gave way is where this one was found.
  prove model.strings.has_only_swapped(old model.strings, found)
  true
}

// Shows the path's watch a value that its table leaves out. Returns whether it's seen to recur.
internal inline fn StringFinder.observe(edit self, path: PathId, fingerprint: Fingerprint) -> Bool {
  claim every paths: Paths<Fingerprint> {
    if (old self).fits(paths) and path < paths.models.size { @fits(paths) }
  }

  if path >= @paths.size or @paths[path].watch is none { @add_watch(path) }
  edit watch = @paths[path].watch else panic("it was just added")
  watch.value.observe(fingerprint)
}

fn StringFinder.add_watch(edit self, path: PathId) {
  @paths.grow_to(Int(path) + 1, Slots {})
  @paths[path].watch = Box.of(Watch())
}

// Adds a value that the path's table wants.
internal fn StringFinder.remember(
  edit self,
  edit paths: Paths<Fingerprint>,
  path: PathId,
  text: Snippet,
  fingerprint: Fingerprint,
  is_number: Bool,
) {
  proved require paths.is_sound(), @fits(paths), path < paths.models.size
  proved require text.is_whole(), paths.models[path].strings.wants(text.size, paths.rules)
  claim never panics
  claim paths.is_sound(), @fits(paths), paths.models.size == old paths.models.size
  claim every i, model in paths.models {
    identical(model.text_model, (old paths.models)[i].text_model)
  }

  if not paths.budget.can_afford(text.size) {
    size = free_room(edit paths, text.size)
    if not paths.rules.keeps_watches() { @paths.clear() }
    @drop_slots(paths)
    pack_texts(edit paths, edit @long_texts, size)
  }

  if path >= @paths.size { @paths.grow_to(Int(path) + 1, Slots {}) }
  paths.budget.spend(text.size)
  paths.models[path].strings.add(fingerprint, @long_texts.bytes.size, text.size, is_number)
  @paths[path].keep_up(paths.models[path].strings.entries)
  if text.is_short() { return }
  make_room(edit @long_texts.bytes, text.size)
  @long_texts.bytes.extend(text.long_bytes())
}

// Drops the slots of the tables that have been emptied.
fn StringFinder.drop_slots(edit self, paths: Paths<Fingerprint>) {
  proved require @paths.size <= paths.models.size
  claim never panics
  claim @paths.size == old @paths.size
  claim every path, table in @paths {
    table.slots.size
      == if paths.models[path].strings.entries.is_empty() {
        0
      } else {
        (old @paths)[path].slots.size
      }
  }

  for path, edit table in @paths {
    if paths.models[path].strings.entries.is_empty() { table = Slots { watch: table.watch.take() } }
  }
}

inline fn StringFinder.holds(
  self,
  entry: Entry<Fingerprint>,
  text: Snippet,
  fingerprint: Fingerprint,
  is_number: Bool,
) -> Bool {
  entry.mark == fingerprint
    and entry.size() == text.size
    and entry.is_number() == is_number
    and (text.is_short() or text.is_long_prefix_of(@long_texts.bytes[entry.start()..]))
}

inline fn StringFinder.find(
  edit self,
  path: PathId,
  entries: [Entry<Fingerprint>],
  text: Snippet,
  fingerprint: Fingerprint,
  is_number: Bool,
) -> Size? {
  claim @has_only_hashed(old self, path, entries.size)

  if @paths[path].hashed < entries.size { @paths[path].catch_up(entries) }
  slots = @paths[path].slots[..]
  home = home_of(fingerprint)
  for probe in home..home + max_probes {
    slot = slots[probe & (slots.size - 1)]
    if slot == 0 { break }
    if (slot ^ u32.wrap(home)) > index_mask { continue }
    index = Int(slot & index_mask) - 1
    if @holds(entries[index], text, fingerprint, is_number) { return index }
  }

  none
}

// Which entries are out of reach depends on when the table grows, and so do the bytes of a stream.
fn Slots.catch_up(edit self, entries: [Entry<Fingerprint>]) {
  claim @slots.size == old @slots.size or @slots.size <= max_slots_per_entry * entries.size

  if 3 * entries.size > @slots.size {
    @slots = List.filled(4 << u64(entries.size).bit_width(), u32(0))
    @hashed = 0
  }

  for index in @hashed..entries.size { @insert(entries[index].mark, index) }
}

// Hashes a new entry at once if the table doesn't have to grow, since its slot is still in the
// cache.
inline fn Slots.keep_up(edit self, entries: [Entry<Fingerprint>]) {
  proved require entries.size <= max_entries
  claim never panics
  claim @slots.size == old @slots.size

  if @hashed == entries.size - 1 and 3 * entries.size <= @slots.size {
    @insert(entries[@hashed].mark, @hashed)
  }
}

inline fn Slots.insert(edit self, fingerprint: Fingerprint, index: Size) {
  @hashed = index + 1
  home = home_of(fingerprint)
  for probe in home..home + max_probes {
    edit slot = @slots[probe & (@slots.size - 1)]
    if slot == 0 {
      slot = (u32.wrap(home) & ~index_mask) | u32(index + 1)
      return
    }
  }
}

// Has the model promote an entry, and mends the slots of the two that change places.
fn Slots.promote(edit self, edit model: PathModel<Fingerprint>, index: Size) -> Size {
  claim @slots.size == old @slots.size
    or @slots.size <= max_slots_per_entry * model.strings.entries.size

  if @hashed < model.strings.entries.size { @catch_up(model.strings.entries) }
  (promoted, displaced) =
    (@slot_of(model.strings.entries, index), @slot_of(model.strings.entries, model.front))
  place = model.promote(index)
  if promoted is some(at) { @slots[at] = (@slots[at] & ~index_mask) | u32(place + 1) }
  if displaced is some(at) { @slots[at] = (@slots[at] & ~index_mask) | u32(index + 1) }
  place
}

// Returns none if the entry was out of reach.
inline fn Slots.slot_of(self, entries: [Entry<Fingerprint>], index: Size) -> Size? {
  home = home_of(entries[index].mark)
  for probe in home..home + max_probes {
    at = probe & (@slots.size - 1)
    if @slots[at] & index_mask == index + 1 { return at }
  }

  none
}

inline fn home_of(fingerprint: Fingerprint) -> Int { Int(mixed(fingerprint) >> 32) }

internal inline fn StringFinder.prefetch_path(self, path: PathId) { @paths.prefetch(path) }

// Fetches the first slot that a search would look at, and any watch. Returns what `likely_index`
// needs.
internal inline fn StringFinder.prefetch_slot(self, path: PathId, fingerprint: Fingerprint) -> u32 {
  home = home_of(fingerprint)
  if @paths.get(path) is some(table) {
    table.slots.prefetch(home & (table.slots.size - 1))
    if table.watch is some(watch) { watch.value.prefetch() }
  }

  u32(home)
}

// Returns the entry that a search would look at first, or -1.
internal inline fn StringFinder.likely_index(self, path: PathId, home: u32) -> Int {
  slots = (@paths.get(path) else return -1).slots[..]
  slot = slots.get(Int(home) & (slots.size - 1)) else return -1
  if (slot ^ home) > index_mask { -1 } else { Int(slot & index_mask) - 1 }
}

internal inline fn StringFinder.prefetch_text(self, entry: Entry<Fingerprint>) {
  @long_texts.bytes.prefetch(entry.start())
}

internal inline fn StringFinder.prefetch_end(self) {
  @long_texts.bytes.prefetch(@long_texts.bytes.size)
}
