// Lets an encoder find a value in its path's string table, and write it as an index.

import ./coding/coder { Writer }
import ./model/hashing { mixed }
import ./model/ops { write_op }
import ./model/paths { PathId, PathModel, Paths }
import ./model/snippet { Snippet }
import ./model/strings { Entry, max_entry_size }

// An encoder marks each entry with its text's fingerprint.
internal type Fingerprint = u64

// A hash table of the first `hashed` entries of one path. A slot is an index plus one, below a few
// bits of the entry's hash, which rule out most entries without a look at them.
type Slots { slots: List<u32> = [], hashed: Size = 0 }

const index_mask: u32 = (1 << 20) - 1

// An entry that's further than this from its slot is never found. So texts that were chosen to
// collide cost some space, and no time.
const max_probes = 8

// `long_texts` has the entries that their fingerprints don't settle.
internal type StringFinder { paths: List<Slots> = [], long_texts: List<u8> = [] }

internal fn StringFinder.new() -> StringFinder { StringFinder {} }

// Writes the value and returns true if the path's table has it.
internal inline fn StringFinder.write(
  edit self,
  edit writer: Writer,
  path: PathId,
  edit model: PathModel<Fingerprint>,
  text: Snippet,
  fingerprint: Fingerprint,
  is_number: Bool,
) -> Bool {
  edit table = model.strings
  if table.entries.is_empty() or text.size > max_entry_size { return false }
  var index = table.successor()
  is_guessed = @holds(table.entries[index], text, fingerprint, is_number)
  if not is_guessed {
    index = @find(path, table.entries, text, fingerprint, is_number) else return false
  }

  trust = table.trust
  table.trust = trust -% (trust >> 4) +% (if is_guessed { 16 } else { 0 })
  table.reuse(index)

  // A guess that's right by chance would only blur the odds of a small index.
  if is_guessed and (trust > 208 or index >= 8) {
    write_op(edit writer, edit model.ops, :successor)
  } else {
    write_op(edit writer, edit model.ops, :recalled)
    model.indexes.write(edit writer, index)
  }

  true
}

// Adds a value that the path's table wants.
internal fn StringFinder.remember(
  edit self,
  edit paths: Paths<Fingerprint>,
  path: PathId,
  text: Snippet,
  fingerprint: Fingerprint,
  is_number: Bool,
) {
  if paths.make_room_for_string(text.size) { self = StringFinder {} }
  if path >= @paths.size { @paths.grow_to(Int(path) + 1, Slots {}) }
  paths.models[path].strings.add(fingerprint, @long_texts.size, text.size, is_number)
  @paths[path].keep_up(paths.models[path].strings.entries)
  if not text.is_short() { @long_texts.extend(text.long_bytes()) }
}

inline fn StringFinder.holds(
  self,
  entry: Entry<Fingerprint>,
  text: Snippet,
  fingerprint: Fingerprint,
  is_number: Bool,
) -> Bool {
  entry.mark == fingerprint
    and entry.size() == text.size
    and entry.is_number() == is_number
    and (text.is_short() or text.is_long_prefix_of(@long_texts[entry.start()..]))
}

inline fn StringFinder.find(
  edit self,
  path: PathId,
  entries: [Entry<Fingerprint>],
  text: Snippet,
  fingerprint: Fingerprint,
  is_number: Bool,
) -> Size? {
  if @paths[path].hashed < entries.size { @paths[path].catch_up(entries) }
  slots = @paths[path].slots[..]
  home = home_of(fingerprint)
  for probe in home..home + max_probes {
    slot = slots[probe & (slots.size - 1)]
    if slot == 0 { break }
    if (slot ^ u32.wrap(home)) > index_mask { continue }
    index = Int(slot & index_mask) - 1
    if @holds(entries[index], text, fingerprint, is_number) { return index }
  }

  none
}

// Which entries are out of reach depends on when the table grows, and so do the bytes of a stream.
fn Slots.catch_up(edit self, entries: [Entry<Fingerprint>]) {
  if 3 * entries.size > @slots.size {
    @slots = List.filled(4 << u64(entries.size).bit_width(), u32(0))
    @hashed = 0
  }

  for index in @hashed..entries.size { @insert(entries[index].mark, index) }
}

// Hashes a new entry at once if the table doesn't have to grow, since its slot is still in the
// cache.
inline fn Slots.keep_up(edit self, entries: [Entry<Fingerprint>]) {
  if @hashed == entries.size - 1 and 3 * entries.size <= @slots.size {
    @insert(entries[@hashed].mark, @hashed)
  }
}

inline fn Slots.insert(edit self, fingerprint: Fingerprint, index: Size) {
  @hashed = index + 1
  home = home_of(fingerprint)
  for probe in home..home + max_probes {
    edit slot = @slots[probe & (@slots.size - 1)]
    if slot == 0 {
      slot = (u32.wrap(home) & ~index_mask) | u32(index + 1)
      return
    }
  }
}

inline fn home_of(fingerprint: Fingerprint) -> Int { Int(mixed(fingerprint) >> 32) }

internal inline fn StringFinder.prefetch_path(self, path: PathId) { @paths.prefetch(path) }

// Fetches the first slot that a search would look at, and returns what `likely_index` needs.
internal inline fn StringFinder.prefetch_slot(self, path: PathId, fingerprint: Fingerprint) -> u32 {
  home = home_of(fingerprint)
  if @paths.get(path) is some(table) { table.slots.prefetch(home & (table.slots.size - 1)) }
  u32(home)
}

// Returns the entry that a search would look at first, or -1.
internal inline fn StringFinder.likely_index(self, path: PathId, home: u32) -> Int {
  slots = (@paths.get(path) else return -1).slots[..]
  slot = slots.get(Int(home) & (slots.size - 1)) else return -1
  if (slot ^ home) > index_mask { -1 } else { Int(slot & index_mask) - 1 }
}

internal inline fn StringFinder.prefetch_text(self, entry: Entry<Fingerprint>) {
  @long_texts.prefetch(entry.start())
}

internal inline fn StringFinder.prefetch_end(self) { @long_texts.prefetch(@long_texts.size) }
