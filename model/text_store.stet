// Each end keeps the texts of all its string tables in one store, and an entry says where its own
// starts. Once some tables have been emptied, both ends pack their stores in the same way.

import ./paths { Paths, text_size_of }
import ./snippet { head_size }
import ./strings { Entry, StringTable, max_string_bytes, size_of }

pub trait TextStore: Owned {
  const has_short_texts: Bool

  spec has_text(self, start: Int, size: Int) -> Bool

  with_room(size: Size) -> Self

  // Where the next text will start.
  next_start(self) -> Size

  // Appends one of another store's texts.
  copy_text(edit self, other: Self, start: Size, size: Size)
    proved require other.has_text(start, size)
}

// A decoder's store has every text.
pub Text is TextStore {
  has_short_texts = true

  spec fn has_text(self, start: Int, size: Int) -> Bool {
    @is_boundary(start) and @is_boundary(start + size)
  }

  fn with_room(size: Size) -> Text {
    var store = ""
    store.reserve(size)
    store
  }

  inline fn next_start(self) -> Size { @size }

  inline fn copy_text(edit self, other: Text, start: Size, size: Size) {
    @add(other[start..start + size])
  }
}

// An encoder's store leaves out the short texts, since their fingerprints tell them apart.
pub data LongTexts { bytes: List<u8> = [] }

pub LongTexts is TextStore {
  has_short_texts = false

  spec fn has_text(self, start: Int, size: Int) -> Bool {
    size <= head_size or start + size <= @bytes.size
  }

  fn with_room(size: Size) -> LongTexts {
    var store = LongTexts {}
    store.bytes.reserve_exact(size)
    store
  }

  inline fn next_start(self) -> Size { @bytes.size }

  inline fn copy_text(edit self, other: LongTexts, start: Size, size: Size) {
    if size > head_size { @bytes.extend(other.bytes[start..start + size]) }
  }
}

pub spec fn has_texts_in<Mark: Plain, Store: TextStore>(
  table: StringTable<Mark>,
  store: Store,
) -> Bool {
  every entry in table.entries { is_in(entry, store) }
}

pub spec fn is_in<Mark: Plain, Store: TextStore>(entry: Entry<Mark>, store: Store) -> Bool {
  store.has_text(entry.start(), entry.size())
}

// Whether it has grown by just what it keeps of texts that add up to `size`.
spec fn has_grown_by<Store: TextStore>(store: Store, earlier_end: Int, size: Int) -> Bool {
  growth = store.next_start() - earlier_end
  0 <= growth <= size and (growth == size or not Store.has_short_texts)
}

// Drops the texts of the tables that have been emptied. Those of the others add up to `size`.
pub fn pack_texts<Mark: Plain, Store: TextStore>(
  edit paths: Paths<Mark>,
  edit store: Store,
  size: Size,
) {
  proved require paths.is_sound(), size == paths.text_size(), size < max_string_bytes
  proved require every model in paths.models { has_texts_in(model.strings, store) }
  claim never panics
  claim terminates
  claim paths.is_sound(), paths.has_counts_of(old paths), has_grown_by(store, 0, size)
  claim every model in paths.models { has_texts_in(model.strings, store) }

  var kept = Store.with_room(size)
  for path in 0..paths.models.size {
    invariant has_grown_by(kept, 0, text_size_of((old paths.models)[..path]))
    invariant every i, model in paths.models {
      if i < path {
        has_texts_in(model.strings, kept)
      } else {
        identical(model.strings, (old paths.models)[i].strings)
      }
    }

    move_table(edit paths.models[path].strings, store, edit kept)
  }

  store = kept
}

// Moves one table's texts from `store` to the end of `kept`.
fn move_table<Mark: Plain, Store: TextStore>(
  edit table: StringTable<Mark>,
  store: Store,
  edit kept: Store,
) {
  proved require has_texts_in(table, store),
    kept.next_start() + table.text_size() < max_string_bytes
  claim never panics
  claim terminates
  claim has_texts_in(table, kept), table.has_notes_of(old table)
  claim has_grown_by(kept, (old kept).next_start(), (old table).text_size())
  claim every entry: Entry<Mark> {
    if is_in(entry, old kept) { is_in(entry, kept) }
  }

  for index in 0..table.entries.size {
    invariant table.has_notes_of(old table)
    invariant has_grown_by(kept, (old kept).next_start(), size_of((old table.entries)[..index]))

    invariant every i, entry in table.entries {
      if i < index { is_in(entry, kept) } else { is_in(entry, store) }
    }

    (start, size) = (table.entries[index].start(), table.entries[index].size())
    table.carry_over(index, kept.next_start())
    kept.copy_text(store, start, size)
  }
}
