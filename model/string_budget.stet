// The room that the string tables share, and what happens when it runs out.
//
// Each end pays for an entry with `spend`. If it can't afford one, it first calls `free_room`,
// which empties some tables, and then `pack_texts` for the rest. That lets a long stream follow
// values that drift.

import ../coding/versions { Rules, max_entry_size }
import ./paths { PathModel, Paths, entry_count_of, text_size_of }
import ./strings { StringTable, bytes_to_keep, entry_overhead, max_string_bytes }

pub type StringBudget { capacity: Size, pub readonly spent: Int = 0 }
  claim @capacity <= max_string_bytes
  // The tables only pass their capacity if that's too small for a single entry.
  claim 0 <= @spent <= max(@capacity, max_entry_size + entry_overhead)

pub fn StringBudget.new(capacity: Size) -> StringBudget {
  require capacity <= max_string_bytes

  StringBudget { capacity }
}

pub inline fn StringBudget.can_afford(self, size: Size) -> Bool {
  @spent + bytes_to_keep(size) <= @capacity
}

// Pays for an entry whose text has this size.
pub inline fn StringBudget.spend(edit self, size: Size) {
  proved require size <= max_entry_size, @can_afford(size) or @spent == 0
  claim never panics
  claim terminates
  claim @spent == old @spent + size + entry_overhead

  @spent += bytes_to_keep(size)
}

// Empties enough tables that an eighth of the room is free once a text of this size has been added.
// Returns the size of the texts that are left.
pub fn free_room<Mark: Plain>(edit paths: Paths<Mark>, size: Size) -> Size {
  proved require paths.is_sound(), size <= max_entry_size
  claim never panics
  claim terminates
  claim paths.is_sound(), has_only_emptied(paths, old paths)
  claim result == paths.text_size(), result == paths.text_bytes()
  claim paths.budget.capacity == old paths.budget.capacity
  claim paths.budget.spent <= max(paths.budget.capacity - bytes_to_keep(size), 0)

  room = max(paths.budget.capacity * 7 / 8 - bytes_to_keep(size), 0)
  kept = if paths.rules.keeps_useful_tables() {
    choose_tables(paths.models, room)
  } else {
    List.filled(paths.models.size, 0)
  }

  (bytes, text_size) = keep_tables(edit paths.models, kept, paths.rules)
  paths.budget.spent = bytes
  text_size
}

// Whether each string table is as it was, or has been cleared.
spec fn has_only_emptied<Mark: Plain>(paths: Paths<Mark>, earlier: Paths<Mark>) -> Bool {
  paths.models.size == earlier.models.size
    and every path, model in paths.models { model.is_kept_or_emptied(earlier.models[path]) }
}

// Whether it has each table's bytes, or 0 for one that isn't kept.
spec fn is_choice_of<Mark: Plain>(kept: [Int], models: [PathModel<Mark>]) -> Bool {
  kept.size == models.size and every path, bytes in kept {
    bytes >= 0 and (bytes == 0 or bytes == models[path].strings.bytes())
  }
}

// Chooses the tables to keep in this much room, by their standing and then the smallest first.
fn choose_tables<Mark: Plain>(models: [PathModel<Mark>], room: Size) -> List<Int> {
  claim never panics
  claim terminates
  claim is_choice_of(result, models), result.sum() <= room

  weights = models.map(model => weigh(model.strings))
  var kept = List.filled(models.size, 0), left = room
  for path in weights.sorted_indexes((a, b) => (Int(a.0), a.1) < (Int(b.0), b.1)) {
    invariant is_choice_of(kept, models) and left >= 0 and kept.sum() + left <= room

    (_, bytes) = weights[path]
    if bytes > left { break }
    kept[path] = bytes
    left -= bytes
  }

  kept
}

// Whether a table's values have recurred since the tables were last full, only before that, or
// never. They count if they hold a sixteenth of its bytes, which is half of what keeps it adding.
type Standing = busy | idle | unused

// Returns the table's standing, and the bytes that it counts for.
fn weigh<Mark: Plain>(table: StringTable<Mark>) -> (Standing, Size) {
  claim never panics
  claim terminates
  claim result.1 == table.bytes()

  var bytes = 0, used = 0, busy = 0
  for at, entry in table.entries {
    invariant 0 <= used <= bytes and 0 <= busy <= bytes <= at * bytes_to_keep(max_entry_size)

    weight = bytes_to_keep(entry.size())
    bytes += weight
    if not entry.is_unused() { used += weight }
    if not entry.is_idle() { busy += weight }
  }

  (if 16 * busy >= bytes { :busy } else if 16 * used >= bytes { :idle } else { :unused }, bytes)
}

// Empties the other tables. Returns the bytes that are left, and how many of those are text.
fn keep_tables<Mark: Plain>(
  edit models: [PathModel<Mark>],
  kept: [Int],
  rules: Rules,
) -> (Size, Size) {
  proved require is_choice_of(kept, models), kept.sum() <= max_string_bytes
  claim never panics
  claim terminates
  claim every path, model in models { model.is_kept_or_emptied((old models)[path]) }
  claim result.0 == kept.sum(), result.1 == text_size_of(models)
  claim result.0 == result.1 + entry_overhead * entry_count_of(models)

  var bytes = 0, entries = 0
  for path in 0..models.size {
    invariant every i, model in models {
      if i < path {
        model.is_kept_or_emptied((old models)[i])
      } else {
        identical(model, (old models)[i])
      }
    }

    invariant bytes == kept[..path].sum() and entries == entry_count_of(models[..path])
    invariant bytes == text_size_of(models[..path]) + entry_overhead * entries
    invariant 0 <= entry_overhead * entries <= bytes

    if kept[path] == 0 { models[path].empty_table(rules) }
    bytes += kept[path]
    entries += models[path].strings.entries.size
  }

  (bytes, bytes - entry_overhead * entries)
}
