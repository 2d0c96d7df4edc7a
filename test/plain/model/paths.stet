// The paths that a stream has used, and the value model of each. A path is the route from the top
// of a document to a value, such as orders[].price. Both ends add the same paths in the same order.

import ../coding/frames { Version }
import ../coding/odds { Odds }
import ./hashing { hash_of, mixed }
import ./numbers { Numbers }
import ./speller { Spelling }
import ./strings { StringTable, bytes_to_keep }

pub type PathId = u16

pub const root: PathId = 0

// Once the table is full, new paths share this many more, by their last step.
const shared_count = 251

// The table remembers this many members for each path that it has room for.
const members_per_path = 16

// An object may be a map, whose keys are ids that never come again. So once a path has this many
// members, a key has to recur to get a path of its own, and the others share one.
const max_unproven_members = 32

// The steps from a path that aren't a key.
pub type Link =
  | items         // The items of an array.
  | after_number  // The item after a number, so that the parts of [x, y] are kept apart.
  | keys          // The keys of an object, when they have to be spelled.
  | stray_keys    // The members whose keys don't have paths of their own.

// A link is `root` until it's first followed.
pub type PathModel {
  pub ops: Odds = Odds(),
  pub strings: StringTable = StringTable(),
  pub spelling: Spelling = Spelling(),
  pub numbers: Numbers = Numbers(),
  links: [PathId; 4] = [root; 4],
  member_count: Int = 0,
}

// `members` finds a path by the hash of its parent and its key. Two with the same hash would share
// a model, at both ends alike, which is harmless.
pub type Paths {
  capacity: Size,
  string_capacity: Size,
  string_bytes: Int = 0,
  pub models: List<PathModel> = [PathModel {}],
  members: Map<u64, PathId> = Map(),
}

pub fn Paths.new(capacity: Size, string_capacity: Size) -> Paths {
  require 1 <= capacity <= 65_536 - shared_count

  Paths { capacity, string_capacity }
}

pub inline fn Paths.follow(edit self, path: PathId, link: Link) -> PathId {
  if @models[path].links[Int(link)] == root {
    next = @add(u64(path) * 4 + u64(Int(link)))
    @models[path].links[Int(link)] = next
  }

  @models[path].links[Int(link)]
}

pub type KeyHash = distinct u64

pub fn hash_key(key: Str) -> KeyHash { KeyHash(hash_of(key)) }

// Returns the path of the member with this key, in an object at `path`.
pub fn Paths.member(
  edit self,
  path: PathId,
  key: KeyHash,
  has_recurred: Bool,
  version: Version,
) -> PathId {
  hash = member_hash(path, key)
  if @members.get(hash) is some(known) { return known }
  if not has_recurred and not @welcomes(path, 1, version) { return @follow(path, :stray_keys) }

  // A member that has to share a path is remembered too, so that its shape can still be learned.
  added = @add(u64(key))
  if @members.size < members_per_path * @capacity {
    @members[hash] = added
    @models[path].member_count += 1
  }

  added
}

pub fn Paths.has_member(self, path: PathId, key: KeyHash) -> Bool {
  @members.has(member_hash(path, key))
}

// Whether this many keys that have never been seen at `path` could join it without being strays.
pub fn Paths.welcomes(self, path: PathId, key_count: Size, version: Version) -> Bool {
  if key_count == 0 { return true }

  // Version 4 keeps half of the paths for keys that recur.
  if version >= 4 and 2 * (@models.size + key_count) > @capacity { return false }
  @models[path].member_count + key_count <= max_unproven_members
}

fn member_hash(path: PathId, key: KeyHash) -> u64 { u64(key) ^ mixed(path) }

// Offers the path's string table a value that it didn't have. When the tables have used all their
// room between them, some or all are emptied, which lets a long stream follow values that drift.
pub inline fn Paths.remember(
  edit self,
  path: PathId,
  text: Str,
  is_number: Bool,
  version: Version,
) {
  if not @models[path].strings.wants(text, version) { return }
  if @string_bytes + bytes_to_keep(text) > @string_capacity {
    if version >= 4 { @forget_some_strings(bytes_to_keep(text)) } else { @forget_strings(version) }
  }

  @string_bytes += bytes_to_keep(text)
  @models[path].strings.add(text, is_number)
}

fn Paths.forget_strings(edit self, version: Version) {
  for edit model in @models { model.strings = model.strings.emptied(version) }
  @string_bytes = 0
}

fn Paths.forget_some_strings(edit self, needed: Int) {
  var blamed = List.filled_by(@models.size, path => (@models[path].strings.blame(), path)).sorted()
  while 8 * (@string_bytes + needed) > 7 * @string_capacity {
    (_, path) = blamed.pop() else break
    @string_bytes -= @models[path].strings.bytes()
    @models[path].strings = @models[path].strings.emptied_but_watching()
  }

  for edit model in @models {
    // An empty table's indexes start again too. Only waking it can have used them.
    if model.strings.size() == 0 { model.strings = model.strings.emptied_but_watching() }
    model.strings.age()
  }
}

// Returns a new path, or if there's no room, the shared one that `hash` picks.
fn Paths.add(edit self, hash: u64) -> PathId {
  if @models.size < @capacity {
    @models.push(PathModel {})
    return u16(@models.size - 1)
  }

  shared = @capacity + Int(hash % shared_count)
  @models.grow_to(shared + 1, PathModel {})
  u16(shared)
}
