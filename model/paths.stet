// The paths that a stream has used, and the value model of each. A path is the route from the top
// of a document to a value, such as orders[].price. Both ends add the same paths in the same order.

import ../coding/magnitudes { Magnitudes }
import ../coding/odds { Odds }
import ../coding/versions { Rules, max_entry_size }
import ./hash_index { HashIndex }
import ./hashing { hash_of, mixed }
import ./numbers { Numbers }
import ./room { make_room }
import ./snippet { Snippet }
import ./speller { Spelling }
import ./string_budget { StringBudget }
import ./strings { StringTable, credit_for_reuse, entry_overhead, max_string_bytes }

pub type PathId = u16

pub const root: PathId = 0

// Once the table is full, new paths share this many more, by their last step.
const shared_count = 251

// With any more of its own, the table would run out of ids.
pub const max_paths = 65_536 - shared_count

// The table grows by this many models at a time.
const model_step = 256

// The table remembers this many members for each path that it has room for.
const members_per_path = 16

// An object may be a map, whose keys are ids that never come again. So once a path has this many
// members, a key has to recur to get a path of its own, and the others share one. A map of maps
// stays below this at each path, so `Rules.reserves_paths` asks the same of every key once half the
// paths are taken.
const max_unproven_members = 32

// The steps from a path that aren't a key.
pub type Link =
  | items         // The items of an array.
  | after_number  // The item after a number, so that the parts of [x, y] are kept apart.
  | keys          // The keys of an object, when they have to be spelled.
  | stray_keys    // The members whose keys don't have paths of their own.

// A link is `root` until it's first followed.
type Routes { member_count: u32 = 0, links: [PathId; 4] = [root; 4] }

// When many streams are open, each cache line that a value needs has to come from memory. So this
// fills four lines exactly, in an order that keeps what's used together in one: the last has `ops`
// and `strings`, which every value needs. `indexes` codes the places in `strings`, and the entries
// below `front` have been promoted.
pub type PathModel<Mark: Plain> {
  pub readonly text_model: Box<Spelling>? = none,
  pub numbers: Numbers = Numbers(),
  pub indexes: Magnitudes = Magnitudes(),
  pub readonly front: u32 = 0,
  routes: Routes = Routes {},
  pub strings: StringTable<Mark> = StringTable(),
  pub ops: Odds = Odds(),
}

pub inline fn PathModel.spelling(edit self) -> edit Spelling {
  if @text_model is none { @add_spelling() }
  edit spelling = @text_model else panic("it was just added")
  spelling.value
}

fn PathModel.add_spelling(edit self) { @text_model = Box.of(Spelling()) }

// A small index costs less, so values that recur mustn't stay behind those that never did. An
// entry that's behind the table's *front* joins it once its index has been sent. Returns its new
// index.
pub fn PathModel.promote(edit self, index: Size) -> Size {
  require @front <= index < @strings.entries.size

  place = Int(@front)
  @strings.swap(place, index)
  @front += 1
  place
}

// Has the table add values again. Its front starts over, since those may be the common ones now.
pub fn PathModel.wake(edit self) {
  @strings.earn(credit_for_reuse)
  @front = 0
}

pub fn PathModel.empty_table(edit self, rules: Rules) {
  @strings.clear(rules)
  @indexes = Magnitudes()
  @front = 0
}

pub spec fn PathModel.is_kept_or_emptied(self, earlier: PathModel<Mark>) -> Bool {
  (identical(@strings, earlier.strings) or @strings.is_cleared_from(earlier.strings))
    and identical(@text_model, earlier.text_model)
    and identical(@routes, earlier.routes)
}

// `members` finds a path by the hash of its parent and its key. Two with the same hash would share
// a model, at both ends alike, which is harmless. `rules` are those of the stream's version.
pub type Paths<Mark: Plain> {
  pub rules: Rules,
  capacity: Size,
  pub budget: StringBudget,
  pub models: List<PathModel<Mark>> = [PathModel {}],
  members: HashIndex = HashIndex(),
}
  claim 1 <= @capacity <= max_paths
  claim @members.size <= members_per_path * @capacity

// Other modules change the models, so these facts can't be claims of the type. The table has no
// more than its capacity and the shared paths, and every path that it names is in it.
pub spec fn Paths.is_sound(self) -> Bool {
  1 <= @models.size <= @capacity + shared_count
    and @members.is_below(@models.size)
    and (every model in @models { 0 <= model.routes.member_count <= @members.size })
    and every model in @models { model.leads_below(@models.size) }
}

pub spec fn PathModel.leads_below(self, count: Int) -> Bool {
  (every link in @routes.links { link < count })
    and every entry in @strings.entries { entry.noted() < count }
}

// Whether any text that it has spelled used one of the first `count` codes.
pub spec fn PathModel.has_code_in(self, count: Int) -> Bool {
  @text_model is not some(spelling) or spelling.has_code_in(count)
}

pub spec fn Paths.entry_count(self) -> Int { entry_count_of(@models) }

pub spec fn entry_count_of<Mark: Plain>(models: [PathModel<Mark>]) -> Int {
  models.sum(model => model.strings.entries.size)
}

// What the string tables have left to spend on their texts, of the bytes that have been counted.
pub spec fn Paths.text_bytes(self) -> Int { @budget.spent - entry_overhead * @entry_count() }

// The size of all the entries' texts.
pub spec fn Paths.text_size(self) -> Int { text_size_of(@models) }

pub spec fn text_size_of<Mark: Plain>(models: [PathModel<Mark>]) -> Int {
  models.sum(model => model.strings.text_size())
}

// Whether all that has changed since `earlier` is the routes, and new paths that have no values.
pub spec fn Paths.extends(self, earlier: Paths<Mark>) -> Bool {
  earlier.models.size <= @models.size
    and @text_bytes() == earlier.text_bytes()
    and every path, model in @models {
      if path < earlier.models.size {
        identical(model.strings, earlier.models[path].strings)
          and identical(model.text_model, earlier.models[path].text_model)
      } else {
        model.strings.entries.is_empty() and model.text_model is none
      }
    }
}

pub fn Paths.new(capacity: Size, string_capacity: Size, rules: Rules) -> Paths<Mark> {
  require 1 <= capacity <= max_paths, string_capacity <= max_string_bytes

  claim result.is_sound(), result.text_bytes() == 0, result.models.size == 1
  claim result.models[root].strings.entries.is_empty(), result.models[root].text_model is none

  Paths { rules, capacity, budget: StringBudget(string_capacity) }
}

pub inline fn Paths.follow(edit self, path: PathId, link: Link) -> PathId {
  proved require @is_sound(), path < @models.size
  claim never panics
  claim terminates
  claim @is_sound(), @extends(old self), result < @models.size

  known = @models[path].routes.links[Int(link)]
  if known != root { known } else { @add_link(path, link) }
}

fn Paths.add_link(edit self, path: PathId, link: Link) -> PathId {
  proved require @is_sound(), path < @models.size
  claim never panics
  claim terminates
  claim @is_sound(), @extends(old self), result < @models.size

  next = @add(u64(path) * 4 + u64(Int(link)))
  @models[path].routes.links[Int(link)] = next
  next
}

pub type KeyHash = distinct u64

pub inline fn hash_key(key: Str) -> KeyHash { KeyHash(hash_of(key)) }

pub inline fn hash_snippet(key: Snippet) -> KeyHash {
  proved require key.is_whole()

  KeyHash(mixed(key.fingerprint()))
}

// Returns the path of the member with this key, in an object at `path`.
pub inline fn Paths.member(edit self, path: PathId, key: KeyHash, has_recurred: Bool) -> PathId {
  proved require @is_sound(), path < @models.size
  claim never panics
  claim terminates
  claim @is_sound(), @extends(old self), result < @models.size

  if @members.get(member_hash(path, key)) is some(known) { return u16(known) }
  @add_member(path, key, has_recurred)
}

// Does the same for the key that was just recalled from the table at `keys`, and has its entry
// remember the answer if that can't change. A shared table's keys can be those of several paths.
pub fn Paths.recalled_member(edit self, path: PathId, keys: PathId, key: KeyHash) -> PathId {
  proved require @is_sound(), path < @models.size, keys < @models.size
  proved require @models[keys].strings.entries.size > 0, @models[keys].strings.last_member() is none
  claim never panics
  claim terminates
  claim @is_sound(), @has_values_of(old self), result < @models.size

  member = @member(path, key, has_recurred: true)
  if keys < @capacity and @has_member(path, key) { @models[keys].strings.note_member(member) }
  member
}

// It's like `extends`, but an entry may have gained a note.
pub spec fn Paths.has_values_of(self, earlier: Paths<Mark>) -> Bool {
  earlier.models.size <= @models.size
    and @text_bytes() == earlier.text_bytes()
    and every path, model in @models {
      if path < earlier.models.size {
        model.strings.entries.size == earlier.models[path].strings.entries.size
          and identical(model.text_model, earlier.models[path].text_model)
          and every i, entry in model.strings.entries {
            entry.is_like(earlier.models[path].strings.entries[i])
          }
      } else {
        model.strings.entries.is_empty() and model.text_model is none
      }
    }
}

fn Paths.add_member(edit self, path: PathId, key: KeyHash, has_recurred: Bool) -> PathId {
  proved require @is_sound(), path < @models.size
  claim never panics
  claim terminates
  claim @is_sound(), @extends(old self), result < @models.size

  if not has_recurred and not @welcomes(path, 1) { return @follow(path, :stray_keys) }

  // A member that has to share a path is remembered too, so that its shape can still be learned.
  added = @add(u64(key))
  if @members.size < members_per_path * @capacity {
    @members.put(member_hash(path, key), added)
    @models[path].routes.member_count += 1
  }

  added
}

pub inline fn Paths.has_member(self, path: PathId, key: KeyHash) -> Bool {
  @members.get(member_hash(path, key)) is not none
}

// Whether this many keys that have never been seen at `path` could join it without being strays.
pub fn Paths.welcomes(self, path: PathId, key_count: Size) -> Bool {
  if key_count == 0 { return true }
  @models[path].routes.member_count + key_count <= max_unproven_members
    and (not @rules.reserves_paths() or @models.size + key_count <= @capacity / 2)
}

// Whether the key has to recur before it can have a path of its own.
pub inline fn Paths.is_stray(self, path: PathId, key: KeyHash) -> Bool {
  not @welcomes(path, 1) and not @has_member(path, key)
}

fn member_hash(path: PathId, key: KeyHash) -> u64 { u64(key) ^ mixed(path) }

// Whether each path has as many entries as it had, and the same model of its text.
pub spec fn Paths.has_counts_of(self, earlier: Paths<Mark>) -> Bool {
  @models.size == earlier.models.size
    and @text_bytes() == earlier.text_bytes()
    and every path, model in @models {
      model.strings.entries.size == earlier.models[path].strings.entries.size
        and identical(model.text_model, earlier.models[path].text_model)
    }
}

// Returns a new path, or if there's no room, the shared one that `hash` picks.
fn Paths.add(edit self, hash: u64) -> PathId {
  proved require @is_sound()
  claim never panics
  claim terminates
  claim @is_sound(), @extends(old self), result < @models.size

  if @models.size < @capacity {
    make_room(edit @models, 1, step: model_step)
    @models.push(PathModel {})
    return u16(@models.size - 1)
  }

  shared = @capacity + Int(hash % shared_count)
  make_room(edit @models, @capacity + shared_count - @models.size, step: model_step)
  @models.grow_to(shared + 1, PathModel {})
  u16(shared)
}

pub inline fn Paths.prefetch_links(self, path: PathId) { @models[path].routes.links.prefetch(0) }

pub inline fn Paths.prefetch_member(self, path: PathId, key: KeyHash) {
  @members.prefetch(member_hash(path, key))
}
