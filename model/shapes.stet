// The shapes that a stream has learned. A shape is an object's keys, in order and with any repeats.
// Each path numbers its own shapes, and an object of a known shape costs just that number.

import ../coding/coder { Reader, Writer }
import ../coding/magnitudes { Magnitudes }
import ../coding/odds { Odds, Symbol }
import ../errors { DecodeError }
import ./paths { PathId }
import ./room { make_room, make_text_room, round_text_room }
import ./snippet { Snippet }

pub type MemberId = u32

// The parent of a value that isn't in a shaped object. No shape has this member.
pub const no_parent: MemberId = 0

// The members in `start..end`.
pub data Shape { start: MemberId, end: MemberId }

// Which shapes have been seen in one place. The last was the one at the index `last` of the path
// `path`, and `start..end` repeats it, so that an object like the last needs only this cache line.
type Prediction {
  odds: Odds = Odds(),
  last: Size = 0,
  path: Int = -1,
  start: Size = 0,
  end: Size = 0,
}

// A place in `predictions`, plus one. It's 0 until it's needed.
pub type PredictionId = u32

// `children` predicts the shape of this member's value, or of the objects in it if it's an array.
// So a shape is predicted from its parent's shape, and its key there.
type Member { key_start: u32 = 0, key_size: u16 = 0, path: PathId = 0, children: PredictionId = 0 }

// `orphans` predicts the shape of an object whose parent has none.
type PathShapes {
  shapes: List<Shape> = [],
  orphans: PredictionId = 0,
  far_indexes: Magnitudes = Magnitudes(),
}

// What a shape counts for, and what each of its members does beside its key.
pub const overhead = 64

// The most that the table can be allowed. Its places then fit in 32 bits.
pub const max_shape_bytes = 4 << 20

pub const max_key_size = (1 << 16) - 1

// This follows the last key, so that a whole word can be loaded from any.
const padding = "        "

data KeyPlace { start: u32 = 0, size: u16 = 0 }

// `room` is how many more bytes the table may count. Nothing is ever removed from it. `last_keys`
// has the key of each path's last member, which its next one usually shares.
pub type Shapes {
  pub readonly room: Int,
  keys: Text = padding,
  last_keys: List<KeyPlace> = [],
  members: List<Member> = [Member {}],
  predictions: List<Prediction> = [],
  paths: List<PathShapes> = [],
  capacity: ProofOnly<Size>,
}
  // All that it holds has been paid for out of its capacity.
  claim @room >= 0, @capacity <= max_shape_bytes, @members.size > 0
  claim overhead * (shape_count(@paths) + @members.size - 1) + @keys.size - padding.size
    <= @capacity - @room
  claim @paths.size <= 1 << 16, @last_keys.size <= 1 << 16
  // Each prediction belongs to one member or one path.
  claim @predictions.size
    <= @members.count(member => member.children > 0) + @paths.count(path => path.orphans > 0)
  // Every place that it holds is in range.
  claim has_key_at(@keys, @keys.size - padding.size, 0), has_key_at(@keys, 0, 0)
  claim every member in @members { has_key_at(@keys, member.key_start, member.key_size) }
  claim every place in @last_keys { has_key_at(@keys, place.start, place.size) }
  claim every member in @members { member.children <= @predictions.size }
  claim every path in @paths { path.orphans <= @predictions.size }
  claim every known in @predictions { known.start <= known.end <= @members.size }
  claim every path in @paths {
    every shape in path.shapes { shape.start <= shape.end <= @members.size }
  }

spec fn shape_count(paths: [PathShapes]) -> Int { paths.sum(path => path.shapes.size) }

spec fn has_key_at(keys: Str, start: Int, size: Int) -> Bool {
  0 <= start
    and start + size + padding.size <= keys.size
    and keys.is_boundary(start)
    and keys.is_boundary(start + size)
}

pub spec fn Shapes.key_of(self, member: Int) -> [u8] {
  require 0 <= member < @members.size

  start = Int(@members[member].key_start)
  @keys.bytes[start..start + @members[member].key_size]
}

pub spec fn Shapes.member_count(self) -> Int { @members.size }

pub spec fn Shapes.has(self, shape: Shape) -> Bool { shape.start <= shape.end <= @members.size }

pub spec fn Shapes.has_prediction(self, id: Int) -> Bool { 0 < id <= @predictions.size }

// Whether it has a place for the path's shapes.
pub spec fn Shapes.reaches(self, path: PathId) -> Bool { path < @paths.size }

// Whether every path that it names is among the first `count`.
pub spec fn Shapes.leads_below(self, count: Int) -> Bool {
  @paths.size <= count
    and @last_keys.size <= count
    and (every member in @members { member.path < count })
    and every known in @predictions { known.path < count }
}

pub spec fn Shapes.has_grown_from(self, earlier: Shapes) -> Bool {
  @room <= earlier.room
    and @members.size >= earlier.members.size
    and @predictions.size >= earlier.predictions.size
    and @paths.size >= earlier.paths.size
}

// Whether it has all that `earlier` had, and has only added paths up to `path`.
pub spec fn Shapes.extends(self, earlier: Shapes, path: PathId) -> Bool {
  @has_grown_from(earlier) and every count: Size {
    if earlier.leads_below(count) and path < count { @leads_below(count) }
  }
}

pub fn Shapes.new(capacity: Size) -> Shapes {
  require capacity <= max_shape_bytes
  claim result.leads_below(1)

  Shapes { room: capacity, capacity: proof_only(capacity) }
}

// For a copy that will go on growing.
pub fn Shapes.round_room(edit self) {
  claim never panics
  claim identical(self, old self)

  round_text_room(edit @keys)
}

pub inline fn Shapes.key(self, member: MemberId) -> Str {
  claim result == @key_of(member)

  start = Int(@members[member].key_start)
  @keys[start..start + @members[member].key_size]
}

pub inline fn Shapes.has_key(self, member: MemberId, key: Snippet) -> Bool {
  proved require member < @member_count(), key.is_whole()
  claim never panics
  claim terminates
  claim if result { @key_of(member) == key.bytes() }

  @members[member].key_size == key.size and key.is_at(@keys, @members[member].key_start)
}

pub inline fn Shapes.path(self, member: MemberId) -> PathId { @members[member].path }

pub inline fn Shapes.get(self, path: PathId, index: Size) -> Shape { @paths[path].shapes[index] }

pub inline fn Shapes.count(self, path: PathId) -> Size { @paths.get(path)?.shapes.size else 0 }

// The shape that the path began last.
spec fn Shapes.newest(self, path: PathId) -> Shape? { @paths.get(path)?.shapes.last() }

// Begins the path's next shape, with no members. Returns false if there's no room.
pub fn Shapes.add_shape(edit self, path: PathId) -> Bool {
  require path < @paths.size
  claim never panics
  claim @extends(old self, path), result == (old @room >= overhead)
  claim if result {
    @count(path) == (old self).count(path) + 1 and @room == old @room - overhead
  }

  claim if result {
    @newest(path) is some(shape) and shape.start == shape.end == @members.size
  }

  if @room < overhead { return false }
  @room -= overhead
  @paths[path].shapes.push(Shape { start: u32(@members.size), end: u32(@members.size) })
  true
}

// Adds a member to the shape that was begun last, which is at `path`. Returns false if there's no
// room.
pub inline fn Shapes.add_member(
  edit self,
  path: PathId,
  key: Snippet,
  member_path: PathId,
) -> Bool {
  proved require key.size <= max_key_size
  claim @extends(old self, member_path), @count(path) == (old self).count(path)
  claim result == (old @room >= overhead + key.size)
  claim if result { @room == old @room - overhead - key.size }

  // The new member has just this key, and the others keep theirs.
  claim @members.size == old @members.size + Int(result)
  claim if result { key.is_whole() and @key_of(old @members.size) == key.bytes() }
  claim every member in 0..old @members.size { @key_of(member) == (old self).key_of(member) }

  // The shape gains it, and keeps those that it had.
  claim if result and (old self).newest(path) is some(before) and before.end == old @members.size {
    @newest(path) is some(shape) and shape.start == before.start and shape.end == @members.size
  }

  if @room < overhead + key.size { return false }
  @room -= overhead + key.size
  var place = @last_keys.get(member_path) else KeyPlace {}
  if place.size != key.size or not key.is_at(@keys, place.start) {
    place = add_key(edit @keys, key)
    @last_keys.grow_to(Int(member_path) + 1, KeyPlace {})
    @last_keys[member_path] = place
  }

  make_room(edit @members, 1, step: 4096)
  @members.push(Member { key_start: place.start, key_size: place.size, path: member_path })
  edit shapes = @paths[path].shapes
  shapes[shapes.size - 1].end += 1
  true
}

fn add_key(edit keys: Text, key: Snippet) -> KeyPlace {
  proved require has_key_at(keys, keys.size - padding.size, 0)
  claim keys.size == old keys.size + key.size, has_key_at(keys, keys.size - padding.size, 0)
  claim result.size == key.size, has_key_at(keys, result.start, result.size)
  claim key.is_whole() and keys.bytes[result.start..result.start + result.size] == key.bytes()
  claim every at in 0..old keys.size - padding.size { keys[at] == (old keys)[at] }
  claim every at in 0..=old keys.size - padding.size {
    if (old keys).is_boundary(at) { keys.is_boundary(at) }
  }

  make_text_room(edit keys, key.size)
  keys.truncate(keys.size - padding.size)
  place = KeyPlace { start: u32(keys.size), size: u16(key.size) }
  key.with_bytes(bytes => keys.add(bytes.utf8() else panic("a key is text")))
  keys.add(padding)
  place
}

// Returns what predicts the shape of an object with this path and parent.
pub inline fn Shapes.prediction(edit self, path: PathId, parent: MemberId) -> PredictionId {
  proved require parent < @member_count()
  claim never panics
  claim terminates
  claim @extends(old self, path), @has_prediction(result)

  known = if parent != no_parent {
    @members[parent].children
  } else {
    @paths.get(path)?.orphans else 0
  }

  if known > 0 { known } else { @add_prediction(path, parent) }
}

fn Shapes.add_prediction(edit self, path: PathId, parent: MemberId) -> PredictionId {
  proved require parent < @members.size
  proved require if parent != no_parent {
    @members[parent].children == 0
  } else {
    path >= @paths.size or @paths[path].orphans == 0
  }

  claim never panics
  claim terminates
  claim @extends(old self, path), @has_prediction(result)

  @reach(path)
  make_room(edit @predictions, 1, step: 1024)
  @predictions.push(Prediction {})
  id = u32(@predictions.size)
  if parent != no_parent { @members[parent].children = id } else { @paths[path].orphans = id }
  id
}

// Returns the shape that came last, if it's one of this path's.
pub inline fn Shapes.expected(self, prediction: PredictionId, path: PathId) -> Shape? {
  proved require @has_prediction(prediction)
  claim never panics
  claim if result is some(shape) { @has(shape) }

  known = @predictions[prediction - 1]
  if known.path == path { Shape { start: u32(known.start), end: u32(known.end) } } else { none }
}

// The first symbols are a shape's index, and these are the rest.
const same_as_last = 13
const far_index = 14
const new_shape = 15

pub inline fn Shapes.write_expected(edit self, edit writer: Writer, prediction: PredictionId) {
  claim @extends(old self, 0)

  edit known = @predictions[prediction - 1]
  writer.symbol(edit known.odds, min(known.last, same_as_last))
}

// An index of `count(path)` means that a new shape follows.
pub inline fn Shapes.write_index(
  edit self,
  edit writer: Writer,
  prediction: PredictionId,
  path: PathId,
  index: Size,
) {
  claim @extends(old self, path), @reaches(path), @count(path) == (old self).count(path)

  @reach(path)
  edit known = @predictions[prediction - 1]
  symbol: Symbol = if index == @paths[path].shapes.size {
    new_shape
  } else if index < same_as_last {
    index
  } else if index == known.last {
    same_as_last
  } else {
    far_index
  }

  writer.symbol(edit known.odds, symbol)
  if symbol == far_index { @paths[path].far_indexes.write(edit writer, index) }
}

// Reads the first symbol of an index, and returns it unless it stands for the last index again.
pub inline fn Shapes.read_surprise(
  edit self,
  edit reader: Reader,
  prediction: PredictionId,
) -> Symbol? {
  proved require @has_prediction(prediction)
  claim never panics
  claim terminates
  claim @extends(old self, 0)

  edit known = @predictions[prediction - 1]
  symbol = reader.symbol(edit known.odds)
  if symbol == min(known.last, same_as_last) { none } else { symbol }
}

// Reads the rest of an index, after `read_surprise`.
pub inline fn Shapes.read_index(
  edit self,
  edit reader: Reader,
  prediction: PredictionId,
  path: PathId,
  surprise: Symbol?,
) -> Size fails DecodeError {
  proved require @has_prediction(prediction)
  claim never panics
  claim terminates
  claim @extends(old self, path), @reaches(path)
  claim if succeeds { result <= @count(path) }

  @reach(path)
  edit known = @paths[path]
  symbol = surprise else same_as_last
  index = if symbol < same_as_last {
    symbol
  } else if symbol == same_as_last {
    @predictions[prediction - 1].last
  } else if symbol == far_index {
    known.far_indexes.read(edit reader)
  } else {
    known.shapes.size
  }

  if index > known.shapes.size { fail :malformed }
  index
}

// Returns the shape whose index was written or read, which is then the one that's expected.
pub inline fn Shapes.adopt(
  edit self,
  prediction: PredictionId,
  path: PathId,
  index: Size,
) -> Shape {
  require index < @count(path)
  proved require @has_prediction(prediction)
  claim never panics
  claim @extends(old self, path), @has(result)

  shape = @get(path, index)
  edit known = @predictions[prediction - 1]
  known.last = index
  known.path = path
  known.start = shape.start
  known.end = shape.end
  shape
}

inline fn Shapes.reach(edit self, path: PathId) {
  claim never panics
  claim @extends(old self, path), @reaches(path), @count(path) == (old self).count(path)
  claim identical(self, Shapes { ..old self, paths: @paths })
  claim @paths[path].orphans == if path < old @paths.size { (old @paths)[path].orphans } else { 0 }

  if path < @paths.size { return }
  make_room(edit @paths, Int(path) + 1 - @paths.size, step: 512)
  @paths.grow_to(Int(path) + 1, PathShapes {})
}

pub inline fn Shapes.prefetch_members(self, shape: Shape) {
  @members.prefetch(shape.start)
  @members.prefetch(Int(shape.end) - 1)
}

pub inline fn Shapes.prefetch_keys(self, shape: Shape) {
  proved require @has(shape)
  claim never panics

  if shape.start == shape.end { return }
  @keys.bytes.prefetch(@members[shape.start].key_start)
  @keys.bytes.prefetch(Int(@members[shape.end - 1].key_start) + 7)
}

// Fetches what `last_child` needs. Returns false if the member has never held an object.
pub inline fn Shapes.prefetch_children(self, member: MemberId) -> Bool {
  proved require member < @member_count()
  claim never panics

  id = @members[member].children
  if id > 0 { @predictions[id - 1].odds.prefetch() }
  id > 0
}

// Returns the path and the shape of the last object with a shape that the member held.
pub inline fn Shapes.last_child(self, member: MemberId) -> (PathId, Shape)? {
  proved require member < @member_count()
  claim never panics
  claim if result is some((_, shape)) { @has(shape) }
  claim every count: Size {
    if @leads_below(count) and result is some((path, _)) { path < count }
  }

  known = try @predictions.get(Int(@members[member].children) - 1)
  (try u16.of(known.path), Shape { start: u32(known.start), end: u32(known.end) })
}

// Fetches the root's prediction and its first shapes, which are usually the most common.
pub inline fn Shapes.prefetch_first(self) {
  @paths.prefetch(0)
  @predictions.prefetch(0)
  for member in 0..min(@members.size, 48) by 5 { @members.prefetch(member) }
  for at in 0..min(@keys.size, 320) by 64 { @keys.bytes.prefetch(at) }
  if @paths.first() is some(top) { top.shapes.prefetch(0) }
}

// Fetches what a new shape needs: its place, and the first keys, which it's likely to share.
pub inline fn Shapes.prefetch_end(self) {
  for line in 0..3 { @members.prefetch(@members.size + 5 * line) }
  for path in 0..min(@last_keys.size, 128) by 8 { @last_keys.prefetch(path) }
  for at in 0..min(@keys.size, 1024) by 64 { @keys.bytes.prefetch(at) }
}
