// The shapes that a stream has learned. A shape is an object's keys, in order and with any repeats.
// Each path numbers its own shapes, and an object of a known shape costs just that number.

import ../coding/coder { Reader, Writer }
import ../coding/magnitudes { Magnitudes }
import ../coding/odds { Odds, Symbol }
import ../errors { DecodeError }
import ./paths { PathId }
import ./snippet { Snippet }

pub type MemberId = u32

// The parent of a value that isn't in a shaped object. No shape has this member.
pub const no_parent: MemberId = 0

// The members in `start..end`.
pub data Shape { start: MemberId, end: MemberId }

// Which shapes have been seen in one place. The last was the one at the index `last` of the path
// `path`, and `start..end` repeats it, so that an object like the last needs only this cache line.
type Prediction {
  odds: Odds = Odds(),
  last: Size = 0,
  path: Int = -1,
  start: Size = 0,
  end: Size = 0,
}

// A place in `predictions`, plus one. It's 0 until it's needed.
pub type PredictionId = u32

// `children` predicts the shape of this member's value, or of the objects in it if it's an array.
// So a shape is predicted from its parent's shape, and its key there.
type Member { key_start: u32 = 0, key_size: u16 = 0, path: PathId = 0, children: PredictionId = 0 }

// `orphans` predicts the shape of an object whose parent has none.
type PathShapes {
  shapes: List<Shape> = [],
  orphans: PredictionId = 0,
  far_indexes: Magnitudes = Magnitudes(),
}

// What a shape counts for, and what each of its members does beside its key.
pub const overhead = 64

// This follows the last key, so that a whole word can be loaded from any.
const padding = "        "

data KeyPlace { start: u32 = 0, size: u16 = 0 }

// `room` is how many more bytes the table may count. Nothing is ever removed from it. `last_keys`
// has the key of each path's last member, which its next one usually shares.
pub type Shapes {
  pub readonly room: Int,
  keys: Text = padding,
  last_keys: List<KeyPlace> = [],
  members: List<Member> = [Member {}],
  predictions: List<Prediction> = [],
  paths: List<PathShapes> = [],
}

pub fn Shapes.new(capacity: Size) -> Shapes { Shapes { room: capacity } }

pub inline fn Shapes.key(self, member: MemberId) -> Str {
  start = Int(@members[member].key_start)
  @keys[start..start + @members[member].key_size]
}

pub inline fn Shapes.has_key(self, member: MemberId, key: Snippet) -> Bool {
  @members[member].key_size == key.size and key.is_at(@keys, @members[member].key_start)
}

pub inline fn Shapes.path(self, member: MemberId) -> PathId { @members[member].path }

pub inline fn Shapes.get(self, path: PathId, index: Size) -> Shape { @paths[path].shapes[index] }

pub inline fn Shapes.count(self, path: PathId) -> Size { @paths.get(path)?.shapes.size else 0 }

// Begins the path's next shape, with no members. Returns false if there's no room.
pub fn Shapes.add_shape(edit self, path: PathId) -> Bool {
  if @room < overhead { return false }
  @room -= overhead
  @paths[path].shapes.push(Shape { start: u32(@members.size), end: u32(@members.size) })
  true
}

// Adds a member to the shape that was begun last, which is at `path`. Returns false if there's no
// room.
pub inline fn Shapes.add_member(
  edit self,
  path: PathId,
  key: Snippet,
  member_path: PathId,
) -> Bool {
  if @room < overhead + key.size { return false }
  @room -= overhead + key.size
  var place = @last_keys.get(member_path) else KeyPlace {}
  if place.size != key.size or not key.is_at(@keys, place.start) {
    place = @add_key(key, member_path)
  }

  @members.push(Member { key_start: place.start, key_size: place.size, path: member_path })
  edit shapes = @paths[path].shapes
  shapes[shapes.size - 1].end += 1
  true
}

fn Shapes.add_key(edit self, key: Snippet, member_path: PathId) -> KeyPlace {
  @keys.truncate(@keys.size - padding.size)
  place = KeyPlace { start: u32(@keys.size), size: u16(key.size) }
  key.with_bytes(bytes => @keys.add(bytes.utf8() else panic("a key is text")))
  @keys.add(padding)
  @last_keys.grow_to(Int(member_path) + 1, KeyPlace {})
  @last_keys[member_path] = place
  place
}

// Returns what predicts the shape of an object with this path and parent.
pub inline fn Shapes.prediction(edit self, path: PathId, parent: MemberId) -> PredictionId {
  known = if parent != no_parent {
    @members[parent].children
  } else {
    @paths.get(path)?.orphans else 0
  }

  if known > 0 { known } else { @add_prediction(path, parent) }
}

fn Shapes.add_prediction(edit self, path: PathId, parent: MemberId) -> PredictionId {
  @predictions.push(Prediction {})
  id = u32(@predictions.size)
  @reach(path)
  if parent != no_parent { @members[parent].children = id } else { @paths[path].orphans = id }
  id
}

// Returns the shape that came last, if it's one of this path's.
pub inline fn Shapes.expected(self, prediction: PredictionId, path: PathId) -> Shape? {
  known = @predictions[prediction - 1]
  if known.path == path { Shape { start: u32(known.start), end: u32(known.end) } } else { none }
}

// The first symbols are a shape's index, and these are the rest.
const same_as_last = 13
const far_index = 14
const new_shape = 15

pub inline fn Shapes.write_expected(edit self, edit writer: Writer, prediction: PredictionId) {
  edit known = @predictions[prediction - 1]
  writer.symbol(edit known.odds, min(known.last, same_as_last))
}

// An index of `count(path)` means that a new shape follows.
pub inline fn Shapes.write_index(
  edit self,
  edit writer: Writer,
  prediction: PredictionId,
  path: PathId,
  index: Size,
) {
  @reach(path)
  edit known = @predictions[prediction - 1]
  symbol: Symbol = if index == @paths[path].shapes.size {
    new_shape
  } else if index < same_as_last {
    index
  } else if index == known.last {
    same_as_last
  } else {
    far_index
  }

  writer.symbol(edit known.odds, symbol)
  if symbol == far_index { @paths[path].far_indexes.write(edit writer, index) }
}

// Reads the first symbol of an index, and returns it unless it stands for the last index again.
pub inline fn Shapes.read_surprise(
  edit self,
  edit reader: Reader,
  prediction: PredictionId,
) -> Symbol? {
  edit known = @predictions[prediction - 1]
  symbol = reader.symbol(edit known.odds)
  if symbol == min(known.last, same_as_last) { none } else { symbol }
}

// Reads the rest of an index, after `read_surprise`.
pub inline fn Shapes.read_index(
  edit self,
  edit reader: Reader,
  prediction: PredictionId,
  path: PathId,
  surprise: Symbol?,
) -> Size fails DecodeError {
  @reach(path)
  edit known = @paths[path]
  symbol = surprise else same_as_last
  index = if symbol < same_as_last {
    symbol
  } else if symbol == same_as_last {
    @predictions[prediction - 1].last
  } else if symbol == far_index {
    known.far_indexes.read(edit reader)
  } else {
    known.shapes.size
  }

  if index > known.shapes.size { fail :malformed }
  index
}

// Returns the shape whose index was written or read, which is then the one that's expected.
pub inline fn Shapes.adopt(
  edit self,
  prediction: PredictionId,
  path: PathId,
  index: Size,
) -> Shape {
  shape = @get(path, index)
  edit known = @predictions[prediction - 1]
  known.last = index
  known.path = path
  known.start = shape.start
  known.end = shape.end
  shape
}

inline fn Shapes.reach(edit self, path: PathId) {
  if path >= @paths.size { @paths.grow_to(Int(path) + 1, PathShapes {}) }
}

pub inline fn Shapes.prefetch_members(self, shape: Shape) {
  @members.prefetch(shape.start)
  @members.prefetch(Int(shape.end) - 1)
}

pub inline fn Shapes.prefetch_keys(self, shape: Shape) {
  if shape.start == shape.end { return }
  @keys.bytes.prefetch(@members[shape.start].key_start)
  @keys.bytes.prefetch(Int(@members[shape.end - 1].key_start) + 7)
}

// Fetches what `last_child` needs. Returns false if the member has never held an object.
pub inline fn Shapes.prefetch_children(self, member: MemberId) -> Bool {
  id = @members[member].children
  if id > 0 { @predictions[id - 1].odds.prefetch() }
  id > 0
}

// Returns the path and the shape of the last object with a shape that the member held.
pub inline fn Shapes.last_child(self, member: MemberId) -> (PathId, Shape)? {
  known = try @predictions.get(Int(@members[member].children) - 1)
  (try u16.of(known.path), Shape { start: u32(known.start), end: u32(known.end) })
}

// Fetches the root's prediction and its first shapes, which are usually the most common.
pub inline fn Shapes.prefetch_first(self) {
  @paths.prefetch(0)
  @predictions.prefetch(0)
  for member in 0..min(@members.size, 48) by 5 { @members.prefetch(member) }
  for at in 0..min(@keys.size, 320) by 64 { @keys.bytes.prefetch(at) }
  if @paths.first() is some(top) { top.shapes.prefetch(0) }
}

// Fetches what a new shape needs: its place, and the first keys, which it's likely to share.
pub inline fn Shapes.prefetch_end(self) {
  for line in 0..3 { @members.prefetch(@members.size + 5 * line) }
  for path in 0..min(@last_keys.size, 128) by 8 { @last_keys.prefetch(path) }
  for at in 0..min(@keys.size, 1024) by 64 { @keys.bytes.prefetch(at) }
}
