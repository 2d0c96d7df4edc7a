// The shapes that a stream has learned. A shape is an object's keys, in order and with any repeats.
// Each path numbers its own shapes, and an object of a known shape costs just that number.

import ../coding/coder { Reader, Writer }
import ../coding/magnitudes { Magnitudes }
import ../coding/odds { Odds }
import /errors { DecodeError }
import ./paths { PathId }

pub type MemberId = u32

// The members in `start..end`.
pub data Shape { start: MemberId, end: MemberId }

// Which shapes have been seen in one place.
pub type Prediction { odds: Odds = Odds(), last: u32 = 0 }

// `children` predicts the shape of this member's value, or of the objects in it if it's an array.
// So a shape is predicted from its parent's shape, and its key there.
type Member { key_start: u32, key_end: u32, path: PathId, children: Prediction = Prediction {} }

// `orphans` predicts the shape of an object whose parent has none.
type PathShapes {
  shapes: List<Shape> = [],
  orphans: Prediction = Prediction {},
  far_indexes: Magnitudes = Magnitudes(),
}

// About what a shape takes, and what each of its members does beside its key.
pub const overhead = 64

// `room` is how many more bytes the table may use. Nothing is ever removed from it.
pub type Shapes {
  pub readonly room: Int,
  keys: Text = "",
  members: List<Member> = [],
  paths: List<PathShapes> = [],
}

pub fn Shapes.new(capacity: Size) -> Shapes { Shapes { room: capacity } }

pub inline fn Shapes.key(self, member: MemberId) -> Str {
  @keys[@members[member].key_start..@members[member].key_end]
}

pub inline fn Shapes.path(self, member: MemberId) -> PathId { @members[member].path }

pub inline fn Shapes.get(self, path: PathId, index: Size) -> Shape { @paths[path].shapes[index] }

pub inline fn Shapes.count(self, path: PathId) -> Size { @paths.get(path)?.shapes.size else 0 }

// Begins the path's next shape, with no members. Returns false if there's no room.
pub fn Shapes.add_shape(edit self, path: PathId) -> Bool {
  if @room < overhead { return false }
  @room -= overhead
  @paths[path].shapes.push(Shape { start: u32(@members.size), end: u32(@members.size) })
  true
}

// Adds a member to the shape that was begun last, which is at `path`. Returns false if there's no
// room.
pub fn Shapes.add_member(edit self, path: PathId, key: Str, member_path: PathId) -> Bool {
  if @room < overhead + key.size { return false }
  @room -= overhead + key.size
  key_start = u32(@keys.size)
  @keys.add(key)
  @members.push(Member { key_start, key_end: u32(@keys.size), path: member_path })
  edit shapes = @paths[path].shapes
  shapes[shapes.size - 1].end += 1
  true
}

// The first symbols are a shape's index, and these are the rest.
const same_as_last = 13
const far_index = 14
const new_shape = 15

// An index of `count(path)` means that a new shape follows.
pub inline fn Shapes.write_index(
  edit self,
  edit writer: Writer,
  path: PathId,
  parent: MemberId?,
  index: Size,
) {
  @reach(path)
  edit known = @paths[path]
  edit prediction = if parent is some(member) { @members[member].children } else { known.orphans }
  if index == known.shapes.size {
    writer.symbol(edit prediction.odds, new_shape)
  } else if index < same_as_last {
    writer.symbol(edit prediction.odds, index)
  } else if index == prediction.last {
    writer.symbol(edit prediction.odds, same_as_last)
  } else {
    writer.symbol(edit prediction.odds, far_index)
    known.far_indexes.write(edit writer, index)
  }

  prediction.last = u32(index)
}

pub inline fn Shapes.read_index(
  edit self,
  edit reader: Reader,
  path: PathId,
  parent: MemberId?,
) -> Size fails DecodeError {
  @reach(path)
  edit known = @paths[path]
  edit prediction = if parent is some(member) { @members[member].children } else { known.orphans }
  symbol = reader.symbol(edit prediction.odds)
  index = if symbol < same_as_last {
    symbol
  } else if symbol == same_as_last {
    Int(prediction.last)
  } else if symbol == far_index {
    known.far_indexes.read(edit reader)
  } else {
    known.shapes.size
  }

  if index > known.shapes.size { fail :malformed }
  prediction.last = u32(index)
  index
}

inline fn Shapes.reach(edit self, path: PathId) {
  if path >= @paths.size { @paths.grow_to(Int(path) + 1, PathShapes {}) }
}
