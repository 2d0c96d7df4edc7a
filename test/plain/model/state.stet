// All that the two ends of a stream have to agree on: what has been learned, and where in a
// document they are. Both change it by the same calls, in the same order.

import ../coding/frames { Version }
import ../coding/magnitudes { Magnitudes }
import ./paths { PathId, Paths, root }
import ./shapes { MemberId, Shapes }
import ./speller { Speller, Spelling, max_piece_size, max_window }

// The defaults are part of the format. Tests choose smaller ones, to fill the tables quickly.
pub data Capacities {
  paths: Size = 4096,
  shape_bytes: Size = 4 << 20,
  string_bytes: Size = 4 << 20,
  window: Size = max_window,
  frame_weight: Size = 1 << 16,  // A frame ends once its events and their bytes add up to this.
  piece_size: Size = max_piece_size,  // A longer text is sent in pieces, each in its own frame.
}

pub type Container = top | array | shaped_object | spelled_object

// An open container. `path` is an object's own, or else that of the next item. A shaped object has
// the members in `position..end` left. In an array, `position` counts the first numbers.
pub data Level {
  container: Container,
  path: PathId,
  parent: MemberId? = none,
  position: u32 = 0,
  end: u32 = 0,
}

// This many of an array's numbers are each followed by a new path.
const max_tuple_size = 4

// `path` is that of the next value, and `parent` is the member that it's in, if that's part of a
// shape. In an object, they aren't set until the value's key has come.
pub type State {
  pub version: Version,
  pub paths: Paths,
  pub shapes: Shapes,
  pub speller: Speller,
  pub event_counts: Magnitudes = Magnitudes(),
  pub pieces: Spelling = Spelling(),
  pub readonly path: PathId = root,
  pub readonly parent: MemberId? = none,
  pub readonly level: Level = Level { container: :top, path: root },
  outer: List<Level> = [],
}

pub fn State.new(capacities: Capacities, version: Version) -> State {
  State {
    version,
    paths: Paths(capacities.paths, capacities.string_bytes),
    shapes: Shapes(capacities.shape_bytes),
    speller: Speller(capacities.window),
  }
}

pub fn State.depth(self) -> Size { @outer.size }

pub fn State.is_in_object(self) -> Bool { @level.container is :shaped_object | :spelled_object }

pub inline fn State.open_array(edit self) {
  @path = @paths.follow(@path, :items)
  @open(Level { container: :array, path: @path, parent: @parent })
}

pub inline fn State.open_shaped_object(edit self, index: Size) {
  shape = @shapes.get(@path, index)
  @open(Level { container: :shaped_object, path: @path, position: shape.start, end: shape.end })
}

pub inline fn State.open_spelled_object(edit self) {
  @open(Level { container: :spelled_object, path: @path })
}

inline fn State.open(edit self, level: Level) {
  @outer.push(@level)
  @level = level
}

pub inline fn State.close(edit self) {
  @level = @outer.pop() else panic("only an open container is closed")
  (@path, @parent) = (@level.path, @level.parent)
}

// Moves to the open shape's next member, and returns it.
pub inline fn State.enter_shaped_member(edit self) -> MemberId {
  member = @level.position
  @level.position += 1
  (@path, @parent) = (@shapes.path(member), member)
  member
}

pub inline fn State.enter_spelled_member(edit self, path: PathId) {
  (@path, @parent) = (path, none)
}

pub inline fn State.pass_number(edit self) {
  if @level.container is :array and @level.position < max_tuple_size {
    @path = @paths.follow(@path, :after_number)
    @level.path = @path
    @level.position += 1
  }
}
