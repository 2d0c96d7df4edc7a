// All that the two ends of a stream have to agree on: what has been learned, and where in a
// document they are. Both change it by the same calls, in the same order.

import ../coding/byte_code { ByteCode }
import ../coding/magnitudes { Magnitudes }
import ../coding/versions { Rules }
import ./paths { PathId, Paths, max_paths, root }
import ./shapes { MemberId, Shape, Shapes, max_shape_bytes, no_parent }
import ./speller { Speller, Spelling, max_piece_size, max_window }
import ./strings { max_string_bytes }

// The defaults are part of the format. Tests choose smaller ones, to fill the tables quickly.
pub data Capacities {
  paths: Size = 4096,
  shape_bytes: Size = max_shape_bytes,
  string_bytes: Size = max_string_bytes,
  window: Size = max_window,
  frame_weight: Size = 1 << 16,  // A frame ends once its events and their bytes add up to this.
  piece_size: Size = max_piece_size,  // A longer text is sent in pieces, each in its own frame.
}
  where 1 <= paths <= max_paths
    and shape_bytes <= max_shape_bytes
    and string_bytes <= max_string_bytes
    and 1 <= window <= max_window

pub type Container = top | array | shaped_object | spelled_object

// An open container. `path` is an object's own, or else that of the next item. A shaped object has
// the members in `position..end` left. In an array, `position` counts the first numbers.
pub data Level {
  container: Container,
  path: PathId,
  parent: MemberId = no_parent,
  position: u32 = 0,
  end: u32 = 0,
}

// This many of an array's numbers are each followed by a new path.
const max_tuple_size = 4

// `path` is that of the next value, and `parent` is the member that it's in, if that's part of a
// shape. In an object, they aren't set until the value's key has come.
pub type State<Mark: Plain, Code: ByteCode + Owned> {
  pub paths: Paths<Mark>,
  pub shapes: Shapes,
  pub speller: Speller<Code>,
  pub event_counts: Magnitudes = Magnitudes(),
  pub pieces: Spelling = Spelling(),
  pub readonly path: PathId = root,
  pub readonly parent: MemberId = no_parent,
  pub readonly level: Level = Level { container: :top, path: root },
  outer: List<Level> = [],
}
  claim (@level.container is :top) == @outer.is_empty()
  claim every depth, level in @outer { (level.container is :top) == (depth == 0) }

// Whether every path, member and code that one table names is in the table that it comes from.
pub spec fn State.is_sound(self) -> Bool {
  opaque

  path_count = @paths.models.size
  member_count = @shapes.member_count()
  @paths.is_sound()
    and @shapes.leads_below(path_count)
    and (every model in @paths.models { model.has_code_in(@speller.code_count()) })
    and @pieces.has_code_in(@speller.code_count())
    and @path < path_count
    and @parent < member_count
    and @level.is_within(path_count, member_count)
    and every level in @outer { level.is_within(path_count, member_count) }
}

spec fn Level.is_within(self, path_count: Int, member_count: Int) -> Bool {
  @path < path_count
    and @parent < member_count
    and (@container is not :shaped_object or @position <= @end <= member_count)
}

pub fn State.new(capacities: Capacities, rules: Rules, take code: Code) -> State<Mark, Code> {
  claim result.is_sound(), result.depth() == 0, result.paths.text_bytes() == 0
  claim every model in result.paths.models { model.strings.entries.is_empty() }

  State {
    paths: Paths(capacities.paths, capacities.string_bytes, rules),
    shapes: Shapes(capacities.shape_bytes),
    speller: Speller(capacities.window, code),
  }
}

// For a copy that will go on growing.
pub fn State.round_room(edit self) {
  claim never panics
  claim identical(self, old self)

  @shapes.round_room()
}

pub fn State.depth(self) -> Size { @outer.size }

pub fn State.is_in_object(self) -> Bool { @level.container is :shaped_object | :spelled_object }

pub inline fn State.open_array(edit self) {
  proved require @is_sound()
  claim never panics
  claim terminates
  claim @is_sound(), @paths.extends(old @paths)
  claim @depth() == (old self).depth() + 1, @level.container is :array

  @path = @paths.follow(@path, :items)
  @open(Level { container: :array, path: @path, parent: @parent })
}

pub inline fn State.open_shaped_object(edit self, shape: Shape) {
  proved require @is_sound(), @shapes.has(shape)
  claim @is_sound(), @depth() == (old self).depth() + 1, @level.container is :shaped_object

  @open(Level { container: :shaped_object, path: @path, position: shape.start, end: shape.end })
}

pub inline fn State.open_spelled_object(edit self) {
  proved require @is_sound()
  claim @is_sound(), @depth() == (old self).depth() + 1, @level.container is :spelled_object

  @open(Level { container: :spelled_object, path: @path })
}

inline fn State.open(edit self, level: Level) {
  proved require level.container is not :top

  @outer.push(@level)
  @level = level
}

pub inline fn State.close(edit self) {
  require @depth() > 0
  proved require @is_sound()
  claim never panics
  claim @is_sound(), @depth() == (old self).depth() - 1

  @level = @outer.pop() else never
  @path = @level.path
  @parent = @level.parent
}

// Moves to the open shape's next member, and returns it.
pub inline fn State.enter_shaped_member(edit self) -> MemberId {
  require @level.position < @level.end
  proved require @is_sound(), @level.container is :shaped_object
  claim never panics
  claim @is_sound(), result < @shapes.member_count(), @level.container is :shaped_object

  member = @level.position
  @level.position += 1
  @path = @shapes.path(member)
  @parent = member
  member
}

pub inline fn State.enter_spelled_member(edit self, path: PathId) {
  proved require @is_sound(), path < @paths.models.size
  claim @is_sound()

  @path = path
  @parent = no_parent
}

pub inline fn State.pass_number(edit self) {
  proved require @is_sound()
  claim never panics
  claim terminates
  claim @is_sound(), @paths.extends(old @paths), @level.container == old @level.container

  if @level.container is :array and @level.position < max_tuple_size {
    @path = @paths.follow(@path, :after_number)
    @level.path = @path
    @level.position += 1
  }
}

// Fetches what any document begins with.
pub fn State.prefetch_top(self) {
  proved require @is_sound()
  claim never panics
  claim terminates

  @paths.models[root].ops.prefetch()
  @paths.prefetch_links(root)
  @event_counts.prefetch_second()
  @outer.prefetch(0)
  @shapes.prefetch_first()
}
