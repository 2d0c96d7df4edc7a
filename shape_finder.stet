// Lets an encoder find an object's shape among those that its path has learned.

import ./model/paths { PathId, hash_key }
import ./model/shapes { MemberId, Shapes, overhead }
import ./tape { Tape }

// `indexes` has each shape's index, by the hash of its path and its keys.
internal type ShapeFinder { indexes: Map<u64, Size> = Map() }

internal fn ShapeFinder.new() -> ShapeFinder { ShapeFinder {} }

// Returns the index to write for the object that begins at `object` on the tape, which is a new one
// if its shape should be learned now. Returns none if its keys have to be spelled out.
internal inline fn ShapeFinder.choose(
  edit self,
  shapes: Shapes,
  path: PathId,
  parent: MemberId?,
  tape: Tape,
  object: Size,
) -> Size? {
  // An object that runs on into the next frame has keys that aren't known yet.
  if not tape.is_closed(object) { return none }
  guess = shapes.guess(path, parent)
  if has_shape(tape, object, shapes, path, guess) {
    guess
  } else {
    @search(shapes, path, tape, object)
  }
}

fn ShapeFinder.search(edit self, shapes: Shapes, path: PathId, tape: Tape, object: Size) -> Size? {
  var hash = u64(path), size = overhead
  for key in tape.keys(object) {
    hash = (hash.rotate_left(29) *% 0x9e37_79b9_7f4a_7c15) +% u64(hash_key(key))
    size += overhead + key.size
  }

  if @indexes.get(hash) is some(index) {
    return if has_shape(tape, object, shapes, path, index) { index } else { none }
  }

  if size > shapes.room { return none }
  @indexes[hash] = shapes.count(path)
  shapes.count(path)
}

inline fn has_shape(tape: Tape, object: Size, shapes: Shapes, path: PathId, index: Size) -> Bool {
  if index >= shapes.count(path) { return false }
  shape = shapes.get(path, index)
  var member = shape.start
  for key in tape.keys(object) {
    if member == shape.end or shapes.key(member) != key { return false }
    member += 1
  }

  member == shape.end
}
