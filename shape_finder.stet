// Lets an encoder find an object's shape among those that its path has learned.

import ./coding/byte_code { WritingCode }
import ./model/hash_index { HashIndex }
import ./model/hashing { mixed }
import ./model/paths { hash_snippet }
import ./model/shapes { Shape, Shapes, max_shape_bytes, overhead }
import ./model/state { State }
import ./string_finder { Fingerprint }
import ./tape { Tape }

// `indexes` has each shape's index, by the hash of its path and its keys.
internal type ShapeFinder { indexes: HashIndex = HashIndex() }

// What its shapes have taken from the table's room, at the least.
internal spec fn ShapeFinder.bytes_used(self) -> Int { overhead * @indexes.size }

internal fn ShapeFinder.new() -> ShapeFinder { ShapeFinder {} }

// Returns the index to write for the object that begins at `object` on the tape, which is a new one
// if its shape should be learned now. Returns none if its keys have to be spelled out.
internal inline fn ShapeFinder.choose(
  edit self,
  state: State<Fingerprint, WritingCode>,
  tape: Tape,
  object: Size,
) -> Size? {
  proved require @bytes_used() <= max_shape_bytes, state.is_sound(), object < tape.tokens.size
  claim never panics
  claim terminates
  claim @bytes_used()
    == (old self).bytes_used() + if result == state.shapes.count(state.path) { overhead } else { 0 }

  // An object that runs on into the next frame has keys that aren't known yet.
  if not tape.is_closed(object) { return none }
  path = state.path

  // The empty key's hash is 0, so it would leave no trace in a hash that began as 0.
  var hash = mixed(u64(path) + 1), size = overhead
  for at in tape.keys(object) {
    invariant 0 <= size <= _rest.at * (1 << 17)

    key = tape.text(at)
    hash = mixed(hash ^ u64(hash_snippet(key)))
    size += overhead + key.size
  }

  if @indexes.get(hash) is some(index) {
    if index >= state.shapes.count(path) { return none }
    return if has_shape(tape, object, state.shapes, state.shapes.get(path, index)) {
      index
    } else {
      none
    }
  }

  if size > state.shapes.room { return none }

  // A map's shape is unlikely to come again, and would only fill the table.
  for at in tape.keys(object) {
    state.paths.prefetch_member(path, hash_snippet(tape.text(at)))
  }

  var new_keys = 0
  for at in tape.keys(object) {
    new_keys += Int(not state.paths.has_member(path, hash_snippet(tape.text(at))))
  }

  if not state.paths.welcomes(path, new_keys) { return none }

  index = state.shapes.count(path)
  @indexes.put(hash, index)
  index
}

// Whether the object that begins at `object` ends on the tape, and has just these keys.
internal inline fn has_shape(tape: Tape, object: Size, shapes: Shapes, shape: Shape) -> Bool {
  proved require object < tape.tokens.size, shapes.has(shape)
  claim never panics
  claim terminates

  var member = shape.start
  for at in tape.keys(object) {
    if member == shape.end or not shapes.has_key(member, tape.text(at)) { return false }
    member += 1
  }

  member == shape.end and tape.is_closed(object)
}
