// Lets an encoder find an object's shape among those that its path has learned.

import ./model/hashing { mixed }
import ./model/paths { hash_key }
import ./model/shapes { overhead }
import ./model/state { State }
import ./tape { Tape }

// `indexes` has each shape's index, by the hash of its path and its keys.
internal type ShapeFinder { indexes: Map<u64, Size> = Map() }

internal fn ShapeFinder.new() -> ShapeFinder { ShapeFinder {} }

// Returns the index to write for the object that begins at `object` on the tape, which is a new one
// if its shape should be learned now. Returns none if its keys have to be spelled out.
internal inline fn ShapeFinder.choose(edit self, state: State, tape: Tape, object: Size) -> Size? {
  // An object that runs on into the next frame has keys that aren't known yet.
  if not tape.is_closed(object) { return none }
  guess = state.shapes.guess(state.path, state.parent)
  if has_shape(tape, object, state, guess) { guess } else { @search(state, tape, object) }
}

fn ShapeFinder.search(edit self, state: State, tape: Tape, object: Size) -> Size? {
  path = state.path
  var hash = mixed(u64(path) + 1), size = overhead
  for key in tape.keys(object) {
    hash = mixed(hash ^ u64(hash_key(key)))
    size += overhead + key.size
  }

  if @indexes.get(hash) is some(index) {
    return if has_shape(tape, object, state, index) { index } else { none }
  }

  if size > state.shapes.room { return none }

  // A map's shape is unlikely to come again, and would only fill the table.
  new_keys = tape.keys(object).filter(key => not state.paths.has_member(path, hash_key(key))).size
  if not state.paths.welcomes(path, new_keys) { return none }

  index = state.shapes.count(path)
  @indexes[hash] = index
  index
}

inline fn has_shape(tape: Tape, object: Size, state: State, index: Size) -> Bool {
  if index >= state.shapes.count(state.path) { return false }
  shape = state.shapes.get(state.path, index)
  var member = shape.start
  for key in tape.keys(object) {
    if member == shape.end or state.shapes.key(member) != key { return false }
    member += 1
  }

  member == shape.end
}
