// Lets an encoder find an object's shape among those that its path has learned.

import ./model/hashing { mixed }
import ./model/paths { hash_key }
import ./model/shapes { overhead }
import ./model/state { State }
import ./tape { Tape }

const patience = 3
const max_refusals = 4096

// `indexes` has each shape's index, by the hash of its path and its keys. `refusals` counts how
// often each has been refused lately with the same number of new keys.
internal type ShapeFinder {
  indexes: Map<u64, Size> = Map(),
  refusals: Map<(u64, Size), Int> = Map(),
  refusal_count: Int = 0,
}

internal fn ShapeFinder.new() -> ShapeFinder { ShapeFinder {} }

// Returns the index to write for the object that begins at `object` on the tape, which is a new one
// if its shape should be learned now. Returns none if its keys have to be spelled out.
internal fn ShapeFinder.choose(edit self, state: State, tape: Tape, object: Size) -> Size? {
  // An object that runs on into the next frame has keys that aren't known yet.
  if not tape.is_closed(object) { return none }
  path = state.path
  var hash = mixed(u64(path) + 1), size = overhead
  for key in tape.keys(object) {
    hash = mixed(hash ^ u64(hash_key(key)))
    size += overhead + key.size
  }

  if @indexes.has(hash) { return @find(hash, state, tape, object) }
  stopgap_hash = ~hash
  if size > state.shapes.room { return @find(stopgap_hash, state, tape, object) }

  // A map's shape is unlikely to come again, and would only fill the table. One that keeps coming,
  // though its keys get no paths, is learned anyway. Version 1 can't give them paths then, so it
  // only learns a stopgap.
  new_keys = tape.keys(object).filter(key => not state.paths.has_member(path, hash_key(key))).size
  if state.paths.welcomes(path, new_keys, state.version) { return @add(hash, state) }
  if @count_refusal(hash, new_keys) <= patience { return none }
  if state.version >= 2 { return @add(hash, state) }
  if @indexes.has(stopgap_hash) { return @find(stopgap_hash, state, tape, object) }
  @add(stopgap_hash, state)
}

fn ShapeFinder.find(self, hash: u64, state: State, tape: Tape, object: Size) -> Size? {
  index = try @indexes.get(hash)
  if has_shape(tape, object, state, index) { index } else { none }
}

fn ShapeFinder.add(edit self, hash: u64, state: State) -> Size {
  @indexes[hash] = state.shapes.count(state.path)
  state.shapes.count(state.path)
}

// Returns how many like it there have been, including this one.
fn ShapeFinder.count_refusal(edit self, hash: u64, new_keys: Size) -> Int {
  if @refusal_count % max_refusals == 0 { @refusals = Map() }
  @refusal_count += 1
  @refusals.increment((hash, new_keys))
  @refusals.get((hash, new_keys)) else panic("it was just counted")
}

inline fn has_shape(tape: Tape, object: Size, state: State, index: Size) -> Bool {
  if index >= state.shapes.count(state.path) { return false }
  shape = state.shapes.get(state.path, index)
  var member = shape.start
  for key in tape.keys(object) {
    if member == shape.end or state.shapes.key(member) != key { return false }
    member += 1
  }

  member == shape.end
}
