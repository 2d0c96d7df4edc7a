// Lets an encoder find an object's shape among those that its path has learned.

import ./coding/byte_code { WritingCode }
import ./model/hash_index { HashIndex }
import ./model/hashing { mixed }
import ./model/paths { hash_snippet }
import ./model/shapes { Shape, Shapes, max_shape_bytes, overhead }
import ./model/state { State }
import ./string_finder { Fingerprint }
import ./tape { Tape }

// A map's shape is unlikely to come again, and would only fill the table. So a shape with many new
// keys is refused, and spelled out until they've recurred and so have paths of their own.
//
// The table that keys come from can be slow to see that, as when a map has used up its credit. So
// after this many refusals with no progress, the shape is learned, and its keys count as recurring.
const patience = 3

// The refusals are forgotten after this many.
const max_refusals = 4096

// `indexes` has each shape's index, by the hash of its path and its keys. `refusals` counts them by
// that hash plus the number of new keys.
internal type ShapeFinder {
  indexes: HashIndex = HashIndex(),
  refusals: Map<u64, Int> = Map(),
  refusal_count: Int = 0,
}
  claim @refusals.size <= @refusal_count <= max_refusals

// What its shapes have taken from the table's room, at the least.
internal spec fn ShapeFinder.bytes_used(self) -> Int { overhead * @indexes.size }

internal fn ShapeFinder.new() -> ShapeFinder { ShapeFinder {} }

// Returns the index to write for the object that begins at `object` on the tape, which is a new one
// if its shape should be learned now. Returns none if its keys have to be spelled out.
internal inline fn ShapeFinder.choose(
  edit self,
  state: State<Fingerprint, WritingCode>,
  tape: Tape,
  object: Size,
) -> Size? {
  proved require @bytes_used() <= max_shape_bytes, state.is_sound(), object < tape.tokens.size
  claim never panics
  claim terminates
  claim @bytes_used()
    == (old self).bytes_used() + if result == state.shapes.count(state.path) { overhead } else { 0 }

  // An object that runs on into the next frame has keys that aren't known yet.
  if not tape.is_closed(object) { return none }
  path = state.path

  // The empty key's hash is 0, so it would leave no trace in a hash that began as 0.
  var hash = mixed(u64(path) + 1), size = overhead
  for at in tape.keys(object) {
    invariant 0 <= size <= _rest.at * (1 << 17)

    key = tape.text(at)
    hash = mixed(hash ^ u64(hash_snippet(key)))
    size += overhead + key.size
  }

  if @indexes.get(hash) is some(index) {
    if index >= state.shapes.count(path) { return none }
    if not has_shape(tape, object, state.shapes, state.shapes.get(path, index)) { return none }
    return index
  }

  if size > state.shapes.room { return none }
  new_keys = count_new_keys(state, tape, object)
  if not state.paths.welcomes(path, new_keys) and @refuse(hash +% u64(new_keys)) { return none }

  @indexes.put(hash, state.shapes.count(path))
  state.shapes.count(path)
}

// Counts a refusal. Returns false if there have been too many like it.
fn ShapeFinder.refuse(edit self, hash: u64) -> Bool {
  claim never panics
  claim terminates
  claim @indexes.size == old @indexes.size

  if @refusal_count == max_refusals { (@refusals, @refusal_count) = (Map(), 0) }
  @refusal_count += 1
  earlier = @refusals.get(hash) else 0
  if earlier >= patience { return false }
  @refusals[hash] = earlier + 1
  true
}

// How many of the object's keys aren't yet members of its path.
inline fn count_new_keys(state: State<Fingerprint, WritingCode>, tape: Tape, object: Size) -> Size {
  proved require object < tape.tokens.size
  claim never panics
  claim terminates

  for at in tape.keys(object) {
    state.paths.prefetch_member(state.path, hash_snippet(tape.text(at)))
  }

  var count = 0
  for at in tape.keys(object) {
    count += Int(not state.paths.has_member(state.path, hash_snippet(tape.text(at))))
  }

  count
}

// Whether the object that begins at `object` ends on the tape, and has just these keys.
internal inline fn has_shape(tape: Tape, object: Size, shapes: Shapes, shape: Shape) -> Bool {
  proved require object < tape.tokens.size, shapes.has(shape)
  claim never panics
  claim terminates

  var member = shape.start
  for at in tape.keys(object) {
    if member == shape.end or not shapes.has_key(member, tape.text(at)) { return false }
    member += 1
  }

  member == shape.end and tape.is_closed(object)
}
