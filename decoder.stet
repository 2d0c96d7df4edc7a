import ./coding/byte_code { ReadingCode }
import ./coding/coder { Reader }
import ./coding/frames { FrameKind, FrameReader }
import ./decoder_warmup { warm_decoder, warm_keys }
import ./errors { DecodeError }
import ./events { Event, Limits }
import ./model/numerals { Slate, blank_slate }
import ./model/ops { Op, read_op }
import ./model/paths { PathId, PathModel, Paths, hash_key }
import ./model/shapes { Shape }
import ./model/snippet { Snippet }
import ./model/speller
import ./model/state { Capacities, State }
import ./model/strings { Entry }

// Turns one stream back into its events. It holds one frame of input, and never a whole document.
pub type Decoder { frames: FrameReader, events: EventReader, is_stopped: Bool = false }

// A decoder needs nothing more in a string table's entries.
data Unmarked {}

type ReadingState = State<Unmarked, ReadingCode>

// `strings` has the texts of all the string tables. `is_key_due` says whether a key or the end of
// an object comes next. `key` and `slate` are the last of each that was spelled, and `pieces` is
// a long text whose event hasn't come yet.
type EventReader {
  limits: Limits,
  capacities: Capacities,
  state: ReadingState,
  strings: Text = "",
  is_key_due: Bool = false,
  key: Text = "",
  slate: Slate = blank_slate,
  pieces: List<u8> = [],
}

pub fn Decoder.new(limits: Limits = Limits {}) -> Decoder { Decoder.sized(limits, Capacities {}) }

internal fn Decoder.sized(limits: Limits, capacities: Capacities) -> Decoder {
  events = EventReader { limits, capacities, state: State(capacities, ReadingCode()) }
  Decoder { frames: FrameReader(), events }
}

// Takes the next bytes of the stream, split in any way, and calls `visit` with each event that they
// complete. An event's text only lasts for that call. If this fails, or `visit` does, the decoder
// has lost its place, and later calls fail with :stopped.
pub fn Decoder.read<E>(edit self, chunk: [u8], visit: fn(Event) fails E | DecodeError)
    fails E | DecodeError {
  if @is_stopped { fail DecodeError.stopped }
  @is_stopped = true
  if not chunk.is_empty() { @events.state.prefetch_top() }
  @frames.read(chunk, (kind, payload) => @events.read_frame(kind, payload, visit))
  @is_stopped = false
}

// Call this when the input has run out. It fails unless that was the end of the stream.
pub fn Decoder.finish(self) fails DecodeError {
  if @is_stopped { fail :stopped }
  if not @frames.has_ended() { fail :truncated }
}

fn EventReader.read_frame<E>(
  edit self,
  kind: FrameKind,
  payload: [u8],
  visit: fn(Event) fails E | DecodeError,
) fails E | DecodeError {
  if kind is :text_piece { return @read_piece(payload) }
  if @pieces.is_empty() {
    @read_events(payload, is_one: false, visit)
  } else {
    text = @pieces.take().into_text() else fail DecodeError.malformed
    @read_events(payload, is_one: true, event => {
      visit(event.with_text(text) else fail DecodeError.malformed)
    })
  }

  if kind is :last_events and @state.depth() > 0 { fail DecodeError.malformed }
}

fn EventReader.read_piece(edit self, payload: [u8]) fails DecodeError {
  var reader = Reader(payload)
  size = speller.read_text(edit @state.speller, edit reader, edit @state.pieces)
  reader.finish()
  @check_size(@pieces.size + size)
  @pieces.extend(@state.speller.last_text(size))
}

simd fn EventReader.read_events<E>(
  edit self,
  payload: [u8],
  is_one: Bool,
  visit: fn(Event) fails E | DecodeError,
) fails E | DecodeError {
  var reader = Reader(payload)
  count = @state.event_counts.read(edit reader)
  if count > @capacities.frame_weight or (is_one and count != 1) { fail DecodeError.malformed }
  var left = count
  while left > 0 {
    // A key is taken together with its value, which halves the jumps that have to be guessed.
    if @is_key_due {
      left -= 1
      if not @read_key(edit reader, visit) {
        @close()
        visit(:end_object)
        continue
      }

      if left == 0 {
        @is_key_due = false
        break
      }
    }

    left -= 1
    @read_value(edit reader, is_first: left == count - 1, visit)
  }

  reader.finish()
}

// Returns false at the end of the object's keys.
inline fn EventReader.read_key<E>(
  edit self,
  edit reader: Reader,
  visit: fn(Event) fails E | DecodeError,
) -> Bool fails E | DecodeError {
  if @state.level.container is not :shaped_object {
    return @read_spelled_key(edit reader, @state.level.path, (edit state, key, path) => {
      state.enter_spelled_member(path)
      visit(:key(key))
    })
  }

  if @state.level.position == @state.level.end { return false }
  member = @state.enter_shaped_member()
  visit(:key(@state.shapes.key(member)))
  true
}

// Reads a key of the object at `object`, and calls `use` with it and the path of its value. Returns
// false at the end of its keys.
inline fn EventReader.read_spelled_key<E>(
  edit self,
  edit reader: Reader,
  object: PathId,
  use: fn(edit ReadingState, Str, PathId) fails E | DecodeError,
) -> Bool fails E | DecodeError {
  keys = @state.paths.follow(object, :keys)
  edit model = @state.paths.models[keys]
  op = read_op(edit reader, edit model.ops)
  if op is :end { return false }
  if op is not :successor | :recalled {
    path = @read_new_key(edit reader, object, keys, op)
    use(edit @state, @key, path)
    return true
  }

  entry = recall(edit reader, edit model, op)
  if entry.is_number() { fail DecodeError.malformed }
  key = @strings[entry.start()..entry.start() + entry.size()]
  path = entry.member() else @state.paths.recalled_member(object, keys, hash_key(key))
  use(edit @state, key, path)
  true
}

// Reads into `key` one that the table at `keys` doesn't have, and returns the path of its value.
simd fn EventReader.read_new_key(
  edit self,
  edit reader: Reader,
  object: PathId,
  keys: PathId,
  op: Op,
) -> PathId fails DecodeError {
  var key = replace(edit @key, "")
  key.clear()
  @read_new_text(edit reader, keys, op, (text, is_number) => {
    if is_number { fail DecodeError.malformed }
    key.add(text)
  })

  @key = key
  @state.paths.member(object, hash_key(@key), has_recurred: false)
}

inline fn EventReader.read_shape(edit self, edit reader: Reader, path: PathId) -> Shape
    fails DecodeError {
  prediction = @state.shapes.prediction(path, @state.parent)
  surprise = @state.shapes.read_surprise(edit reader, prediction)
  if surprise is none and @state.shapes.expected(prediction, path) is some(shape) { return shape }

  index = @state.shapes.read_index(edit reader, prediction, path, surprise)
  if index == @state.shapes.count(path) { @read_new_shape(edit reader, path) }
  @state.shapes.adopt(prediction, path, index)
}

// Reads the keys of a new shape, and learns it.
simd fn EventReader.read_new_shape(edit self, edit reader: Reader, path: PathId) fails DecodeError {
  if not @state.shapes.add_shape(path) { fail :malformed }
  keys = @state.paths.follow(path, :keys)
  warm_keys(@state, keys)
  loop {
    has_key = @read_spelled_key(edit reader, path, (edit state, key, member) => {
      if not state.shapes.add_member(path, Snippet.of(key), member) { fail DecodeError.malformed }
    })

    if not has_key { return }
  }
}

inline fn EventReader.read_value<E>(
  edit self,
  edit reader: Reader,
  is_first: Bool,
  visit: fn(Event) fails E | DecodeError,
) fails E | DecodeError {
  path = @state.path
  @is_key_due = @state.is_in_object()
  edit model = @state.paths.models[path]
  op = read_op(edit reader, edit model.ops)
  match op {
    :null => visit(:null)
    :is_false | :is_true => visit(:bool(op is :is_true))
    :array => {
      @check_depth()
      @state.open_array()
      @is_key_due = false
      visit(:begin_array)
    }
    :end => {
      if @state.level.container is not :array { fail DecodeError.malformed }
      @close()
      visit(:end_array)
    }
    :shaped_object => {
      @check_depth()
      shape = @read_shape(edit reader, path)
      if is_first { warm_decoder(@state, @strings, shape) }
      @state.open_shaped_object(shape)
      @is_key_due = true
      visit(:begin_object)
    }
    :spelled_object => {
      @check_depth()
      @state.open_spelled_object()
      @is_key_due = true
      visit(:begin_object)
    }
    :successor | :recalled => {
      entry = recall(edit reader, edit model, op)
      text = @strings[entry.start()..entry.start() + entry.size()]
      visit(if entry.is_number() { :number(text) } else { :string(text) })
      if not @is_key_due and entry.is_number() { @state.pass_number() }
    }
    else => {
      @read_new_text(edit reader, path, op, (text, is_number) => {
        visit(if is_number { :number(text) } else { :string(text) })
      })

      if op is not :string { @state.pass_number() }
    }
  }
}

// Returns the entry that :successor or :recalled stands for.
inline fn recall(edit reader: Reader, edit model: PathModel<Unmarked>, op: Op) -> Entry<Unmarked>
    fails DecodeError {
  edit table = model.strings
  if table.entries.is_empty() { fail :malformed }
  index = if op is :successor { table.successor() } else { model.indexes.read(edit reader) }
  if index >= table.entries.size { fail :malformed }
  table.reuse(index)
  table.entries[index]
}

// Reads a string or a number that isn't from the path's table. Calls `use` with it and whether it's
// a number.
inline fn EventReader.read_new_text<E>(
  edit self,
  edit reader: Reader,
  path: PathId,
  op: Op,
  use: fn(Str, Bool) fails E | DecodeError,
) fails E | DecodeError {
  if op is :string | :spelled_number {
    size = @read_spelled(edit reader, path)
    text = @state.speller.last_text(size).utf8() else fail DecodeError.malformed
    remember(edit @state.paths, edit @strings, path, text, op is :spelled_number)
    use(text, op is :spelled_number)
  } else {
    edit model = @state.paths.models[path]
    start = model.numbers.read(edit reader, edit model.ops, op).spell(edit @slate)
    numeral = @slate[start..].as_str()
    @check_size(numeral.size)
    remember(edit @state.paths, edit @strings, path, numeral, is_number: true)
    use(numeral, true)
  }
}

// Offers the path's string table a value that it didn't have.
inline fn remember(
  edit paths: Paths<Unmarked>,
  edit strings: Text,
  path: PathId,
  text: Str,
  is_number: Bool,
) {
  if not paths.models[path].strings.wants(text.size) { return }
  if paths.make_room_for_string(text.size) { strings.clear() }
  paths.models[path].strings.add(Unmarked {}, strings.size, text.size, is_number)
  strings.add(text)
}

inline fn EventReader.close(edit self) {
  @state.close()
  @is_key_due = @state.is_in_object()
}

simd fn EventReader.read_spelled(edit self, edit reader: Reader, path: PathId) -> Size
    fails DecodeError {
  size =
    speller.read_text(edit @state.speller, edit reader, edit @state.paths.models[path].spelling())
  @check_size(size)
  size
}

fn EventReader.check_depth(self) fails DecodeError {
  if @state.depth() == @limits.max_depth { fail :too_deep }
}

fn EventReader.check_size(self, size: Size) fails DecodeError {
  if size > @limits.max_text_size { fail :text_too_long }
}
