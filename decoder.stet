import ./coding/byte_code { ReadingCode }
import ./coding/coder { Reader }
import ./coding/frames { FrameKind, FrameReader }
import ./errors { DecodeError }
import ./events { Event, Limits }
import ./model/numerals { Slate, blank_slate }
import ./model/ops { Op, read_op }
import ./model/paths { PathId, Paths, hash_key }
import ./model/shapes { Shape }
import ./model/speller
import ./model/state { Capacities, State }

// Turns one stream back into its events. It holds one frame of input, and never a whole document.
pub type Decoder { frames: FrameReader, events: EventReader, is_stopped: Bool = false }

// A decoder needs nothing more in a string table's entries.
data Unmarked {}

// `strings` has the texts of all the string tables. `is_key_due` says whether a key or the end of
// an object comes next. `key` and `slate` are the last of each that was spelled, and `pieces` is
// a long text whose event hasn't come yet.
type EventReader {
  limits: Limits,
  capacities: Capacities,
  state: State<Unmarked, ReadingCode>,
  strings: Text = "",
  is_key_due: Bool = false,
  key: Text = "",
  slate: Slate = blank_slate,
  pieces: List<u8> = [],
}

pub fn Decoder.new(limits: Limits = Limits {}) -> Decoder { Decoder.sized(limits, Capacities {}) }

internal fn Decoder.sized(limits: Limits, capacities: Capacities) -> Decoder {
  events = EventReader { limits, capacities, state: State(capacities, ReadingCode()) }
  Decoder { frames: FrameReader(), events }
}

// Takes the next bytes of the stream, split in any way, and calls `visit` with each event that they
// complete. An event's text only lasts for that call. If this fails, or `visit` does, the decoder
// has lost its place, and later calls fail with :stopped.
pub fn Decoder.read<E>(edit self, chunk: [u8], visit: fn(Event) fails E | DecodeError)
    fails E | DecodeError {
  if @is_stopped { fail DecodeError.stopped }
  @is_stopped = true
  @frames.read(chunk, (kind, payload) => @events.read_frame(kind, payload, visit))
  @is_stopped = false
}

// Call this when the input has run out. It fails unless that was the end of the stream.
pub fn Decoder.finish(self) fails DecodeError {
  if @is_stopped { fail :stopped }
  if not @frames.has_ended() { fail :truncated }
}

fn EventReader.read_frame<E>(
  edit self,
  kind: FrameKind,
  payload: [u8],
  visit: fn(Event) fails E | DecodeError,
) fails E | DecodeError {
  if kind is :text_piece { return @read_piece(payload) }
  if @pieces.is_empty() {
    @read_events(payload, is_one: false, visit)
  } else {
    text = @pieces.take().into_text() else fail DecodeError.malformed
    @read_events(payload, is_one: true, event => {
      visit(event.with_text(text) else fail DecodeError.malformed)
    })
  }

  if kind is :last_events and @state.depth() > 0 { fail DecodeError.malformed }
}

fn EventReader.read_piece(edit self, payload: [u8]) fails DecodeError {
  var reader = Reader(payload)
  size = speller.read_text(edit @state.speller, edit reader, edit @state.pieces)
  reader.finish()
  @check_size(@pieces.size + size)
  @pieces.extend(@state.speller.last_text(size))
}

simd fn EventReader.read_events<E>(
  edit self,
  payload: [u8],
  is_one: Bool,
  visit: fn(Event) fails E | DecodeError,
) fails E | DecodeError {
  var reader = Reader(payload)
  count = @state.event_counts.read(edit reader)
  if count > @capacities.frame_weight or (is_one and count != 1) { fail DecodeError.malformed }
  for _ in 0..count {
    if @is_key_due { @read_key(edit reader, visit) } else { @read_value(edit reader, visit) }
  }

  reader.finish()
}

inline fn EventReader.read_key<E>(
  edit self,
  edit reader: Reader,
  visit: fn(Event) fails E | DecodeError,
) fails E | DecodeError {
  if @state.level.container is :shaped_object {
    if @state.level.position < @state.level.end {
      member = @state.enter_shaped_member()
      @is_key_due = false
      return visit(:key(@state.shapes.key(member)))
    }
  } else if @read_spelled_key(edit reader, @state.level.path) is some(path) {
    @state.enter_spelled_member(path)
    @is_key_due = false
    return visit(:key(@key))
  }

  @close()
  visit(:end_object)
}

// Reads a key of the object at `object` into `key`, and returns the path of its value. Returns none
// at the end of its keys.
simd fn EventReader.read_spelled_key(edit self, edit reader: Reader, object: PathId) -> PathId?
    fails DecodeError {
  keys = @state.paths.follow(object, :keys)
  op = read_op(edit reader, edit @state.paths.models[keys].ops)
  if op is :end { return none }
  var key = replace(edit @key, "")
  key.clear()
  @read_text(edit reader, keys, op, (text, is_number) => {
    if is_number { fail DecodeError.malformed }
    key.add(text)
  })

  @key = key
  @state.paths.member(object, hash_key(@key), has_recurred: op is :successor | :recalled)
}

inline fn EventReader.read_shape(edit self, edit reader: Reader, path: PathId) -> Shape
    fails DecodeError {
  prediction = @state.shapes.prediction(path, @state.parent)
  surprise = @state.shapes.read_surprise(edit reader, prediction)
  if surprise is none and @state.shapes.expected(prediction, path) is some(shape) { return shape }

  index = @state.shapes.read_index(edit reader, prediction, path, surprise)
  if index == @state.shapes.count(path) { @read_new_shape(edit reader, path) }
  @state.shapes.adopt(prediction, path, index)
}

// Reads the keys of a new shape, and learns it.
fn EventReader.read_new_shape(edit self, edit reader: Reader, path: PathId) fails DecodeError {
  if not @state.shapes.add_shape(path) { fail :malformed }
  while @read_spelled_key(edit reader, path) is some(member) {
    if not @state.shapes.add_member(path, @key, member) { fail :malformed }
  }
}

inline fn EventReader.read_value<E>(
  edit self,
  edit reader: Reader,
  visit: fn(Event) fails E | DecodeError,
) fails E | DecodeError {
  path = @state.path
  op = read_op(edit reader, edit @state.paths.models[path].ops)
  @is_key_due = @state.is_in_object()
  match op {
    :null => visit(:null)
    :is_false | :is_true => visit(:bool(op is :is_true))
    :array => {
      @check_depth()
      @state.open_array()
      @is_key_due = false
      visit(:begin_array)
    }
    :end => {
      if @state.level.container is not :array { fail DecodeError.malformed }
      @close()
      visit(:end_array)
    }
    :shaped_object => {
      @check_depth()
      @state.open_shaped_object(@read_shape(edit reader, path))
      @is_key_due = true
      visit(:begin_object)
    }
    :spelled_object => {
      @check_depth()
      @state.open_spelled_object()
      @is_key_due = true
      visit(:begin_object)
    }
    else => {
      was_number = @read_text(edit reader, path, op, (text, is_number) => {
        visit(if is_number { :number(text) } else { :string(text) })
        is_number
      })

      if was_number { @state.pass_number() }
    }
  }
}

// Reads the string or number that `op` begins. Calls `use` with it and whether it's a number.
inline fn EventReader.read_text<T: Owned, E>(
  edit self,
  edit reader: Reader,
  path: PathId,
  op: Op,
  use: fn(Str, Bool) -> T fails E | DecodeError,
) -> T fails E | DecodeError {
  edit model = @state.paths.models[path]
  match op {
    :successor | :recalled => {
      edit table = model.strings
      if table.entries.is_empty() { fail DecodeError.malformed }
      index = if op is :successor { table.successor() } else { model.indexes.read(edit reader) }
      entry = table.entries.get(index) else fail DecodeError.malformed
      (start, size, is_number) = (entry.start(), entry.size(), entry.is_number())
      table.reuse(index)
      use(@strings[start..start + size], is_number)
    }
    :string | :spelled_number => {
      size = @read_spelled(edit reader, path)
      text = @state.speller.last_text(size).utf8() else fail DecodeError.malformed
      remember(edit @state.paths, edit @strings, path, text, op is :spelled_number)
      use(text, op is :spelled_number)
    }
    else => {
      start = model.numbers.read(edit reader, edit model.ops, op).spell(edit @slate)
      numeral = @slate[start..].as_str()
      @check_size(numeral.size)
      remember(edit @state.paths, edit @strings, path, numeral, is_number: true)
      use(numeral, true)
    }
  }
}

// Offers the path's string table a value that it didn't have.
inline fn remember(
  edit paths: Paths<Unmarked>,
  edit strings: Text,
  path: PathId,
  text: Str,
  is_number: Bool,
) {
  if not paths.models[path].strings.wants(text.size) { return }
  if paths.make_room_for_string(text.size) { strings.clear() }
  paths.models[path].strings.add(Unmarked {}, strings.size, text.size, is_number)
  strings.add(text)
}

inline fn EventReader.close(edit self) {
  @state.close()
  @is_key_due = @state.is_in_object()
}

simd fn EventReader.read_spelled(edit self, edit reader: Reader, path: PathId) -> Size
    fails DecodeError {
  size =
    speller.read_text(edit @state.speller, edit reader, edit @state.paths.models[path].spelling())
  @check_size(size)
  size
}

fn EventReader.check_depth(self) fails DecodeError {
  if @state.depth() == @limits.max_depth { fail :too_deep }
}

fn EventReader.check_size(self, size: Size) fails DecodeError {
  if size > @limits.max_text_size { fail :text_too_long }
}
