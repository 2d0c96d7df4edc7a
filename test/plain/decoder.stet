import ./coding/coder { Reader }
import ./coding/frames { FrameKind, FrameReader, Version }
import /errors { DecodeError }
import /events { Event, Limits }
import ./model/ops { Op, read_op }
import ./model/paths { PathId, hash_key }
import ./model/state { Capacities, State }

// Turns one stream back into its events. It holds one frame of input, and never a whole document.
pub type Decoder { frames: FrameReader, events: EventReader, is_stopped: Bool = false }

// `is_key_due` says whether a key or the end of an object comes next. `key` and `numeral` are the
// last of each that was spelled, and `pieces` is a long text whose event hasn't come yet.
type EventReader {
  limits: Limits,
  capacities: Capacities,
  state: State,
  is_key_due: Bool = false,
  key: Text = "",
  numeral: Text = "",
  pieces: List<u8> = [],
  spelled_bytes: Int = 0,
}

pub fn Decoder.new(limits: Limits = Limits {}) -> Decoder { Decoder.sized(limits, Capacities {}) }

pub fn Decoder.sized(limits: Limits, capacities: Capacities) -> Decoder {
  events = EventReader { limits, capacities, state: State(capacities, version: 1) }
  Decoder { frames: FrameReader(), events }
}

// Starts on a stream that has the primer with this digest, and keeps what has been learned.
pub fn Decoder.begin_again(edit self, limits: Limits, version: Version, digest: [u8; 32]) {
  @frames = FrameReader.primed(version, digest)
  @events.limits = limits
}

// Takes the next bytes of the stream, split in any way, and calls `visit` with each event that they
// complete. An event's text only lasts for that call. If this fails, or `visit` does, the decoder
// has lost its place, and later calls fail with :stopped.
pub fn Decoder.read<E>(edit self, chunk: [u8], visit: fn(Event) fails E | DecodeError)
    fails E | DecodeError {
  if @is_stopped { fail DecodeError.stopped }
  @is_stopped = true
  @frames.read(chunk, (version, kind, payload) => {
    @events.state.version = version
    @events.read_frame(kind, payload, visit)
  })

  @is_stopped = false
}

// Call this when the input has run out. It fails unless that was the end of the stream.
pub fn Decoder.finish(self) fails DecodeError {
  if @is_stopped { fail :stopped }
  if not @frames.has_ended() { fail :truncated }
}

fn EventReader.read_frame<E>(
  edit self,
  kind: FrameKind,
  payload: [u8],
  visit: fn(Event) fails E | DecodeError,
) fails E | DecodeError {
  if kind is :text_piece { return @read_piece(payload) }
  if @pieces.is_empty() {
    @read_events(payload, is_one: false, visit)
  } else {
    text = @pieces.take().into_text() else fail DecodeError.malformed
    @read_events(payload, is_one: true, event => {
      visit(event.with_text(text) else fail DecodeError.malformed)
    })
  }

  if kind is :last_events and @state.depth() > 0 { fail DecodeError.malformed }
}

fn EventReader.read_piece(edit self, payload: [u8]) fails DecodeError {
  var reader = Reader(payload)
  size = @state.speller.read(edit reader, edit @state.pieces)
  reader.finish()
  @check_size(@pieces.size + size)
  @pieces.extend(@state.speller.last_text(size))
}

simd fn EventReader.read_events<E>(
  edit self,
  payload: [u8],
  is_one: Bool,
  visit: fn(Event) fails E | DecodeError,
) fails E | DecodeError {
  var reader = Reader(payload)
  count = @state.event_counts.read(edit reader)
  if count > @capacities.frame_weight or (is_one and count != 1) { fail DecodeError.malformed }
  @spelled_bytes = 0
  for _ in 0..count {
    if @is_key_due { @read_key(edit reader, visit) } else { @read_value(edit reader, visit) }
  }

  reader.finish()
}

inline fn EventReader.read_key<E>(
  edit self,
  edit reader: Reader,
  visit: fn(Event) fails E | DecodeError,
) fails E | DecodeError {
  if @state.level.container is :shaped_object {
    if @state.level.position < @state.level.end {
      member = @state.enter_shaped_member()
      @is_key_due = false
      return visit(:key(@state.shapes.key(member)))
    }
  } else if @read_spelled_key(edit reader, @state.level.path) is some(path) {
    @state.enter_spelled_member(path)
    @is_key_due = false
    return visit(:key(@key))
  }

  @close()
  visit(:end_object)
}

// Reads a key of the object at `object` into `key`, and returns the path of its value. Returns none
// at the end of its keys.
simd fn EventReader.read_spelled_key(edit self, edit reader: Reader, object: PathId) -> PathId?
    fails DecodeError {
  keys = @state.paths.follow(object, :keys)
  op = read_op(edit reader, edit @state.paths.models[keys].ops)
  if op is :end { return none }
  var key = replace(edit @key, "")
  key.clear()
  @read_text(edit reader, keys, op, (text, is_number) => {
    if is_number { fail DecodeError.malformed }
    key.add(text)
  })

  @key = key
  @state.paths.member(
    object,
    hash_key(@key),
    has_recurred: op is :successor | :recalled,
    @state.version,
  )
}

// Reads the keys of a new shape, and learns it.
fn EventReader.read_shape(edit self, edit reader: Reader, path: PathId) fails DecodeError {
  if not @state.shapes.add_shape(path) { fail :malformed }
  while @read_spelled_key(edit reader, path) is some(member) {
    if not @state.shapes.add_member(path, @key, member) { fail :malformed }
  }
}

inline fn EventReader.read_value<E>(
  edit self,
  edit reader: Reader,
  visit: fn(Event) fails E | DecodeError,
) fails E | DecodeError {
  path = @state.path
  op = read_op(edit reader, edit @state.paths.models[path].ops)
  @is_key_due = @state.is_in_object()
  match op {
    :null => visit(:null)
    :is_false | :is_true => visit(:bool(op is :is_true))
    :array => {
      @check_depth()
      @state.open_array()
      @is_key_due = false
      visit(:begin_array)
    }
    :end => {
      if @state.level.container is not :array { fail DecodeError.malformed }
      @close()
      visit(:end_array)
    }
    :shaped_object => {
      @check_depth()
      index = @state.shapes.read_index(edit reader, path, @state.parent)
      if index == @state.shapes.count(path) { @read_shape(edit reader, path) }
      @state.open_shaped_object(index)
      for member in @state.level.position..@state.level.end {
        @check_size(@state.shapes.key(member).size)
      }

      @is_key_due = true
      visit(:begin_object)
    }
    :spelled_object => {
      @check_depth()
      @state.open_spelled_object()
      @is_key_due = true
      visit(:begin_object)
    }
    else => {
      was_number = @read_text(edit reader, path, op, (text, is_number) => {
        visit(if is_number { :number(text) } else { :string(text) })
        is_number
      })

      if was_number { @state.pass_number() }
    }
  }
}

// Reads the string or number that `first` begins. Calls `use` with it and whether it's a number.
inline fn EventReader.read_text<T: Owned, E>(
  edit self,
  edit reader: Reader,
  path: PathId,
  first: Op,
  use: fn(Str, Bool) -> T fails E | DecodeError,
) -> T fails E | DecodeError {
  edit model = @state.paths.models[path]
  var op = first
  if op is :successor | :recalled {
    if model.strings.read(edit reader, op, @state.version) is some(index) {
      if model.strings.text(index).size > @limits.max_text_size { fail DecodeError.text_too_long }
      return use(model.strings.text(index), model.strings.is_number(index))
    }

    // It woke the table, and a new text has to follow.
    op = read_op(edit reader, edit model.ops)
  }

  match op {
    :string | :spelled_number => {
      size = @read_spelled(edit reader, path)
      text = @state.speller.last_text(size).utf8() else fail DecodeError.malformed
      @state.paths.remember(path, text, op is :spelled_number, @state.version)
      use(text, op is :spelled_number)
    }
    else => {
      model.numbers.read(edit reader, edit model.ops, op).spell(edit @numeral)
      @check_size(@numeral.size)
      @state.paths.remember(path, @numeral, is_number: true, @state.version)
      use(@numeral, true)
    }
  }
}

inline fn EventReader.close(edit self) {
  @state.close()
  @is_key_due = @state.is_in_object()
}

simd fn EventReader.read_spelled(edit self, edit reader: Reader, path: PathId) -> Size
    fails DecodeError {
  size = @state.speller.read(edit reader, edit @state.paths.models[path].spelling)
  @check_size(size)
  @spelled_bytes += size
  if @spelled_bytes > @capacities.frame_weight + @capacities.piece_size { fail :malformed }
  size
}

fn EventReader.check_depth(self) fails DecodeError {
  if @state.depth() == @limits.max_depth { fail :too_deep }
}

fn EventReader.check_size(self, size: Size) fails DecodeError {
  if size > @limits.max_text_size { fail :text_too_long }
}
