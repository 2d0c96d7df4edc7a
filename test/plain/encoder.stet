// This folder is the package as it was before it was tuned, and so defines the format. Tests expect
// the package to write the same bytes, and to read any bytes in the same way. Don't tune it, or
// share code with it. It can also write each older version, exactly as its releases did.

import ./coding/coder { Writer }
import ./coding/frames { FrameKind, FrameWriter, Version }
import /errors { EncodeError }
import /events { Event, Limits }
import ./nesting { Nesting }
import ./model/numerals { Numeral }
import ./model/ops { Op, write_op }
import ./model/paths { PathId, PathModel, hash_key }
import ./model/state { Capacities, State }
import ./shape_finder { ShapeFinder }
import ./tape { Tape }

// Compresses one stream. Each call appends whatever bytes are ready to `out`, which the caller can
// send and clear at any time.
pub type Encoder {
  capacities: Capacities,
  nesting: Nesting,
  state: State,
  tape: Tape = Tape(),
  finder: ShapeFinder = ShapeFinder(),
  writer: Writer = Writer(),
  payload: List<u8> = [],
  frames: FrameWriter,
  is_finished: Bool = false,
}

pub fn Encoder.new(version: Version = 4) -> Encoder {
  Encoder.sized(Limits {}, Capacities {}, version)
}

pub fn Encoder.sized(limits: Limits, capacities: Capacities, version: Version = 4) -> Encoder {
  Encoder {
    capacities,
    nesting: Nesting(limits),
    state: State(capacities, version),
    frames: FrameWriter(version),
  }
}

pub fn Encoder.is_between_documents(self) -> Bool { @nesting.is_between_documents() }

pub fn Encoder.has_unwritten_events(self) -> Bool { @tape.tokens.size > 0 }

pub fn Encoder.is_long(self, text: Str) -> Bool { text.size > @capacities.piece_size }

// Starts another stream, and keeps what has been learned.
pub fn Encoder.begin_again(edit self, take frames: FrameWriter) { @frames = frames }

// Adds the next event. Events are held back until there are enough for a frame, or until `flush`.
pub inline fn Encoder.add(edit self, event: Event, edit out: List<u8>) fails EncodeError {
  if @is_finished { fail :finished }
  @nesting.accept(event)
  if event.text() is some(text) and text.size > @capacities.piece_size {
    return @write_long(event, text, edit out)
  }

  @tape.add(event)
  if @tape.weight() >= @capacities.frame_weight { @write_frame(:events, edit out) }
}

// Writes all the events that are held back, so that the other end can read them now. What has been
// learned is kept. It costs about ten bytes, and is best done between documents.
pub fn Encoder.flush(edit self, edit out: List<u8>) {
  if @tape.tokens.size > 0 { @write_frame(:events, edit out) }
}

// Ends the stream. Without this, a decoder reports that it was cut short.
pub fn Encoder.finish(edit self, edit out: List<u8>) fails EncodeError {
  if @is_finished { fail :finished }
  if not @nesting.is_between_documents() { fail :unfinished_document }
  @write_frame(:last_events, edit out)
  @is_finished = true
}

// Sends the text in pieces, and then its event with no text, alone in a frame. That keeps every
// frame small, and so the memory that's needed to write or read one.
fn Encoder.write_long(edit self, event: Event, text: Str, edit out: List<u8>) {
  @flush(edit out)
  for piece in text.bytes.chunks(@capacities.piece_size) {
    @state.speller.write(edit @writer, edit @state.pieces, piece)
    @end_frame(:text_piece, edit out)
  }

  @tape.add(event.with_text("") else panic("the event has text"))
  @flush(edit out)
}

fn Encoder.write_frame(edit self, kind: FrameKind, edit out: List<u8>) {
  write_events(edit @state, edit @writer, edit @finder, @tape)
  @tape.clear()
  @end_frame(kind, edit out)
}

fn Encoder.end_frame(edit self, kind: FrameKind, edit out: List<u8>) {
  @writer.finish(edit @payload)
  @frames.write(kind, @payload, edit out)
}

simd fn write_events(edit state: State, edit writer: Writer, edit finder: ShapeFinder, tape: Tape) {
  state.event_counts.write(edit writer, tape.tokens.size)
  for at, token in tape.tokens {
    match token.kind {
      :key => if state.level.container is :shaped_object {
        _ = state.enter_shaped_member()
      } else {
        member =
          write_key(edit state, edit writer, state.level.path, tape.text(token), is_in_shape: false)
        state.enter_spelled_member(member)
      }
      :string => _ = write_string(edit state, edit writer, state.path, tape.text(token))
      :number => {
        write_number(edit state, edit writer, state.path, tape.text(token))
        state.pass_number()
      }
      :null => write_op_at(edit state, edit writer, state.path, :null)
      :is_true => write_op_at(edit state, edit writer, state.path, :is_true)
      :is_false => write_op_at(edit state, edit writer, state.path, :is_false)
      :begin_array => {
        write_op_at(edit state, edit writer, state.path, :array)
        state.open_array()
      }
      :end_array => {
        write_op_at(edit state, edit writer, state.path, :end)
        state.close()
      }
      :begin_object => write_object(edit state, edit writer, edit finder, tape, at)
      :end_object => {
        if state.level.container is :spelled_object {
          end_keys(edit state, edit writer, state.level.path)
        }

        state.close()
      }
    }
  }
}

inline fn write_object(
  edit state: State,
  edit writer: Writer,
  edit finder: ShapeFinder,
  tape: Tape,
  at: Size,
) {
  path = state.path
  index = finder.choose(state, tape, at) else {
    write_op_at(edit state, edit writer, path, :spelled_object)
    return state.open_spelled_object()
  }

  write_op_at(edit state, edit writer, path, :shaped_object)
  state.shapes.write_index(edit writer, path, state.parent, index)
  if index == state.shapes.count(path) { write_shape(edit state, edit writer, tape, at) }
  state.open_shaped_object(index)
}

// Writes the keys of a new shape, and learns it.
fn write_shape(edit state: State, edit writer: Writer, tape: Tape, at: Size) {
  path = state.path
  if not state.shapes.add_shape(path) { panic("the finder checked the room") }
  for key in tape.keys(at) {
    member = write_key(edit state, edit writer, path, key, is_in_shape: true)
    if not state.shapes.add_member(path, key, member) { panic("the finder checked the room") }
  }

  end_keys(edit state, edit writer, path)
}

inline fn write_op_at(edit state: State, edit writer: Writer, path: PathId, op: Op) {
  write_op(edit writer, edit state.paths.models[path].ops, op)
}

// Writes a key of the object at `object`, and returns the path of its value.
simd fn write_key(
  edit state: State,
  edit writer: Writer,
  object: PathId,
  key: Str,
  is_in_shape: Bool,
) -> PathId {
  keys = state.paths.follow(object, :keys)
  lacks_path = not state.paths.has_member(object, hash_key(key))
    and not state.paths.welcomes(object, 1, state.version)
  has_recurred = write_string(edit state, edit writer, keys, key, lacks_path, is_in_shape)
  state.paths.member(object, hash_key(key), has_recurred, state.version)
}

fn end_keys(edit state: State, edit writer: Writer, object: PathId) {
  keys = state.paths.follow(object, :keys)
  write_op_at(edit state, edit writer, keys, :end)
}

// Returns whether the stream says that the string has recurred. The last two are for a key.
inline fn write_string(
  edit state: State,
  edit writer: Writer,
  path: PathId,
  text: Str,
  lacks_path: Bool = false,
  is_in_shape: Bool = false,
) -> Bool {
  edit model = state.paths.models[path]
  if model.strings.write(edit writer, edit model.ops, text, is_number: false, state.version) {
    return true
  }

  has_recurred = state.version >= 2
    and ((lacks_path and is_in_shape) or model.strings.notices(text, lacks_path, state.version))
  if has_recurred { wake(edit writer, edit model) }
  write_op(edit writer, edit model.ops, :string)
  state.speller.write(edit writer, edit model.spelling, text)
  state.paths.remember(path, text, is_number: false, state.version)
  has_recurred
}

inline fn write_number(edit state: State, edit writer: Writer, path: PathId, text: Str) {
  edit model = state.paths.models[path]
  if not model.numbers.has_small_steps(state.version)
      or (state.version >= 4 and model.numbers.breaks_off(Numeral.parse(text))) {
    if model.strings.write(edit writer, edit model.ops, text, is_number: true, state.version) {
      return
    }

    if state.version >= 2 and model.strings.notices(text, lacks_path: false, state.version) {
      wake(edit writer, edit model)
    }
  }

  if Numeral.parse(text) is some(numeral) {
    model.numbers.write(edit writer, edit model.ops, numeral)
  } else {
    write_op(edit writer, edit model.ops, :spelled_number)
    state.speller.write(edit writer, edit model.spelling, text)
  }

  state.paths.remember(path, text, is_number: true, state.version)
}

fn wake(edit writer: Writer, edit model: PathModel) {
  model.strings.write_waking(edit writer, edit model.ops)
  model.numbers.doubt_steps()
}
