import ./coding/coder { Writer }
import ./coding/frames { FrameKind, FrameWriter }
import ./errors { EncodeError }
import ./events { Event, Limits, Nesting }
import ./model/hashing { mixed }
import ./model/numerals { Numeral }
import ./model/ops { Op, write_op }
import ./model/paths { KeyHash, PathId }
import ./model/snippet { Snippet }
import ./model/state { Capacities, State }
import ./shape_finder { ShapeFinder }
import ./string_finder { Fingerprint, StringFinder }
import ./tape { Tape }

// Compresses one stream. Each call appends whatever bytes are ready to `out`, which the caller can
// send and clear at any time.
pub type Encoder {
  capacities: Capacities,
  nesting: Nesting,
  tape: Tape = Tape(),
  events: EventWriter,
  frames: FrameWriter = FrameWriter(),
  is_finished: Bool = false,
}

// Codes the events of each frame.
type EventWriter {
  state: State<Fingerprint>,
  shapes: ShapeFinder = ShapeFinder(),
  strings: StringFinder = StringFinder(),
  writer: Writer = Writer(),
}

pub fn Encoder.new(limits: Limits = Limits {}) -> Encoder { Encoder.sized(limits, Capacities {}) }

internal fn Encoder.sized(limits: Limits, capacities: Capacities) -> Encoder {
  Encoder { capacities, nesting: Nesting(limits), events: EventWriter { state: State(capacities) } }
}

// Adds the next event. Events are held back until there are enough for a frame, or until `flush`.
pub inline fn Encoder.add(edit self, event: Event, edit out: List<u8>) fails EncodeError {
  claim if fails { identical(self, old self) and out == old out }

  if @is_finished { fail :finished }
  @nesting.accept(event)
  if event.text() is some(text) and text.size > @capacities.piece_size {
    return @write_long(event, text, edit out)
  }

  @tape.add(event)
  if @tape.weight() >= @capacities.frame_weight { @write_frame(:events, edit out) }
}

// Writes all the events that are held back, so that the other end can read them now. What has been
// learned is kept. It costs about ten bytes, and is best done between documents.
pub fn Encoder.flush(edit self, edit out: List<u8>) {
  if @tape.tokens.size > 0 { @write_frame(:events, edit out) }
}

// Ends the stream. Without this, a decoder reports that it was cut short.
pub fn Encoder.finish(edit self, edit out: List<u8>) fails EncodeError {
  claim if fails { identical(self, old self) and out == old out }

  if @is_finished { fail :finished }
  if not @nesting.is_between_documents() { fail :unfinished_document }
  @write_frame(:last_events, edit out)
  @is_finished = true
}

// Sends the text in pieces, and then its event with no text, alone in a frame. That keeps every
// frame small, and so the memory that's needed to write or read one.
fn Encoder.write_long(edit self, event: Event, text: Str, edit out: List<u8>) {
  @flush(edit out)
  for piece in text.bytes.chunks(@capacities.piece_size) {
    @events.write_piece(piece)
    @end_frame(:text_piece, edit out)
  }

  @tape.add(event.with_text("") else panic("the event has text"))
  @flush(edit out)
}

fn Encoder.write_frame(edit self, kind: FrameKind, edit out: List<u8>) {
  @events.write_events(@tape)
  @tape.clear()
  @end_frame(kind, edit out)
}

fn Encoder.end_frame(edit self, kind: FrameKind, edit out: List<u8>) {
  @frames.write(kind, edit out, (edit bytes) => @events.writer.finish(edit bytes))
}

fn EventWriter.write_piece(edit self, piece: [u8]) {
  @state.speller.write(edit @writer, edit @state.pieces, piece)
}

simd fn EventWriter.write_events(edit self, tape: Tape) {
  @state.event_counts.write(edit @writer, tape.tokens.size)
  for at, token in tape.tokens {
    match token.kind {
      :key => if @state.level.container is :shaped_object {
        _ = @state.enter_shaped_member()
      } else {
        @state.enter_spelled_member(@write_key(@state.level.path, Snippet.of(tape.text(token))))
      }
      :string => _ = @write_string(@state.path, Snippet.of(tape.text(token)))
      :number => {
        @write_number(@state.path, Snippet.of(tape.text(token)))
        @state.pass_number()
      }
      :null => @write_op_at(@state.path, :null)
      :is_true => @write_op_at(@state.path, :is_true)
      :is_false => @write_op_at(@state.path, :is_false)
      :begin_array => {
        @write_op_at(@state.path, :array)
        @state.open_array()
      }
      :end_array => {
        @write_op_at(@state.path, :end)
        @state.close()
      }
      :begin_object => @write_object(tape, at)
      :end_object => {
        if @state.level.container is :spelled_object { @end_keys(@state.level.path) }
        @state.close()
      }
    }
  }
}

inline fn EventWriter.write_object(edit self, tape: Tape, at: Size) {
  path = @state.path
  index = @shapes.choose(@state, tape, at) else {
    @write_op_at(path, :spelled_object)
    return @state.open_spelled_object()
  }

  @write_op_at(path, :shaped_object)
  @state.shapes.write_index(edit @writer, path, @state.parent, index)
  if index == @state.shapes.count(path) { @write_shape(tape, at) }
  @state.open_shaped_object(index)
}

// Writes the keys of a new shape, and learns it.
fn EventWriter.write_shape(edit self, tape: Tape, at: Size) {
  path = @state.path
  if not @state.shapes.add_shape(path) { panic("the finder checked the room") }
  for key in tape.keys(at) {
    member = @write_key(path, Snippet.of(key))
    if not @state.shapes.add_member(path, key, member) { panic("the finder checked the room") }
  }

  @end_keys(path)
}

inline fn EventWriter.write_op_at(edit self, path: PathId, op: Op) {
  write_op(edit @writer, edit @state.paths.models[path].ops, op)
}

// Writes a key of the object at `object`, and returns the path of its value.
simd fn EventWriter.write_key(edit self, object: PathId, key: Snippet) -> PathId {
  has_recurred = @write_string(@state.paths.follow(object, :keys), key)
  @state.paths.member(object, KeyHash(mixed(key.fingerprint())), has_recurred)
}

fn EventWriter.end_keys(edit self, object: PathId) {
  @write_op_at(@state.paths.follow(object, :keys), :end)
}

// Returns whether the path's table had the string.
inline fn EventWriter.write_string(edit self, path: PathId, text: Snippet) -> Bool {
  edit model = @state.paths.models[path]
  fingerprint = text.fingerprint()
  if @strings.write(edit @writer, path, edit model, text, fingerprint, is_number: false) {
    return true
  }

  write_op(edit @writer, edit model.ops, :string)
  text.with_bytes(bytes => @state.speller.write(edit @writer, edit model.spelling(), bytes))
  if model.strings.wants(text.size) {
    @strings.remember(edit @state.paths, path, text, fingerprint, is_number: false)
  }

  false
}

inline fn EventWriter.write_number(edit self, path: PathId, text: Snippet) {
  edit model = @state.paths.models[path]
  fingerprint = text.fingerprint()
  if not model.numbers.has_small_steps()
      and @strings.write(edit @writer, path, edit model, text, fingerprint, is_number: true) {
    return
  }

  text.with_bytes(bytes => {
    if Numeral.parse(bytes) is some(numeral) {
      model.numbers.write(edit @writer, edit model.ops, numeral)
    } else {
      write_op(edit @writer, edit model.ops, :spelled_number)
      @state.speller.write(edit @writer, edit model.spelling(), bytes)
    }
  })

  if model.strings.wants(text.size) {
    @strings.remember(edit @state.paths, path, text, fingerprint, is_number: true)
  }
}
