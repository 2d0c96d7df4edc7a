import ./backlog { Backlog }
import ./coding/byte_code { WritingCode }
import ./coding/coder { Writer }
import ./coding/frames { FrameKind, FrameWriter }
import ./coding/versions { Rules, current_rules }
import ./encoder_warmup { warm_encoder, warm_keys }
import ./errors { EncodeError }
import ./events { Event, Limits, Nesting }
import ./model/numerals { Numeral }
import ./model/ops { Op, write_op }
import ./model/paths { PathId, hash_snippet }
import ./model/shapes { PredictionId, Shape, max_shape_bytes, overhead }
import ./model/snippet { Snippet }
import ./model/speller
import ./model/state { Capacities, State }
import ./primer { Primer }
import ./shape_finder { ShapeFinder, has_shape }
import ./string_finder { Fingerprint, StringFinder }
import ./tape { Kind, Tape }

// Compresses one stream. Each call appends whatever bytes are ready to `out`, which the caller can
// send and clear at any time.
pub type Encoder {
  piece_size: Size,
  max_whole_size: Size,  // A text up to this size is within the limit, and needs no pieces.
  nesting: Nesting,
  backlog: Backlog,
  events: EventWriter,
  is_finished: Bool = false,
}
  claim @max_whole_size <= @piece_size <= speller.max_piece_size
  claim @max_whole_size <= @nesting.max_text_size()
  claim @events.is_sound(), @events.has_paid_for_shapes()
  claim @backlog.tape.has_room(), @backlog.fits(@nesting.depth())

spec fn Encoder.can_abandon(self) -> Bool { @backlog.can_abandon(@nesting.depth()) }

// Whether it has learned, coded and kept just what the other had, apart from the document in hand.
spec fn Encoder.has_same_past(self, other: Encoder) -> Bool {
  identical(@events, other.events) and @backlog.earlier_events() == other.backlog.earlier_events()
}

// Codes the events of each frame.
internal type EventWriter {
  state: State<Fingerprint, WritingCode>,
  shapes: ShapeFinder = ShapeFinder(),
  strings: StringFinder = StringFinder(),
  writer: Writer = Writer(),
  frames: FrameWriter,
}

internal spec fn EventWriter.is_sound(self) -> Bool {
  @state.is_sound() and @strings.fits(@state.paths)
}

// The finder only has the shapes that the table had room for.
internal spec fn EventWriter.has_paid_for_shapes(self) -> Bool {
  @shapes.bytes_used() + @state.shapes.room <= max_shape_bytes
}

// Whether it's at the same place in the document, has the same shapes, and has lost no path.
spec fn EventWriter.has_only_written_since(self, earlier: EventWriter) -> Bool {
  @is_sound()
    and @state.paths.models.size >= earlier.state.paths.models.size
    and @state.level == earlier.state.level
    and @state.path == earlier.state.path
    and identical(@state.shapes, earlier.state.shapes)
    and identical(@shapes, earlier.shapes)
}

spec fn EventWriter.has_path(self, path: PathId) -> Bool { path < @state.paths.models.size }

inline fn EventWriter.rules(self) -> Rules { @state.paths.rules }

// With a primer, the stream starts from what that has learned, and can only be read with it.
pub fn Encoder.new(limits: Limits = Limits {}, primer: Primer? = none) -> Encoder {
  known = primer else return Encoder.sized(limits, Capacities {})
  WritingTables { capacities, state, shapes, strings } = known.writing.value
  frames = FrameWriter.primed(state.paths.rules, known.digest)
  var events = EventWriter { state, shapes, strings, frames }
  events.state.round_room()
  Encoder.with_writer(limits, capacities, events)
}

internal fn Encoder.sized(
  limits: Limits,
  capacities: Capacities,
  rules: Rules = current_rules,
) -> Encoder {
  events = EventWriter {
    state: State(capacities, rules, WritingCode()),
    frames: FrameWriter(rules),
  }

  Encoder.with_writer(limits, capacities, events)
}

fn Encoder.with_writer(
  limits: Limits,
  capacities: Capacities,
  take events: EventWriter,
) -> Encoder {
  require capacities.piece_size <= speller.max_piece_size
  proved require events.is_sound(), events.has_paid_for_shapes()

  Encoder {
    piece_size: capacities.piece_size,
    max_whole_size: min(limits.max_text_size, capacities.piece_size),
    nesting: Nesting(limits),
    backlog: Backlog(capacities.frame_weight),
    events,
  }
}

// What an encoder has learned, for others to start from.
internal type WritingTables {
  capacities: Capacities,
  state: State<Fingerprint, WritingCode>,
  shapes: ShapeFinder,
  strings: StringFinder,
}
  claim @state.is_sound(), @strings.fits(@state.paths)
  claim @shapes.bytes_used() + @state.shapes.room <= max_shape_bytes

// It has to have been flushed between documents, and `capacities` have to be its own.
internal fn Encoder.tables(self, capacities: Capacities) -> WritingTables {
  require @is_between_documents(), @backlog.tape.tokens.is_empty()

  WritingTables {
    capacities,
    state: @events.state,
    shapes: @events.shapes,
    strings: @events.strings,
  }
}

// Adds the next event. Events are held back until there are enough for a frame, or until `flush`.
pub inline fn Encoder.add(edit self, event: Event, edit out: List<u8>) fails EncodeError {
  claim if fails { identical(self, old self) and out == old out }

  // Only the event's place and the limits decide, and never how full a table is.
  claim succeeds == (not old @is_finished and (old @nesting).allows(event))

  // A document has no effect while it can still be abandoned.
  claim if not @is_between_documents() and @can_abandon() {
    (old self).can_abandon() and @has_same_past(old self) and out == old out
  }

  if @is_finished { fail :finished }
  match event {
    :key(text) => {
      if text.size > @max_whole_size { return @add_in_pieces(:key, text, edit out) }
      @nesting.pass_key()
      @backlog.tape.add_text(:key, text)
    }
    :string(text) | :number(text) => {
      kind: Kind = if event is :string(_) { :string } else { :number }
      if text.size > @max_whole_size { return @add_in_pieces(kind, text, edit out) }
      @nesting.pass_value()
      @backlog.tape.add_text(kind, text)
    }
    :bool(is_true) => {
      @nesting.pass_value()
      @backlog.tape.add(if is_true { :is_true } else { :is_false })
    }
    :null => {
      @nesting.pass_value()
      @backlog.tape.add(:null)
    }
    :begin_object => {
      @nesting.open(is_object: true)
      if @backlog.tape.tokens.is_empty() { @prefetch_top() }
      @backlog.tape.open(:begin_object)
    }
    :end_object => {
      @nesting.close(is_object: true)
      @backlog.close(:end_object, @nesting.depth(), edit @events, edit out)
    }
    :begin_array => {
      @nesting.open(is_object: false)
      @backlog.tape.open(:begin_array)
    }
    :end_array => {
      @nesting.close(is_object: false)
      @backlog.close(:end_array, @nesting.depth(), edit @events, edit out)
    }
  }

  @backlog.write_or_wait(@nesting.depth(), edit @events, edit out)
}

// Writes all the events that are held back, so that the other end can read them now. What has been
// learned is kept. It costs about ten bytes, and is best done between documents.
pub fn Encoder.flush(edit self, edit out: List<u8>) {
  claim @backlog.is_empty()

  @backlog.write_all(edit @events, edit out)
}

// Discards the document in hand, as if it had never been begun. Between documents it does nothing.
// It's refused if part of the document has been written. A flush does that, as does a text of over
// 32 KiB, and it may happen once the document's events and their bytes of text add up to 65,536.
pub fn Encoder.abandon(edit self) fails EncodeError {
  claim never panics
  claim succeeds == (not old @is_finished and (old self).can_abandon())
  claim if fails or (old self).is_between_documents() { identical(self, old self) }
  claim if succeeds {
    @is_between_documents() and not @is_finished and @has_same_past(old self)
  }

  if @is_finished { fail :finished }
  if @nesting.is_between_documents() { return }
  @backlog.abandon(@nesting.depth())
  @nesting.leave_document()
}

// Ends the stream. Without this, a decoder reports that it was cut short.
pub fn Encoder.finish(edit self, edit out: List<u8>) fails EncodeError {
  claim if fails { identical(self, old self) and out == old out }
  claim succeeds == (not old @is_finished and (old @nesting).is_between_documents())
  claim if succeeds { @is_finished and @backlog.is_empty() }

  if @is_finished { fail :finished }
  if not @nesting.is_between_documents() { fail :unfinished_document }
  @events.write_frame(:last_events, edit @backlog.tape, edit out)
  @is_finished = true
}

internal fn Encoder.is_between_documents(self) -> Bool { @nesting.is_between_documents() }

// Sends the text in pieces, and then its event with no text, alone in a frame. That keeps every
// frame small, and so the memory that's needed to write or read one.
fn Encoder.add_in_pieces(edit self, kind: Kind, text: Str, edit out: List<u8>) fails EncodeError {
  claim if fails { identical(self, old self) and out == old out }
  claim succeeds == (old @nesting).allows(if kind is :key { :key(text) } else { :string(text) })

  @nesting.pass_text(is_key: kind is :key, text.size)
  @flush(edit out)
  for piece in text.bytes.chunks(@piece_size) {
    invariant @events.is_sound() and @events.has_paid_for_shapes()

    @events.write_piece(piece, edit out)
  }

  @backlog.tape.add_text(kind, "")
  @backlog.write_all(edit @events, edit out)
}

fn Encoder.prefetch_top(self) {
  claim never panics
  claim terminates

  @backlog.tape.prefetch()
  @events.state.prefetch_top()
  @events.writer.prefetch()
}

internal fn EventWriter.write_frame(
  edit self,
  kind: FrameKind,
  edit tape: Tape,
  edit out: List<u8>,
) {
  proved require @is_sound(), @has_paid_for_shapes()
  claim @is_sound(), @has_paid_for_shapes(), tape.has_room(), tape.is_clear()

  @write_events(tape)
  tape.clear()
  @end_frame(kind, edit out)
}

fn EventWriter.end_frame(edit self, kind: FrameKind, edit out: List<u8>) {
  @frames.write(kind, edit out, (edit bytes) => @writer.finish(edit bytes))
}

fn EventWriter.write_piece(edit self, piece: [u8], edit out: List<u8>) {
  proved require @is_sound()
  claim @has_only_written_since(old self)

  speller.write_text(edit @state.speller, edit @writer, edit @state.pieces, piece)
  @end_frame(:text_piece, edit out)
}

simd fn EventWriter.write_events(edit self, tape: Tape) {
  proved require @is_sound(), @has_paid_for_shapes()
  claim @is_sound(), @has_paid_for_shapes()

  @state.event_counts.write(edit @writer, tape.tokens.size)
  var at = 0
  while at < tape.tokens.size {
    // Each event leaves the encoder as sound as it found it.
    invariant @is_sound() and @has_paid_for_shapes()

    // A key is taken together with its value, which halves the jumps that have to be guessed.
    if tape.tokens[at].kind is :key {
      @enter_member(tape, at)
      at += 1
      if at == tape.tokens.size { break }
    }

    @write_event(tape, at)
    at += 1
  }
}

inline fn EventWriter.enter_member(edit self, tape: Tape, at: Size) {
  proved require @is_sound(), @has_paid_for_shapes()
  claim @is_sound(), @has_paid_for_shapes()

  if @state.level.container is :shaped_object {
    _ = @state.enter_shaped_member()
  } else {
    @state.enter_spelled_member(@write_key(@state.level.path, tape, at, is_in_shape: false))
  }
}

inline fn EventWriter.write_event(edit self, tape: Tape, at: Size) {
  proved require @is_sound(), @has_paid_for_shapes()
  claim @is_sound(), @has_paid_for_shapes()

  kind = tape.tokens[at].kind
  match kind {
    :key => panic("a key can't follow a key")
    :string => @write_string(@state.path, tape.text(at))
    :number => {
      @write_number(@state.path, tape.text(at))
      @state.pass_number()
    }
    :null | :is_false | :is_true => @write_op_at(@state.path, Op.all[Int(kind)])
    :begin_array => {
      @write_op_at(@state.path, :array)
      @state.open_array()
    }
    :end_array => {
      @write_op_at(@state.path, :end)
      @state.close()
    }
    :begin_object => @write_object(tape, at)
    :end_object => {
      if @state.level.container is :spelled_object { @end_keys(@state.level.path) }
      @state.close()
    }
  }
}

inline fn EventWriter.write_object(edit self, tape: Tape, at: Size) {
  proved require @is_sound(), @has_paid_for_shapes(), at < tape.tokens.size
  claim @is_sound(), @has_paid_for_shapes()

  path = @state.path
  prediction = @state.shapes.prediction(path, @state.parent)
  if @state.shapes.expected(prediction, path) is some(shape)
      and has_shape(tape, at, @state.shapes, shape) {
    @write_op_at(path, :shaped_object)
    @state.shapes.write_expected(edit @writer, prediction)
    @open_shaped_object(tape, at, shape)
  } else {
    @write_unexpected_object(tape, at, prediction)
  }
}

simd fn EventWriter.write_unexpected_object(
  edit self,
  tape: Tape,
  at: Size,
  prediction: PredictionId,
) {
  proved require @is_sound(), @has_paid_for_shapes(), at < tape.tokens.size
  proved require @state.shapes.has_prediction(prediction)
  claim @is_sound(), @has_paid_for_shapes()

  path = @state.path
  index = @shapes.choose(@state, tape, at) else {
    @write_op_at(path, :spelled_object)
    return @state.open_spelled_object()
  }

  @write_op_at(path, :shaped_object)
  @state.shapes.write_index(edit @writer, prediction, path, index)
  if index == @state.shapes.count(path) { @write_shape(tape, at) }
  shape = @state.shapes.adopt(prediction, path, index)
  @open_shaped_object(tape, at, shape)
}

// A frame's first object may follow a long wait.
inline fn EventWriter.open_shaped_object(edit self, tape: Tape, at: Size, shape: Shape) {
  proved require @is_sound(), @state.shapes.has(shape), at < tape.tokens.size
  claim never panics
  claim @is_sound()

  if at == 0 { warm_encoder(@state, @strings, tape, shape) }
  @state.open_shaped_object(shape)
}

// Writes the keys of a new shape, and learns it.
simd fn EventWriter.write_shape(edit self, tape: Tape, at: Size) {
  proved require @is_sound(), at < tape.tokens.size
  claim @is_sound(), @state.path == old @state.path, identical(@shapes, old @shapes)
  claim @state.shapes.room <= old @state.shapes.room - overhead
  claim @state.shapes.has_grown_from(old @state.shapes)

  path = @state.path
  if not @state.shapes.add_shape(path) { panic("the finder checked the room") }
  keys = @state.paths.follow(path, :keys)
  warm_keys(@state, @strings, tape, at, keys)
  for key in tape.keys(at) {
    invariant @state.shapes.room <= old @state.shapes.room - overhead

    member = @write_key(path, tape, key, is_in_shape: true)
    if not @state.shapes.add_member(path, tape.text(key), member) {
      panic("the finder checked the room")
    }
  }

  @end_keys(path)
}

inline fn EventWriter.write_op_at(edit self, path: PathId, op: Op) {
  proved require @is_sound()
  claim @has_only_written_since(old self)

  write_op(edit @writer, edit @state.paths.models[path].ops, op)
}

// Writes a key of the object at `object`, and returns the path of its value.
simd fn EventWriter.write_key(
  edit self,
  object: PathId,
  tape: Tape,
  at: Size,
  is_in_shape: Bool,
) -> PathId {
  proved require @is_sound(), @has_path(object)
  claim @has_only_written_since(old self), @has_path(result)

  key = tape.text(at)
  keys = @state.paths.follow(object, :keys)
  if not @write_known(keys, key, key.fingerprint(), is_number: false) {
    return @write_new_key(object, keys, key, is_in_shape)
  }

  @state.paths.models[keys].strings.last_member()
    else @state.paths.recalled_member(object, keys, hash_snippet(key))
}

// Does the same for a key that the table at `keys` doesn't have.
simd fn EventWriter.write_new_key(
  edit self,
  object: PathId,
  keys: PathId,
  key: Snippet,
  is_in_shape: Bool,
) -> PathId {
  proved require @is_sound(), @has_path(object), @has_path(keys), key.is_whole()
  claim @has_only_written_since(old self), @has_path(result)

  (fingerprint, hash) = (key.fingerprint(), hash_snippet(key))
  is_stray = @state.paths.is_stray(object, hash)

  // If no table could take a stray, only the watch can see it recur.
  is_watched = @is_left_out(keys, key) or (is_stray and not @rules().allows_entry(key.size))

  // A shape with strays is only learned once it has kept coming, so they've recurred. The watch
  // isn't shown those, since that would change which keys it picks.
  var has_recurred = is_stray and is_in_shape
  if is_watched and not has_recurred { has_recurred = @strings.observe(keys, fingerprint) }
  if has_recurred { @wake(keys) }
  @write_spelled(keys, :string, key)
  @remember(keys, key, fingerprint, is_number: false)
  @state.paths.member(object, hash, has_recurred)
}

simd fn EventWriter.end_keys(edit self, object: PathId) {
  proved require @is_sound(), @has_path(object)
  claim @has_only_written_since(old self)

  @write_op_at(@state.paths.follow(object, :keys), :end)
}

inline fn EventWriter.write_string(edit self, path: PathId, text: Snippet) {
  proved require @is_sound(), @has_path(path), text.is_whole()
  claim @has_only_written_since(old self)

  fingerprint = text.fingerprint()
  if @write_known(path, text, fingerprint, is_number: false) { return }
  @watch_value(path, text, fingerprint)
  @write_spelled(path, :string, text)
  @remember(path, text, fingerprint, is_number: false)
}

inline fn EventWriter.write_number(edit self, path: PathId, text: Snippet) {
  proved require @is_sound(), @has_path(path), text.is_whole()
  claim @has_only_written_since(old self)

  fingerprint = text.fingerprint()
  edit numbers = @state.paths.models[path].numbers

  // A path whose steps are small doesn't look up a number that's another such step.
  var skips_table = numbers.has_small_steps(), parsed: Numeral? = none
  if skips_table { parsed = Numeral.parse(text) }
  if skips_table and @state.paths.rules.looks_up_jumps() {
    jump = if parsed is some(next) { numbers.jump_to(next) } else { none }
    if jump is some(step) { numbers.count_jump(step) }
    skips_table = parsed is not none and jump is none
  }

  if not skips_table {
    if @write_known(path, text, fingerprint, is_number: true) { return }
    @watch_value(path, text, fingerprint)
    parsed = Numeral.parse(text)
  }

  if parsed is some(numeral) {
    @write_numeral(path, numeral)
  } else {
    @write_spelled(path, :spelled_number, text)
  }

  @remember(path, text, fingerprint, is_number: true)
}

// Writes the value and returns true if the path's table has it.
inline fn EventWriter.write_known(
  edit self,
  path: PathId,
  text: Snippet,
  fingerprint: Fingerprint,
  is_number: Bool,
) -> Bool {
  proved require @is_sound(), @has_path(path)
  claim @has_only_written_since(old self), @has_path(path)
  claim if result { @state.paths.models[path].strings.entries.size > 0 }

  // Even a search that fails can grow the table's slots, and so change what's found later.
  if not @rules().allows_entry(text.size) { return false }
  @strings.write(edit @writer, path, edit @state.paths.models[path], text, fingerprint, is_number)
}

// Whether the path's table could take this new text, but has stopped adding.
inline fn EventWriter.is_left_out(self, path: PathId, text: Snippet) -> Bool {
  @state.paths.models[path].strings.has_stopped() and @rules().allows_entry(text.size)
}

// Has the watch observe a new value if the path's table leaves it out, and wakes the table if the
// value is seen to recur.
inline fn EventWriter.watch_value(
  edit self,
  path: PathId,
  text: Snippet,
  fingerprint: Fingerprint,
) {
  proved require @is_sound()
  claim @has_only_written_since(old self)

  if not @is_left_out(path, text) { return }
  has_recurred = @strings.observe(path, fingerprint)
  if has_recurred { @wake(path) }
}

// Says that the next text has recurred, though the path's table doesn't have it.
simd fn EventWriter.wake(edit self, path: PathId) {
  proved require @is_sound()
  claim @has_only_written_since(old self)

  edit model = @state.paths.models[path]
  write_op(edit @writer, edit model.ops, :recalled)
  model.indexes.write(edit @writer, model.strings.entries.size)
  model.wake()
  model.numbers.doubt_steps()
}

inline fn EventWriter.write_spelled(edit self, path: PathId, op: Op, text: Snippet) {
  proved require @is_sound()
  claim @has_only_written_since(old self)

  edit model = @state.paths.models[path]
  write_op(edit @writer, edit model.ops, op)
  text.with_bytes(bytes => {
    speller.write_text(edit @state.speller, edit @writer, edit model.spelling(), bytes)
  })
}

inline fn EventWriter.write_numeral(edit self, path: PathId, numeral: Numeral) {
  proved require @is_sound()
  claim @has_only_written_since(old self)

  edit model = @state.paths.models[path]
  model.numbers.write(edit @writer, edit model.ops, numeral)
}

// Offers the path's string table a value that it didn't have.
inline fn EventWriter.remember(
  edit self,
  path: PathId,
  text: Snippet,
  fingerprint: Fingerprint,
  is_number: Bool,
) {
  proved require @is_sound(), text.is_whole()
  claim @has_only_written_since(old self)

  if @state.paths.models[path].strings.wants(text.size, @rules()) {
    @strings.remember(edit @state.paths, path, text, fingerprint, is_number)
  }
}
