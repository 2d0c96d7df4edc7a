import ./coding/byte_code { ReadingCode }
import ./coding/coder { Reader }
import ./coding/frames { FrameKind, FrameReader }
import ./coding/magnitudes { Magnitude }
import ./coding/versions { Rules }
import ./decoder_warmup { warm_decoder, warm_keys }
import ./errors { DecodeError }
import ./events { Event, Limits }
import ./model/numerals { Numeral, Slate, blank_slate }
import ./model/ops { Op, read_op }
import ./model/paths { PathId, PathModel, Paths, hash_key }
import ./model/room { make_room, make_text_room, round_text_room }
import ./model/shapes { Shape, max_key_size }
import ./model/snippet { Snippet }
import ./model/speller
import ./model/state { Capacities, State }
import ./model/string_budget { free_room }
import ./model/strings { Entry }
import ./model/text_store { has_texts_in, is_in, pack_texts }
import ./primer { Primer }

// Turns one stream back into its events. It holds one frame of input, and never a whole document.
// It has no `events` until the stream's opening has said which rules and tables to start from.
pub type Decoder {
  limits: Limits,
  capacities: Capacities,
  primers: List<Primer> = [],
  frames: FrameReader = FrameReader(),
  events: EventReader? = none,
  is_stopped: Bool = false,
}

// A decoder needs nothing more in a string table's entries.
data Unmarked {}

type ReadingState = State<Unmarked, ReadingCode>

// `strings` has the texts of all the string tables. `is_key_due` says whether a key or the end of
// an object comes next. `key` and `slate` are the last of each that was spelled, and `pieces` are
// those of a text whose event is yet to come. `text_room` is how many more bytes this frame may
// spell. `must_check_keys` says that a shape from a primer may have a key that passes the limit.
type EventReader {
  limits: Limits,
  capacities: Capacities,
  state: ReadingState,
  strings: Text = "",
  is_key_due: Bool = false,
  key: Text = "",
  slate: Slate = blank_slate,
  pieces: List<u8> = [],
  text_room: Int = 0,
  must_check_keys: Bool = false,
}
  claim @is_sound()

// Its tables agree with each other, and what the documents decide stays within the limits.
spec fn EventReader.is_sound(self) -> Bool {
  @state.is_sound()
    and holds_texts(@state.paths, @strings)
    and (not @is_key_due or @state.is_in_object())
    and @state.depth() <= @limits.max_depth
    and @pieces.size <= @limits.max_text_size
    and @key.size <= speller.max_piece_size
}

// Whether `strings` has the text of every entry, and nothing that the tables haven't paid for.
spec fn holds_texts(paths: Paths<Unmarked>, strings: Text) -> Bool {
  opaque

  strings.size == paths.text_bytes()
    and every model in paths.models { has_texts_in(model.strings, strings) }
}

// If the stream was written with a primer, that has to be among `primers`.
pub fn Decoder.new(limits: Limits = Limits {}, primers: [Primer] = []) -> Decoder {
  Decoder { limits, capacities: Capacities {}, primers: copy primers }
}

internal fn Decoder.sized(limits: Limits, capacities: Capacities) -> Decoder {
  Decoder { limits, capacities }
}

// What a decoder has learned, for others to start from.
internal type ReadingTables { capacities: Capacities, state: ReadingState, strings: Text }
  claim @state.is_sound(), holds_texts(@state.paths, @strings), @state.depth() == 0

// Returns none inside a document. `rules` are for the empty tables of one that has read nothing.
internal fn Decoder.tables(self, rules: Rules) -> ReadingTables? {
  events = @events else EventReader(@limits, @capacities, rules)
  if events.state.depth() > 0 { return none }
  ReadingTables { capacities: events.capacities, state: events.state, strings: events.strings }
}

fn EventReader.new(limits: Limits, capacities: Capacities, rules: Rules) -> EventReader {
  claim never panics
  claim terminates

  EventReader { limits, capacities, state: State(capacities, rules, ReadingCode()) }
}

// A primer supplies the tables, but the stream's own version says which rules apply.
fn EventReader.primed(limits: Limits, tables: ReadingTables, rules: Rules) -> EventReader {
  claim never panics
  claim terminates

  ReadingTables { capacities, state, strings } = tables
  must_check_keys = limits.max_text_size < max_key_size
  var events = EventReader { limits, capacities, state, strings, must_check_keys }
  events.state.paths.rules = rules
  events.state.round_room()
  round_text_room(edit events.strings)
  events
}

// Takes the next bytes of the stream, split in any way, and calls `visit` with each event that they
// complete. An event's text only lasts for that call. If this fails, or `visit` does, the decoder
// has lost its place, and later calls fail with :stopped.
pub fn Decoder.read<E>(edit self, chunk: [u8], visit: fn(Event) fails E | DecodeError)
    fails E | DecodeError {
  claim @is_stopped == fails, if old @is_stopped { fails }

  if @is_stopped { fail DecodeError.stopped }
  @is_stopped = true
  start = @frames.begin(chunk, opening => {
    id = opening.primer else {
      @events = EventReader(@limits, @capacities, opening.rules)
      return none
    }

    primer = @primers.first_where(one => one.id() == id) else fail DecodeError.missing_primer(id)
    @events = EventReader.primed(@limits, primer.reading.value, opening.rules)
    primer.digest
  })

  if edit @events is some(events) {
    if not chunk.is_empty() { events.state.prefetch_top() }
    @frames.read(chunk[start..], (kind, payload) => events.read_frame(kind, payload, visit))
  }

  @is_stopped = false
}

// Call this when the input has run out. It fails unless that was the end of the stream.
pub fn Decoder.finish(self) fails DecodeError {
  claim succeeds == (not @is_stopped and @frames.has_ended())

  if @is_stopped { fail :stopped }
  if not @frames.has_ended() { fail :truncated }
}

fn EventReader.read_frame<E>(
  edit self,
  kind: FrameKind,
  payload: [u8],
  visit: fn(Event) fails E | DecodeError,
) fails E | DecodeError {
  claim @is_sound()

  if kind is :text_piece { return @read_piece(payload) }
  if @pieces.is_empty() {
    @read_events(payload, is_one: false, visit)
  } else {
    text = @pieces.take().into_text() else fail DecodeError.malformed
    @read_events(payload, is_one: true, event => {
      visit(event.with_text(text) else fail DecodeError.malformed)
    })
  }

  if kind is :last_events and @state.depth() > 0 { fail DecodeError.malformed }
}

fn EventReader.read_piece(edit self, payload: [u8]) fails DecodeError {
  claim never panics
  claim terminates
  claim @is_sound()

  var reader = Reader(payload)
  size = speller.read_text(edit @state.speller, edit reader, edit @state.pieces)
  reader.finish()
  @check_size(@pieces.size + size)
  make_room(edit @pieces, size)
  @pieces.extend(@state.speller.last_text(size))
}

simd fn EventReader.read_events<E>(
  edit self,
  payload: [u8],
  is_one: Bool,
  visit: fn(Event) fails E | DecodeError,
) fails E | DecodeError {
  claim @is_sound()

  var reader = Reader(payload)
  count = @read_count(edit reader)
  if is_one and count != 1 { fail DecodeError.malformed }
  var left = count
  while left > 0 {
    // Each event leaves the decoder as sound as it found it.
    invariant 0 <= left <= count and @is_sound()
    decreases left

    // A key is taken together with its value, which halves the jumps that have to be guessed.
    if @is_key_due {
      left -= 1
      if not @read_key(edit reader, visit) {
        @close()
        visit(:end_object)
        continue
      }

      if left == 0 {
        @is_key_due = false
        break
      }
    }

    left -= 1
    @read_value(edit reader, is_first: left == count - 1, visit)
  }

  reader.finish()
}

// Returns how many events a frame has.
inline fn EventReader.read_count(edit self, edit reader: Reader) -> Magnitude fails DecodeError {
  claim never panics
  claim terminates
  claim @is_sound()

  count = @state.event_counts.read(edit reader)
  if count > @capacities.frame_weight { fail :malformed }

  // An encoder's frame ends with the text that fills it. Without this limit, a few hundred bytes
  // could have the decoder spell 2 GB.
  @text_room = @capacities.frame_weight + @capacities.piece_size
  count
}

// Returns false at the end of the object's keys.
inline fn EventReader.read_key<E>(
  edit self,
  edit reader: Reader,
  visit: fn(Event) fails E | DecodeError,
) -> Bool fails E | DecodeError {
  proved require @is_key_due
  claim @is_sound(), @state.is_in_object()

  if @state.level.container is not :shaped_object {
    return @read_spelled_key(edit reader, @state.level.path, (edit state, key, path) => {
      state.enter_spelled_member(path)
      visit(:key(key))
    })
  }

  if @state.level.position == @state.level.end { return false }
  member = @state.enter_shaped_member()
  visit(:key(@state.shapes.key(member)))
  true
}

// Reads a key of the object at `object`, and calls `use` with it and the path of its value. Returns
// false at the end of its keys.
inline fn EventReader.read_spelled_key<E>(
  edit self,
  edit reader: Reader,
  object: PathId,
  use: fn(edit ReadingState, Str, PathId) fails E | DecodeError,
) -> Bool fails E | DecodeError {
  proved require @has_path(object)
  claim @is_sound(), @has_only_learned_since(old self)

  keys = @keys_of(object)
  var op = @read_op_at(edit reader, keys)
  if op is :end { return false }
  has_recurred = op is :successor | :recalled
  if has_recurred {
    if @recall_key(edit reader, object, keys, op) is some((entry, path)) {
      use(edit @state, text_of(entry, @strings), path)
      return true
    }

    op = @read_op_at(edit reader, keys)
  }

  path = @read_new_key(edit reader, object, keys, op, has_recurred)
  use(edit @state, @key, path)
  true
}

// Returns the path of the table that an object's keys come from.
inline fn EventReader.keys_of(edit self, object: PathId) -> PathId {
  proved require @has_path(object)
  claim never panics
  claim terminates
  claim @is_sound(), @has_only_read_since(old self), @has_path(result)

  @state.paths.follow(object, :keys)
}

// Returns the entry of a key that the table at `keys` has, and the path of its value. Returns none
// if it woke the table, which says that the key that follows has recurred.
inline fn EventReader.recall_key(
  edit self,
  edit reader: Reader,
  object: PathId,
  keys: PathId,
  op: Op,
) -> (Entry<Unmarked>, PathId)? fails DecodeError {
  proved require @has_path(object), @has_path(keys)
  claim never panics
  claim terminates
  claim @is_sound(), @has_only_read_since(old self)
  claim if succeeds and result is some((entry, path)) { is_in(entry, @strings) and @has_path(path) }

  entry = try @recall(edit reader, keys, op)
  if entry.is_number() { fail :malformed }
  if entry.member() is some(path) { return (entry, path) }
  (entry, @state.paths.recalled_member(object, keys, hash_key(text_of(entry, @strings))))
}

// Reads into `key` one that the table at `keys` doesn't have, and returns the path of its value.
simd fn EventReader.read_new_key(
  edit self,
  edit reader: Reader,
  object: PathId,
  keys: PathId,
  op: Op,
  has_recurred: Bool,
) -> PathId fails DecodeError {
  proved require @has_path(object), @has_path(keys)
  claim never panics
  claim terminates
  claim @is_sound(), @has_only_read_since(old self)
  claim if succeeds { @has_path(result) }

  var key = replace(edit @key, "")
  key.clear()
  @read_new_text(edit reader, keys, op, (text, is_number) => {
    if is_number { fail DecodeError.malformed }
    key.add(text)
  })

  prove key.size <= speller.max_piece_size
  @key = key
  @state.paths.member(object, hash_key(@key), has_recurred)
}

inline fn EventReader.read_shape(edit self, edit reader: Reader, path: PathId) -> Shape
    fails DecodeError {
  proved require @has_path(path)
  claim never panics
  claim terminates
  claim @has_only_learned_since(old self)
  claim if succeeds { @state.shapes.has(result) }

  prediction = @state.shapes.prediction(path, @state.parent)
  surprise = @state.shapes.read_surprise(edit reader, prediction)
  if surprise is none and @state.shapes.expected(prediction, path) is some(shape) { return shape }

  index = @state.shapes.read_index(edit reader, prediction, path, surprise)
  if index == @state.shapes.count(path) { @read_new_shape(edit reader, path) }
  @state.shapes.adopt(prediction, path, index)
}

// Reads the keys of a new shape, and learns it.
simd fn EventReader.read_new_shape(edit self, edit reader: Reader, path: PathId) fails DecodeError {
  proved require @has_path(path), @state.shapes.reaches(path)
  claim never panics
  claim terminates
  claim @is_sound(), @has_only_learned_since(old self)
  claim if succeeds { @state.shapes.count(path) > (old @state.shapes).count(path) }

  if not @state.shapes.add_shape(path) { fail :malformed }
  keys = @keys_of(path)
  warm_keys(@state, keys)
  loop {
    // Each key leaves the decoder sound, and takes some of the room that's left.
    invariant @is_sound() and @has_only_learned_since(old self)

    // The shape stays in the table.
    invariant @state.shapes.count(path) > (old @state.shapes).count(path)
    decreases @state.shapes.room

    has_key = @read_spelled_key(edit reader, path, (edit state, key, member) => {
      learn_member(edit state, path, key, member)
    })

    if not has_key { return }
  }
}

inline fn learn_member(edit state: ReadingState, path: PathId, key: Str, member: PathId)
    fails DecodeError {
  proved require state.is_sound(), member < state.paths.models.size, key.size <= max_key_size
  require state.shapes.count(path) > 0
  claim never panics
  claim terminates
  claim state.is_sound(), state.shapes.has_grown_from(old state.shapes)
  claim state.shapes.count(path) == (old state.shapes).count(path)
  claim if succeeds { state.shapes.room < old state.shapes.room }

  if not state.shapes.add_member(path, Snippet.of(key), member) { fail :malformed }
}

inline fn EventReader.read_value<E>(
  edit self,
  edit reader: Reader,
  is_first: Bool,
  visit: fn(Event) fails E | DecodeError,
) fails E | DecodeError {
  claim @is_sound()

  path = @state.path
  @is_key_due = @state.is_in_object()
  var op = @read_op_at(edit reader, path)
  if op is :successor | :recalled {
    if @recall(edit reader, path, op) is some(entry) {
      text = text_of(entry, @strings)
      visit(if entry.is_number() { :number(text) } else { :string(text) })
      if not @is_key_due and entry.is_number() { @pass_number() }
      return
    }

    op = @read_op_at(edit reader, path)
    if not op.begins_new_text() { fail DecodeError.malformed }
  }

  match op {
    :null => visit(:null)
    :is_false | :is_true => visit(:bool(op is :is_true))
    :array => {
      @open_array()
      visit(:begin_array)
    }
    :end => {
      if @state.level.container is not :array { fail DecodeError.malformed }
      @close()
      visit(:end_array)
    }
    :shaped_object => {
      @open_shaped_object(edit reader, is_first)
      visit(:begin_object)
    }
    :spelled_object => {
      @open_spelled_object()
      visit(:begin_object)
    }
    else => {
      @read_new_text(edit reader, path, op, (text, is_number) => {
        visit(if is_number { :number(text) } else { :string(text) })
      })

      if op is not :string { @pass_number() }
    }
  }
}

inline fn EventReader.read_op_at(edit self, edit reader: Reader, path: PathId) -> Op {
  proved require @has_path(path)
  claim never panics
  claim terminates
  claim @is_sound(), @has_only_read_since(old self)

  read_op(edit reader, edit @state.paths.models[path].ops)
}

// Returns the entry that :successor or :recalled stands for, or none if it woke the table.
inline fn EventReader.recall(
  edit self,
  edit reader: Reader,
  path: PathId,
  op: Op,
) -> Entry<Unmarked>? fails DecodeError {
  proved require @has_path(path)
  claim never panics
  claim terminates
  claim @is_sound(), @has_only_read_since(old self)
  claim if succeeds and result is some(entry) {
    is_in(entry, @strings) and entry.noted() < @state.paths.models.size
  }

  claim if succeeds and result is some(entry) { @state.paths.models[path].strings.ends_at(entry) }

  entry = try read_entry(edit reader, edit @state.paths.models[path], op, @state.paths.rules)
  @check_size(entry.size())  // It may be a primer's, and so not have been spelled here.
  entry
}

inline fn read_entry(
  edit reader: Reader,
  edit model: PathModel<Unmarked>,
  op: Op,
  rules: Rules,
) -> Entry<Unmarked>? fails DecodeError {
  claim never panics
  claim terminates
  claim model.strings.has_entries_of(old model.strings)
  claim every strings: Text {
    if (every entry in old model.strings.entries { is_in(entry, strings) }) {
      every entry in model.strings.entries { is_in(entry, strings) }
    }
  }

  claim if succeeds and result is some(entry) { model.strings.ends_at(entry) }

  if op is :successor and model.strings.entries.is_empty() { fail :malformed }
  var index = if op is :successor {
    model.strings.successor()
  } else {
    model.indexes.read(edit reader)
  }

  if index == model.strings.entries.size and rules.wakes_tables() {
    model.wake()
    return none
  }

  if index >= model.strings.entries.size { fail :malformed }
  if op is :recalled and index >= model.front and rules.promotes_entries() {
    index = model.promote(index)
  }

  model.strings.reuse(index)
  model.strings.entries[index]
}

inline fn text_of(entry: Entry<Unmarked>, strings: Str) -> Str {
  strings[entry.start()..entry.start() + entry.size()]
}

// Reads a string or a number that isn't from the path's table. Calls `use` with it and whether it's
// a number.
inline fn EventReader.read_new_text<E>(
  edit self,
  edit reader: Reader,
  path: PathId,
  op: Op,
  use: fn(Str, Bool) fails E | DecodeError,
) fails E | DecodeError {
  proved require @has_path(path)
  claim @is_sound(), @has_only_read_since(old self)

  if op is :string | :spelled_number {
    size = @read_spelled(edit reader, path)
    text = @state.speller.last_text(size).utf8() else fail DecodeError.malformed
    remember(edit @state.paths, edit @strings, path, text, op is :spelled_number)
    use(text, op is :spelled_number)
  } else {
    start = @read_numeral(edit reader, path, op).spell(edit @slate)
    numeral = @slate[start..].as_str()
    @check_size(numeral.size)
    remember(edit @state.paths, edit @strings, path, numeral, is_number: true)
    use(numeral, true)
  }
}

inline fn EventReader.read_numeral(edit self, edit reader: Reader, path: PathId, op: Op) -> Numeral
    fails DecodeError {
  proved require @has_path(path)
  claim never panics
  claim terminates
  claim @is_sound(), @has_only_read_since(old self)

  edit model = @state.paths.models[path]
  model.numbers.read(edit reader, edit model.ops, op)
}

// Offers the path's string table a value that it didn't have.
inline fn remember(
  edit paths: Paths<Unmarked>,
  edit strings: Text,
  path: PathId,
  text: Str,
  is_number: Bool,
) {
  proved require paths.is_sound(), holds_texts(paths, strings), path < paths.models.size
  claim never panics
  claim terminates
  claim paths.is_sound(), holds_texts(paths, strings), paths.models.size == old paths.models.size
  claim every i, model in paths.models {
    identical(model.text_model, (old paths.models)[i].text_model)
  }

  if not paths.models[path].strings.wants(text.size, paths.rules) { return }
  if not paths.budget.can_afford(text.size) {
    size = free_room(edit paths, text.size)
    pack_texts(edit paths, edit strings, size)
    round_text_room(edit strings)  // Otherwise the packed text would double when it next grows.
  }

  paths.budget.spend(text.size)
  paths.models[path].strings.add(Unmarked {}, strings.size, text.size, is_number)
  make_text_room(edit strings, text.size)
  strings.add(text)
}

inline fn EventReader.open_array(edit self) fails DecodeError {
  claim never panics
  claim terminates
  claim @is_sound()

  @check_depth()
  @state.open_array()
  @is_key_due = false
}

inline fn EventReader.open_shaped_object(edit self, edit reader: Reader, is_first: Bool)
    fails DecodeError {
  claim never panics
  claim terminates
  claim @is_sound()

  @check_depth()
  shape = @read_shape(edit reader, @state.path)
  if @must_check_keys { @check_keys(shape) }
  if is_first { warm_decoder(@state, @strings, shape) }
  @state.open_shaped_object(shape)
  @is_key_due = true
}

inline fn EventReader.open_spelled_object(edit self) fails DecodeError {
  claim never panics
  claim @is_sound()

  @check_depth()
  @state.open_spelled_object()
  @is_key_due = true
}

inline fn EventReader.close(edit self) {
  proved require @state.level.container is not :top
  claim never panics
  claim @is_sound()

  @state.close()
  @is_key_due = @state.is_in_object()
}

inline fn EventReader.pass_number(edit self) {
  claim never panics
  claim terminates
  claim @is_sound()

  @state.pass_number()
}

simd fn EventReader.read_spelled(edit self, edit reader: Reader, path: PathId) -> Size
    fails DecodeError {
  proved require @has_path(path)
  claim never panics
  claim terminates
  claim @is_sound(), @has_only_read_since(old self)
  claim if succeeds {
    result <= speller.max_piece_size and @state.speller.has_last_text(result)
  }

  size =
    speller.read_text(edit @state.speller, edit reader, edit @state.paths.models[path].spelling())
  @check_size(size)
  if size > @text_room { fail :malformed }
  @text_room -= size
  size
}

// Whether it's in the same container, and its tables have lost no path or prediction.
spec fn EventReader.has_only_learned_since(self, earlier: EventReader) -> Bool {
  @state.paths.models.size >= earlier.state.paths.models.size
    and @state.shapes.has_grown_from(earlier.state.shapes)
    and @state.level == earlier.state.level
    and @state.depth() == earlier.state.depth()
    and @is_key_due == earlier.is_key_due
    and @limits == earlier.limits
}

// The same, and it has learned nothing about shapes.
spec fn EventReader.has_only_read_since(self, earlier: EventReader) -> Bool {
  @has_only_learned_since(earlier) and identical(@state.shapes, earlier.state.shapes)
}

spec fn EventReader.has_path(self, path: PathId) -> Bool { path < @state.paths.models.size }

fn EventReader.check_depth(self) fails DecodeError {
  if @state.depth() == @limits.max_depth { fail :too_deep }
}

fn EventReader.check_size(self, size: Size) fails DecodeError {
  if size > @limits.max_text_size { fail :text_too_long }
}

fn EventReader.check_keys(self, shape: Shape) fails DecodeError {
  proved require @state.shapes.has(shape)
  claim never panics
  claim terminates

  for member in shape.start..shape.end { @check_size(@state.shapes.key(member).size) }
}
