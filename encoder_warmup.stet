// Fetches what an encoder is likely to need for a document, as model/forecast.stet explains.

import ./coding/byte_code { WritingCode }
import ./model/forecast { Forecast, each_bit, max_values }
import ./model/paths { PathId }
import ./model/shapes { MemberId, Shape, no_parent }
import ./model/state { State }
import ./string_finder { Fingerprint, StringFinder }
import ./tape { Tape }

type WritingState = State<Fingerprint, WritingCode>

const max_objects = 24

// An object on the tape, the member that it's in, and the shape that it's expected to have.
data Object { at: u32, parent: MemberId = no_parent, shape: Shape = Shape { start: 0, end: 0 } }

// The objects that have been found, and the token of each value in `forecast`.
type Survey {
  forecast: Forecast = Forecast(),
  tokens: [u16; max_values] = [0; max_values],
  objects: [Object; max_objects] = [Object { at: 0 }; max_objects],
  object_count: Int = 1,
}

// Whether each path, member and token that it names exists.
spec fn Survey.is_within(self, state: WritingState, tape: Tape) -> Bool {
  1 <= @object_count <= max_objects
    and @forecast.is_below(state.paths.models.size)
    and (every at in @tokens { at < tape.tokens.size })
    and every object in @objects { object.is_within(state, tape) }
}

spec fn Object.is_within(self, state: WritingState, tape: Tape) -> Bool {
  @at < tape.tokens.size and @parent < state.shapes.member_count() and state.shapes.has(@shape)
}

// `shape` is that of the document which begins the tape. Each object in it is expected to have the
// shape that came last in its place.
internal simd fn warm_encoder(
  state: WritingState,
  strings: StringFinder,
  tape: Tape,
  shape: Shape,
) {
  proved require state.is_sound(), state.shapes.has(shape), tape.tokens.size > 0
  claim never panics
  claim terminates

  var survey = Survey {}, done = 0
  survey.objects[0].shape = shape

  // Each pass goes one level deeper, so that its objects wait for memory together.
  while done < survey.object_count {
    invariant survey.is_within(state, tape) and done >= 0
    decreases max_objects - done

    end = survey.object_count
    for i in done..end { survey.add_members(state, strings, tape, survey.objects[i]) }

    done = end
    for i in done..survey.object_count {
      invariant survey.is_within(state, tape)

      edit object = survey.objects[i]
      (path, expected) = state.shapes.last_child(object.parent) else continue
      state.shapes.prefetch_members(expected)
      state.paths.models[path].ops.prefetch()
      object.shape = expected
    }
  }

  survey.forecast.fetch_models(state.paths)
  survey.fetch_texts(state, strings, tape)
}

inline fn Survey.add_members(
  edit self,
  state: WritingState,
  strings: StringFinder,
  tape: Tape,
  object: Object,
) {
  proved require state.is_sound(), @is_within(state, tape), object.is_within(state, tape)
  claim never panics
  claim terminates
  claim @is_within(state, tape), @object_count >= old @object_count

  state.shapes.prefetch_keys(object.shape)
  var member = object.shape.start
  for key in tape.keys(object.at) {
    invariant member <= object.shape.end

    if member == object.shape.end or @forecast.size == max_values { return }
    path = state.shapes.path(member)
    @tokens[@forecast.size] = u16(key + 1)
    @forecast.add(state.paths, path)
    strings.prefetch_path(path)
    if tape.tokens[key + 1].extent > 0 {
      if tape.tokens[key + 1].kind is :begin_array { state.paths.prefetch_links(path) }
      if state.shapes.prefetch_children(member) { @add_objects(tape, key + 1, member) }
    }

    member += 1
  }
}

// Adds the object that begins at `value`, or those in the array that does.
inline fn Survey.add_objects(edit self, tape: Tape, value: Size, parent: MemberId) {
  proved require value < tape.tokens.size, 0 <= @object_count
  claim never panics
  claim terminates
  claim old @object_count <= @object_count <= max(old @object_count, max_objects)
  claim every i, object in @objects {
    object == (old @objects)[i]
      or (object.at < tape.tokens.size and object == Object { at: object.at, parent })
  }

  var at = value + Int(tape.tokens[value].kind is :begin_array)
  while at < value + tape.tokens[value].extent and @object_count < max_objects {
    if tape.tokens[at].kind is :begin_object {
      @objects[@object_count] = Object { at: u32(at), parent }
      @object_count += 1
    }

    at += 1 + tape.tokens[at].extent
  }
}

// An encoder has the values, so it can fetch just the slot and then the entry that each one needs.
inline fn Survey.fetch_texts(self, state: WritingState, strings: StringFinder, tape: Tape) {
  proved require @is_within(state, tape)
  claim never panics
  claim terminates

  models = state.paths.models[..]
  var homes = [u32(0); max_values], texts = u64(0)
  for i in 0..@forecast.size {
    kind = tape.tokens[@tokens[i]].kind
    if kind is not :string | :number { continue }
    if kind is :number { models[@forecast.paths[i]].numbers.prefetch_steps() }
    homes[i] = strings.prefetch_slot(@forecast.paths[i], tape.text(@tokens[i]).fingerprint())
    texts |= u64(1) << i
  }

  @forecast.fetch_odds(state.paths)
  var indexes = [i32(0); max_values]
  each_bit(texts, i => {
    table = models[@forecast.paths[i]].strings
    indexes[i] = i32(strings.likely_index(@forecast.paths[i], homes[i]))
    table.prefetch_successor()
    table.entries.prefetch(max(Int(indexes[i]), 0))
  })

  @forecast.each_path(@forecast.spelled, path => {
    if models[path].text_model is some(spelling) { state.speller.prefetch_for(spelling.value) }
  })

  each_bit(texts, i => {
    text = tape.text(@tokens[i])
    if text.is_short() and (@forecast.spelled >> i) & 1 == 0 { return }
    model = models[@forecast.paths[i]]
    if model.strings.entries.get(indexes[i]) is some(entry) {
      strings.prefetch_text(entry)
    } else if model.text_model is some(spelling) {
      state.speller.prefetch_leads(spelling.value, text)
    }
  })

  strings.prefetch_end()
}

// Fetches what's needed to write the keys of a new shape.
internal simd fn warm_keys(
  state: WritingState,
  strings: StringFinder,
  tape: Tape,
  object: Size,
  keys: PathId,
) {
  proved require keys < state.paths.models.size, object < tape.tokens.size
  claim never panics
  claim terminates

  model = state.paths.models[keys]
  model.ops.prefetch()
  model.indexes.prefetch()
  var homes = [u32(0); max_values], count = 0
  for at in tape.keys(object) {
    if count == max_values { break }
    homes[count] = strings.prefetch_slot(keys, tape.text(at).fingerprint())
    count += 1
  }

  model.strings.prefetch_last()
  model.indexes.prefetch_second()
  state.shapes.prefetch_end()
  for home in homes[..count] {
    model.strings.entries.prefetch(max(strings.likely_index(keys, home), 0))
  }
}
