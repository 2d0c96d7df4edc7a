// Fetches what a decoder is likely to need for a document, as model/forecast.stet explains.

import ./coding/byte_code { ReadingCode }
import ./model/forecast { Forecast, max_values }
import ./model/paths { PathId }
import ./model/shapes { Shape }
import ./model/state { State }

const max_objects = 16

// `shape` is the document's own.
internal simd fn warm_decoder<Mark: Plain>(
  state: State<Mark, ReadingCode>,
  strings: Str,
  shape: Shape,
) {
  proved require state.is_sound(), state.shapes.has(shape)
  claim never panics
  claim terminates

  var forecast = Forecast()
  add_expected_paths(edit forecast, state, shape)
  forecast.fetch_models(state.paths)
  forecast.fetch_odds(state.paths)
  models = state.paths.models[..]
  forecast.each_path(forecast.recalled, path => models[path].strings.prefetch_first(16))
  forecast.each_path(forecast.successors, path => models[path].strings.prefetch_successor())

  forecast.each_path(forecast.spelled, path => {
    if models[path].text_model is some(spelling) { state.speller.prefetch_for(spelling.value) }
  })

  forecast.each_path(forecast.successors, path => {
    table = models[path].strings
    if not table.entries.is_empty() {
      strings.bytes.prefetch(table.entries[table.successor()].start())
    }
  })

  forecast.each_path(forecast.recalled, path => {
    if models[path].strings.entries.first() is some(entry) { strings.bytes.prefetch(entry.start()) }
  })

  strings.bytes.prefetch(strings.size)
}

// Each object in the document is expected to have the shape that came last in its place.
inline fn add_expected_paths<Mark: Plain>(
  edit forecast: Forecast,
  state: State<Mark, ReadingCode>,
  shape: Shape,
) {
  proved require state.is_sound(),
    state.shapes.has(shape),
    forecast.is_below(state.paths.models.size)
  claim never panics
  claim terminates
  claim forecast.is_below(state.paths.models.size)

  var objects = [shape; max_objects], parents = [u32(0); max_objects], object_count = 1, done = 0

  // Each pass goes one level deeper, so that its objects wait for memory together.
  while done < object_count {
    invariant every object in objects { state.shapes.has(object) }
    invariant every parent in parents { parent < state.shapes.member_count() }
    decreases max_objects - done

    var parent_count = 0
    for object in objects[done..object_count] {
      state.shapes.prefetch_keys(object)
      for member in object.start..min(Int(object.end), Int(object.start) + max_values) {
        forecast.add(state.paths, state.shapes.path(u32(member)))
        if state.shapes.prefetch_children(u32(member))
            and object_count + parent_count < max_objects {
          parents[parent_count] = u32(member)
          parent_count += 1
        }
      }
    }

    done = object_count
    for parent in parents[..parent_count] {
      (path, expected) = state.shapes.last_child(parent) else continue
      state.shapes.prefetch_members(expected)

      // An object that's in an array has a path of its own.
      if path != state.shapes.path(parent) {
        forecast.add(state.paths, path)
        state.paths.prefetch_links(state.shapes.path(parent))
      }

      objects[object_count] = expected
      object_count += 1
    }
  }
}

// Fetches the table that a new shape's keys come from.
internal inline fn warm_keys<Mark: Plain>(state: State<Mark, ReadingCode>, keys: PathId) {
  proved require keys < state.paths.models.size
  claim never panics
  claim terminates

  model = state.paths.models[keys]
  model.indexes.prefetch()
  model.strings.prefetch_first(96)
  model.indexes.prefetch_second()
  state.shapes.prefetch_end()
}
