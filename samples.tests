// What the .tests files share: short ways to write events and to read them back, and a plain
// version of their grammar. What the scripts need too is in test/helpers.

import codec
import random
import ./coding/versions { Rules, current_rules }
import ./decoder { Decoder }
import ./events { Event, Limits }
import ./model/state { Capacities }
import ./primer { Primer, PrimerBuilder }
import ./test/plain/model/state as plain_state

// Reads words such as `{ a: [ #1 text true null ] }`. Any other word is a string.
pub fn events_of(script: Str) -> List<Event> {
  var events = List<Event>()
  for word in script.words() { events.push(event_of(word)) }
  events
}

fn event_of(word: Str) -> Event {
  if word.strip_suffix(":") is some(key) { return :key(key) }
  if word.strip_prefix("#") is some(number) { return :number(number) }
  match word {
    `{` => :begin_object
    `}` => :end_object
    "[" => :begin_array
    "]" => :end_array
    "true" => :bool(true)
    "false" => :bool(false)
    "null" => :null
    else => :string(word)
  }
}

// Returns the script of a map of maps, with these sizes from the top down, whose keys never recur.
pub fn nested_map(sizes: [Int], leaf: Str, edit rng: random.Rng) -> Text {
  size = sizes.first() else return leaf
  members =
    List.filled_by(size, _ => "{rng.next().hex(16)}: {nested_map(sizes[1..], leaf, edit rng)}")
  "\{ {members.join(" ")} }"
}

pub fn random_text(size: Size, edit rng: random.Rng) -> Text {
  codec.base64(rng.bytes(size)).first_bytes(size)
}

// The tests name versions by their numbers, as test/plain does.
pub fn rules_for(version: Int) -> Rules {
  Rules.of_version(u8(version)) else panic("there's no such version")
}

pub fn primer_of(
  samples: [Event],
  limits: Limits = Limits {},
  capacities: Capacities = Capacities {},
  version: Int = current_rules.version,
) -> Primer {
  var builder = PrimerBuilder.sized(limits, capacities, rules_for(version))
  for event in samples { builder.add(event) }
  builder.finish()
}

// Writes each event on a line, so that no two lists of events look the same.
pub fn script_of(events: [Event]) -> Text {
  var script = ""
  for event in events {
    script.add(match event {
      :begin_object => `{`
      :end_object => `}`
      :begin_array => "["
      :end_array => "]"
      :key(text) => "key {text.size} {text}"
      :string(text) => "string {text.size} {text}"
      :number(text) => "number {text.size} {text}"
      :bool(value) => "{value}"
      :null => "null"
    })

    script.push('\n')
  }

  script
}

// Adds the script of each event that the decoder yields to `arrived`, even if it goes on to fail.
pub fn read_into(edit arrived: Text, edit decoder: Decoder, bytes: [u8]) {
  decoder.read(bytes, event => arrived.add(script_of([event])))
}

// Returns the script of a whole stream's events.
pub fn read_back(stream: [u8], primers: [Primer] = [], chunk_size: Int = 1000) -> Text {
  var decoder = Decoder.new(primers: primers), arrived = ""
  for chunk in stream.chunks(chunk_size) { read_into(edit arrived, edit decoder, chunk) }
  decoder.finish()
  arrived
}

// Writes one character for the kind of each event.
pub fn outline_of(events: [Event]) -> Text {
  var outline = ""
  for event in events {
    outline.add(match event {
      :begin_object => "("
      :end_object => ")"
      :begin_array => "["
      :end_array => "]"
      :key(_) => "k"
      else => "v"
    })
  }

  outline
}

// Whether the outline is of whole documents, perhaps followed by the start of another. It rewrites
// it by the grammar's rules, and shares nothing with the code that it checks.
pub fn is_well_nested(outline: Str) -> Bool {
  var open = ""
  for kind in outline.chars {
    open.push_char(kind)
    open = open.replace("()", "v").replace("[]", "v").replace("(kv", "(").replace("[v", "[")
    if open == "v" { open = "" }
    if open.replace("(k", "[").trim_end_chars(ascii_set("(")).bytes.any(c => c != '[') {
      return false
    }

    if open.ends_with("((") { return false }
  }

  true
}

pub fn plain_capacities(sizes: Capacities) -> plain_state.Capacities {
  Capacities { paths, shape_bytes, string_bytes, window, frame_weight, piece_size } = sizes
  plain_state.Capacities { paths, shape_bytes, string_bytes, window, frame_weight, piece_size }
}
