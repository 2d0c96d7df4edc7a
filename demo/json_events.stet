// Converts between JSON and events.

import docshrink { Event }
import json

const options = json.Options { allow_duplicates: true, max_depth: 1000 }

pub data NotUnicode {}

NotUnicode is Shown {
  fn text(self) -> Text { "a string has half of a surrogate pair" }
}

// Calls `visit` with each event of one JSON document.
pub fn each_event<E>(source: [u8], visit: fn(Event) fails E | json.Error | NotUnicode)
    fails E | json.Error | NotUnicode {
  // The parser would replace one silently.
  if json.has_lone_surrogate(source) { fail NotUnicode {} }
  walk(json.parse_with(source, options).root(), visit)
}

fn walk<E>(node: json.Node, visit: fn(Event) fails E) fails E {
  match node.value() {
    :null => visit(:null)
    :bool(value) => visit(:bool(value))
    :number(spelling) => visit(:number(spelling))
    :text(text) => visit(:string(text))
    :list(items) => {
      visit(:begin_array)
      for item in items { walk(item, visit) }
      visit(:end_array)
    }
    :object(members) => {
      visit(:begin_object)
      for member in members {
        visit(:key(member.name))
        walk(member.value, visit)
      }

      visit(:end_object)
    }
    :missing | :raw => panic("every part of the document was parsed")
  }
}

// The spelling is left out, since the sender chose it.
pub data NotJsonNumber {}

NotJsonNumber is Shown {
  fn text(self) -> Text { "the stream has a number that JSON can't spell" }
}

// Writes events as JSON, with one document on each line.
pub type Printer { depth: Int = 0, is_comma_due: Bool = false }

pub fn Printer.new() -> Printer { Printer {} }

pub fn Printer.print(edit self, event: Event, edit out: Text) fails NotJsonNumber {
  // A stream can hold any text as a number, even one that would read as more members.
  if event is :number(spelling) and json.Number.of(spelling) is none { fail NotJsonNumber {} }
  if @is_comma_due and event is not :end_object | :end_array { out.push(',') }
  match event {
    :begin_object => out.push('{')
    :end_object => out.push('}')
    :begin_array => out.push('[')
    :end_array => out.push(']')
    :key(text) | :string(text) => json.quote_into(edit out, text)
    :number(spelling) => out.add(spelling)
    :bool(value) => out.add("{value}")
    :null => out.add("null")
  }

  if event is :key(_) { out.push(':') }
  if event is :begin_object | :begin_array { @depth += 1 }
  if event is :end_object | :end_array { @depth -= 1 }
  @is_comma_due = @depth > 0 and event is not :begin_object | :begin_array | :key(_)
  if @depth == 0 { out.push('\n') }
}
