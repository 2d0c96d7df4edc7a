import ./encoder { Encoder }
import ./samples { events_of, is_well_nested, outline_of }

fn accept_all(script: Str, limits: Limits = Limits {}) -> Encoder {
  var encoder = Encoder.new(limits), out = List<u8>()
  for event in events_of(script) { encoder.add(event, edit out) }
  encoder
}

fn Encoder.can_finish(self) -> Bool {
  var encoder = copy self, out = List<u8>()
  encoder.finish(edit out) catch :unfinished_document { return false }
  true
}

test "every short series of events is accepted just when the grammar allows it" {
  choices = events_of(`{ } [ ] a: text #1 null`)
  var accepted: List<List<Event>> = [[]]
  for _ in 0..5 {
    var longer = List<List<Event>>()
    for before in accepted {
      for choice in choices {
        var encoder = Encoder.new(), out = List<u8>(), is_accepted = true
        for event in before { encoder.add(event, edit out) }
        encoder.add(choice, edit out) catch :misplaced_event { is_accepted = false }
        expect is_accepted == is_well_nested(outline_of(before + [choice]))
        if is_accepted { longer.push(before + [choice]) }
      }
    }

    accepted = longer
  }
}

test "a document is over when its outermost value is" {
  expect accept_all("").can_finish()
  expect accept_all(`true { a: [ ] } #1`).can_finish()
  expect not accept_all(`{ a: [ ]`).can_finish()
}

test "each limit can be reached but not passed" {
  limits = Limits { max_depth: 2, max_text_size: 3 }
  expect accept_all(`[ { abc: abc abc: #123`, limits) succeeds
  expect accept_all(`[ { a: [`, limits) fails :too_deep
  expect accept_all(each(`{ abcd:`, "abcd", "#1234"), limits) fails :text_too_long
}

test "a text that's both misplaced and too long is reported as misplaced" {
  limits = Limits { max_text_size: 3 }
  expect accept_all(each("abcd:", `{ abcd`, `{ a: abcd:`), limits) fails :misplaced_event
}
