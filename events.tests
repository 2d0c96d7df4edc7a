import ./samples { events_of, is_well_nested, outline_of }

fn accept_all(script: Str, limits: Limits = Limits {}) -> Nesting {
  var nesting = Nesting(limits)
  for event in events_of(script) { nesting.accept(event) }
  nesting
}

test "every short series of events is accepted just when the grammar allows it" {
  choices = events_of(`{ } [ ] a: text #1 null`)
  var accepted: List<List<Event>> = [[]]
  for _ in 0..5 {
    var longer = List<List<Event>>()
    for before in accepted {
      for choice in choices {
        var nesting = Nesting(Limits {}), is_accepted = true
        for event in before { nesting.accept(event) }
        nesting.accept(choice) catch :misplaced_event { is_accepted = false }
        expect is_accepted == is_well_nested(outline_of(before + [choice]))
        if is_accepted { longer.push(before + [choice]) }
      }
    }

    accepted = longer
  }
}

test "a document is over when its outermost value is" {
  expect accept_all("").is_between_documents()
  expect accept_all(`true { a: [ ] } #1`).is_between_documents()
  expect not accept_all(`{ a: [ ]`).is_between_documents()
}

test "each limit can be reached but not passed" {
  limits = Limits { max_depth: 2, max_text_size: 3 }
  expect accept_all(`[ { abc: abc abc: #123`, limits) succeeds
  expect accept_all(`[ { a: [`, limits) fails :too_deep
  expect accept_all(each(`{ abcd:`, "abcd", "#1234"), limits) fails :text_too_long
}
