// Times the encoder and the decoder on JSON Lines from standard input. The JSON is parsed first,
// and that isn't timed. Speeds are in bytes of JSON, for the best of several runs.

import docshrink { Encoder, Event }
import io
import ../demo/json_events { each_event }

// An event whose text, if it has any, is `start..end` of all the texts.
data Parsed { blank: Event, start: Size, end: Size }

fn best_time(work: fn()) -> Duration {
  var best = 1h
  for _ in 0..7 {
    start = Clock.monotonic()
    work()
    best = min(best, Clock.monotonic() - start)
  }

  best
}

fn speed(size: Size, time: Duration) -> Text { "{size / max(time.micros(), 1)} MB/s" }

fn main() {
  input = io.read_stdin()
  var texts = "", parsed = List<Parsed>(), document_ends = List<Size>()
  for line in input.lines() {
    each_event(line, event => {
      start = texts.size
      if event is :key(text) | :string(text) | :number(text) { texts.add(text) }
      parsed.push(Parsed { blank: with_text(event, ""), start, end: texts.size })
    })

    document_ends.push(parsed.size)
  }

  events = parsed.map(one => with_text(one.blank, texts[one.start..one.end]))
  var packed = List<u8>(), seen = 0
  encoding = best_time(() => packed = docshrink.compress(events) catch e { panic("{e}") })
  decoding = best_time(() => {
    seen = 0
    docshrink.decompress(packed, event => {
      if event is :key(text) | :string(text) | :number(text) { seen += text.size }
    }) catch e {
      panic("{e}")
    }
  })

  if seen != texts.size { panic("some text was lost") }
  Console.print(
    "{input.size} bytes to {packed.size}, or {size_with_flushes(events, document_ends)} if each "
      + "document is flushed. Encodes {speed(input.size, encoding)}, decodes {speed(input.size, decoding)}"
  )
}

fn size_with_flushes(events: [Event], document_ends: [Size]) -> Size {
  var encoder = Encoder.new(), out = List<u8>(), start = 0
  for end in document_ends {
    for event in events[start..end] { encoder.add(event, edit out) }
    encoder.flush(edit out)
    start = end
  }

  encoder.finish(edit out)
  out.size
}

// Returns the same kind of event, with this text if it has any.
fn with_text(event: Event, text: Str) -> Event {
  from text

  match event {
    :key(_) => :key(text)
    :string(_) => :string(text)
    :number(_) => :number(text)
    :bool(value) => :bool(value)
    :null => :null
    :begin_object => :begin_object
    :end_object => :end_object
    :begin_array => :begin_array
    :end_array => :end_array
  }
}
