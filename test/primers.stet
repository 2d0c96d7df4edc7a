// Measures primers on the benchmark sets. The samples are a set's first 1,000 documents, and each
// of its last 1,000 is a message.

import docshrink { Decoder, Encoder, Primer, PrimerBuilder, compress, decompress }
import ../demo/json_events { Printer, each_event }
import ./loads/json_lines { benchmark_set, builder_of, expect_documents, primer_of }
import ./plain/primer as plain_primer

fn expect_at_most(name: Str, found: Int, most: Int) {
  Console.print("{name}: {found}, and at most {most} is allowed")
  if found > most { panic("that's too many") }
}

// An id pins all of a primer's bytes. Users have saved such primers, so none may ever be changed.
fn expect_id(primer: Primer, id: Str) {
  if "{primer.id()}" != id { panic("the primer {id} is now {primer.id()}") }
}

// Loads what an older release would have saved. All the samples have to fit.
fn older_primer_of(samples: [Str]) -> Primer {
  var primer = plain_primer.Primer([], version: 2)
  for line in samples { each_event(line, event => primer.add(event)) }
  Primer.load(primer.save())
}

// Returns how many of the samples a primer has room for.
fn count_fitting(samples: [Str]) -> Size {
  var builder = PrimerBuilder.new()
  for count, line in samples {
    each_event(line, event => builder.add(event))
    if builder.is_full() { return count }
  }

  samples.size
}

fn message(line: Str, primer: Primer?) -> List<u8> {
  var encoder = Encoder.new(primer: primer), stream = List<u8>()
  each_event(line, event => encoder.add(event, edit stream))
  encoder.finish(edit stream)
  stream
}

// Returns the size of all the messages.
fn check_messages(lines: [Str], primer: Primer) -> Size {
  messages = lines.map(line => message(line, primer))
  loaded = Primer.load(primer.save())
  for at, line in reverse lines {
    expect_documents(messages[at], "{line}\n", [loaded])
    if message(line, primer) != messages[at] or message(line, loaded) != messages[at] {
      panic("a message's bytes have changed")
    }
  }

  messages.sum(bytes => bytes.size)
}

fn time_of<E>(work: fn() fails E) -> Duration fails E {
  start = Clock.monotonic()
  work()
  Clock.monotonic() - start
}

fn write_and_read(lines: [Str], primers: [Primer]) {
  for line in lines {
    decompress(message(line, primers.first()), primers: primers, _ => {})
  }
}

// The three take turns, and the best time of each counts, since the machine may be busy. Parsing
// the JSON is left out.
fn check_speed(lines: [Str], primer: Primer) {
  var parsing = 1h, unprimed = 1h, primed = 1h
  for _ in 0..40 {
    parsing = min(
      parsing,
      time_of(
        () => for line in lines {
          each_event(line, _ => {})
        }
      ),
    )
    unprimed = min(unprimed, time_of(() => write_and_read(lines, [])))
    primed = min(primed, time_of(() => write_and_read(lines, [primer])))
  }

  expect_at_most(
    "µs for the messages",
    (primed - parsing).micros(),
    4 * (unprimed - parsing).micros(),
  )
}

fn check_other_documents(documents: Str, primer: Primer) {
  var encoder = Encoder.new(primer: primer), decoder = Decoder.new(primers: [primer])
  var size = 0, printer = Printer(), bytes = List<u8>()
  for line in documents.lines() {
    each_event(line, event => encoder.add(event, edit bytes))
    encoder.flush(edit bytes)
    var printed = ""
    decoder.read(bytes, event => printer.print(event, edit printed))
    if printed != "{line}\n" { panic("a document didn't arrive with its flush") }
    size += bytes.size
    bytes.clear()
  }

  encoder.finish(edit bytes)
  decoder.read(bytes, _ => panic("an event came late"))
  decoder.finish()
  expect_at_most("bytes for logs with the orders' primer", size + bytes.size, 3_835_857 * 105 / 100)

  odd = `{"id":-0.0e+10,"id":"x","":[]}`
  expect_documents(message(odd, primer), "{odd}\n", [primer])
  expect_documents(compress([], primer: primer), "", [primer])
}

fn check_room(orders: [Str]) {
  if builder_of(orders[..10_000]).is_full() { panic("10,000 orders should fit") }
  expect_id(older_primer_of(orders[..count_fitting(orders)]), "89ae9a667086218d")
  primer = primer_of(orders, repeats: 10)
  expect_id(primer, "d7eebcbeef420314")
  saved = primer.save()
  expect_at_most("bytes for the primer of a million orders", saved.size, 4 << 20)
  expect_at_most("ms to load it", time_of(() => _ = Primer.load(saved)).ms(), 1999)
  expect_at_most("bytes for its messages", check_messages(orders[99_000..], primer), 52_000)

  // Here the saved size runs out before the weight does, since each sample takes a frame.
  tiny = primer_of(["null"], repeats: 1_000_000).save()
  expect_at_most("bytes that a primer of nulls leaves", (4 << 20) - tiny.size, 8)
  if tiny.size > 4 << 20 { panic("it's too large") }
  _ = check_messages(["null", orders[0]], Primer.load(tiny))
}

fn main() {
  for (name, most, older_id, id) in [
    ("orders", 52, "e713fb797b2baae8", "bfcfaaae1250d4b5"),
    ("logs", 59, "68807c7ffb2e40b5", "53ff6344537ac6cd"),
    ("metrics", 41, "d4924b03cf77ff49", "5beeb1ec131178d4"),
    ("sparse", 37, "4f2b5198c70a353b", "e1d4f64c087a07d7"),
  ] {
    documents = benchmark_set(name)
    lines = documents.lines()
    (older, primer) = (older_primer_of(lines[..1000]), primer_of(lines[..1000]))
    expect_id(older, older_id)
    expect_id(primer, id)
    older_size = check_messages(lines[99_000..], older)
    expect_at_most("bytes for {name} with an older primer", older_size, 1000 * most)
    size = check_messages(lines[99_000..], primer)
    expect_at_most("bytes for {name}", size, min(1000 * most, older_size * 101 / 100))
    if name == "orders" {
      check_speed(lines[99_000..], primer)
      check_other_documents(benchmark_set("logs"), primer)
      check_room(lines)
    }
  }
}
