// Abandons every tenth benchmark order in place of adding its last event.

import docshrink { Decoder, Encoder }
import ../demo/json_events { Printer, each_event }
import ./loads/json_lines { benchmark_set, expect_documents }
import ./plain/encoder as plain

fn is_abandoned(at: Int) -> Bool { at % 10 == 9 }

fn write_order(edit encoder: Encoder, at: Int, order: Str, edit out: List<u8>) {
  var depth = 0
  each_event(order, event => {
    depth += Int(event is :begin_object) - Int(event is :end_object)
    if depth == 0 and is_abandoned(at) { encoder.abandon() } else { encoder.add(event, edit out) }
  })
}

// The stream has to be what the untuned encoder writes, given only the whole orders.
fn expect_no_trace(stream: [u8], orders: [Str], is_flushed: Bool) {
  var encoder = plain.Encoder.new(), expected = List<u8>(), kept = ""
  for at, order in orders {
    if is_abandoned(at) { continue }
    each_event(order, event => encoder.add(event, edit expected))
    if is_flushed { encoder.flush(edit expected) }
    kept.add("{order}\n")
  }

  encoder.finish(edit expected)
  if stream != expected { panic("an abandoned order left a trace") }
  expect_documents(stream, kept)
}

fn check_flushed(orders: [Str]) {
  var encoder = Encoder.new(), decoder = Decoder.new(), printer = Printer(), stream = List<u8>()
  for at, order in orders {
    var bytes = List<u8>(), printed = ""
    write_order(edit encoder, at, order, edit bytes)
    encoder.flush(edit bytes)
    decoder.read(bytes, event => printer.print(event, edit printed))
    if is_abandoned(at) {
      if bytes.size > 0 { panic("an abandoned order wrote bytes") }
    } else if printed != "{order}\n" {
      panic("an order didn't arrive with its flush")
    }

    stream.extend(bytes)
  }

  encoder.finish(edit stream)
  expect_no_trace(stream, orders, is_flushed: true)
}

// With no flushes, hundreds of frames fill inside an order, and some of those are abandoned.
fn check_unflushed(orders: [Str]) {
  var encoder = Encoder.new(), stream = List<u8>()
  for at, order in orders { write_order(edit encoder, at, order, edit stream) }
  encoder.finish(edit stream)
  expect_no_trace(stream, orders, is_flushed: false)
}

fn main() {
  documents = benchmark_set("orders")
  orders = documents.lines()
  check_flushed(orders[..1000])
  check_unflushed(orders)
}
