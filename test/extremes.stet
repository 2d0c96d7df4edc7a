// Holds each end to what README.md promises for any stream, on the four mixes of loads that take
// the most. With the argument `all`, which slow/extremes.sh gives, it tries all twelve.
//
// Near a limit on memory, the runtime grows a list by less than usual, and so hides what it would
// have taken. So each end is run twice: under the limit, which sees what's only held during a call,
// and far from it, with a look at the heap between calls.

import docshrink { Decoder, Encoder, Primer }
import leb128
import runtime
import tasks
import ./loads/extremes { Load, ShapeLoad, StringLoad, find_keys }
import ./plain/coding/frames { max_payload_size }
import ./plain/primer as plain_primer

const max_encoder_bytes = 35_000_000
const max_decoder_bytes = 30_000_000

const far_limit = 1 << 30

fn heap_size() -> Int {
  far_limit - (runtime.read(:memory_left) else panic("it has no limit"))
}

// `work` returns the largest `heap_size` that it saw.
fn expect_within<E: Copy>(name: Str, most: Int, work: fn() -> Int fails E)
    fails E | tasks.StopReport {
  peak = tasks.isolated(tasks.Limits { memory: far_limit }, () => work())
  Console.print("{name}: {peak} bytes between calls, and at most {most} are allowed")
  if peak > most { panic("that's too many") }
  _ = tasks.isolated(tasks.Limits { memory: most }, () => work())
}

fn encode(load: Load, keys: [Int], primer: Primer?) -> Int {
  var encoder = Encoder.new(primer: primer), bytes = List<u8>(), peak = 0
  load.send(keys, event => {
    encoder.add(event, edit bytes)
    if bytes.size > 0 { peak = max(peak, heap_size()) }
    bytes.clear()
  })

  peak
}

fn decode(stream: [u8], primers: [Primer]) -> Int {
  var decoder = Decoder.new(primers: primers), peak = 0
  for chunk in stream.chunks(1000) {
    decoder.read(chunk, _ => {})
    peak = max(peak, heap_size())
  }

  peak
}

fn check(load: Load, keys: [Int], primers: [Primer]) {
  Console.print("{load}, with {primers.size.with_noun("primer", "primers")}")
  expect_within("  the encoder", max_encoder_bytes, () => encode(load, keys, primers.first()))

  var encoder = Encoder.new(primer: primers.first()), stream = List<u8>()
  load.send(keys, event => encoder.add(event, edit stream))

  // A hostile sender could pad any frame to the largest size, so this leaves room for that.
  most = max_decoder_bytes - max_payload_size
  expect_within("  the decoder", most, () => decode(stream, primers))

  var padded = copy stream
  leb128.put(edit padded, 4 * max_payload_size)
  padded.grow_by(max_payload_size + 3, 0)
  expect_within("  with most of such a frame", max_decoder_bytes, () => decode(padded, primers))

  // This is just past a doubling.
  text = "x".repeat(17 << 20)
  encoder.add(:string(text), edit stream)
  expect_within("  with a long text", most + text.size, () => decode(stream, primers))
}

fn main() {
  tries_all = Env.args() is ["all"]
  older = Primer.load(plain_primer.Primer([], version: 2).save())
  for all_collide in [false, true] {
    keys = find_keys(all_collide)
    for shapes in ShapeLoad.all {
      if not tries_all and (all_collide or shapes is :most_shapes) { continue }
      for strings in StringLoad.all {
        for primers in [List<Primer>(), [older]] { check(Load { shapes, strings }, keys, primers) }
      }
    }
  }
}
