// Holds each end, at its real size, to the memory that README.md promises. It tries the four mixes
// of extreme loads that take the most, or with the argument `all`, which slow/memory.sh gives, all
// twelve. Lighter loads are held to less, so that they too show when an end has grown.
//
// Near a limit on memory, the runtime grows a list by less than usual, and so hides what it would
// have taken. So each end is run twice: under the limit, which sees what's only held during a call,
// and far from it, with a look at the heap between calls.

import docshrink { Decoder, Encoder, Event, Primer }
import leb128
import runtime
import tasks
import ./loads/crowded { crowded_round, crowded_samples, past_doublings }
import ./loads/extremes { Mix, ShapeLoad, StringLoad, find_keys }
import ./plain/coding/frames { max_payload_size }
import ./plain/encoder as plain
import ./plain/primer as plain_primer

// The most heap that each end may take, in bytes.
data Bounds { encoder: Int, decoder: Int }

const promised = Bounds { encoder: 35_000_000, decoder: 30_000_000 }

// A hostile sender could pad any frame to the largest size, so this leaves room for that.
const extreme_bounds = Bounds { ..promised, decoder: promised.decoder - max_payload_size }

const crowded_bounds = Bounds { encoder: 30_000_000, decoder: 30_000_000 }

// A stream of the samples and then the rounds needs less than this, so a primed one has to as well.
const primed_crowded_bounds = Bounds { encoder: 26_000_000, decoder: 26_000_000 }

const far_limit = 1 << 30

fn heap_size() -> Int {
  far_limit - (runtime.read(:memory_left) else panic("it has no limit"))
}

// `work` returns the largest `heap_size` that it saw.
fn expect_within<E: Copy>(name: Str, most: Int, work: fn() -> Int fails E)
    fails E | tasks.StopReport {
  peak = tasks.isolated(tasks.Limits { memory: far_limit }, () => work())
  Console.print("  {name}: {peak} bytes between calls, and at most {most} are allowed")
  if peak > most { panic("that's too many") }
  _ = tasks.isolated(tasks.Limits { memory: most }, () => work())
}

type Load = crowded_rounds | past_doublings | extreme(Mix, keys: List<Int>)

fn Load.send<E>(self, emit: fn(Event) fails E) fails E {
  match self {
    :crowded_rounds => for round in 0..8 { crowded_round(round, emit) }
    :past_doublings => past_doublings(emit)
    :extreme(mix, keys) => mix.send(keys, emit)
  }
}

// Calls `send` whenever bytes are ready. Returns the encoder, whose stream hasn't been finished.
fn encode(load: Load, primers: [Primer], send: fn([u8])) -> Encoder {
  var encoder = Encoder.new(primer: primers.first()), bytes = List<u8>()
  load.send(event => {
    encoder.add(event, edit bytes)
    if bytes.size > 0 { send(bytes) }
    bytes.clear()
  })

  encoder
}

fn encoder_peak(load: Load, primers: [Primer]) -> Int {
  var peak = 0, ending = List<u8>()
  var encoder = encode(load, primers, _ => peak = max(peak, heap_size()))
  encoder.finish(edit ending)
  max(peak, heap_size())
}

fn decoder_peak(stream: [u8], primers: [Primer], is_whole: Bool = true) -> Int {
  var decoder = Decoder.new(primers: primers), peak = 0
  for chunk in stream.chunks(1000) {
    decoder.read(chunk, _ => {})
    peak = max(peak, heap_size())
  }

  if is_whole { decoder.finish() }
  peak
}

// A load's stream, which can go on.
data OpenStream { encoder: Encoder, bytes: List<u8> }

fn OpenStream.finished(take self) -> List<u8> {
  @encoder.finish(edit @bytes)
  @bytes
}

// Holds both ends to their bounds, and returns the stream for any further checks.
fn check(name: Str, load: Load, primers: [Primer], most: Bounds) -> OpenStream {
  Console.print(name)
  expect_within("the encoder", most.encoder, () => encoder_peak(load, primers))

  var bytes = List<u8>()
  encoder = encode(load, primers, ready => bytes.extend(ready))
  stream = OpenStream { encoder, bytes }
  whole = (copy stream).finished()
  expect_within("the decoder", most.decoder, () => decoder_peak(whole, primers))
  stream
}

fn check_crowded_loads() {
  _ = check("crowded rounds", :crowded_rounds, [], crowded_bounds)
  for version in [1, 2] {
    var encoder = plain.Encoder.new(version), stream = List<u8>()
    Load.crowded_rounds.send(event => encoder.add(event, edit stream))
    encoder.finish(edit stream)
    expect_within("in version {version}", crowded_bounds.decoder, () => decoder_peak(stream, []))
  }

  _ = check("lists just past a doubling", :past_doublings, [], crowded_bounds)
  for version in [2, 4] {
    var builder = plain_primer.Primer([], version: version)
    crowded_samples(event => builder.add(event))
    name = "crowded rounds, with a crowded primer of version {version}"
    _ = check(name, :crowded_rounds, [Primer.load(builder.save())], primed_crowded_bounds)
  }
}

fn check_mix(mix: Mix, keys: [Int], primers: [Primer]) {
  name = "{mix}, with {primers.size.with_noun("primer", "primers")}"
  var stream = check(name, :extreme(mix, keys), primers, extreme_bounds)

  var padded = copy stream.bytes
  leb128.put(edit padded, 4 * max_payload_size)
  padded.grow_by(max_payload_size + 3, 0)
  expect_within("with most of a padded frame", promised.decoder, () => {
    decoder_peak(padded, primers, is_whole: false)
  })

  // This is just past a doubling.
  text = "x".repeat(17 << 20)
  stream.encoder.add(:string(text), edit stream.bytes)
  whole = stream.finished()
  expect_within("with a huge text", extreme_bounds.decoder + text.size, () => {
    decoder_peak(whole, primers)
  })
}

fn check_extreme_loads(tries_all: Bool) {
  older = Primer.load(plain_primer.Primer([], version: 2).save())
  for all_collide in [false, true] {
    keys = find_keys(all_collide)
    for shapes in ShapeLoad.all {
      if not tries_all and (all_collide or shapes is :most_shapes) { continue }
      for strings in StringLoad.all {
        for primers in [List<Primer>(), [older]] {
          check_mix(Mix { shapes, strings }, keys, primers)
        }
      }
    }
  }
}

fn main() {
  check_crowded_loads()
  check_extreme_loads(tries_all: Env.args() is ["all"])
}
