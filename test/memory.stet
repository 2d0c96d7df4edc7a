// Runs each end at its real size, on a stream that fills every table again and again, and fails if
// its heap ever passes what README.md promises. An argument sets another limit, in bytes.

import docshrink { Decoder, Encoder, Primer }
import tasks
import ./loads/crowded { crafted, crowded_round, crowded_samples }
import ./plain/encoder as plain
import ./plain/primer as plain_primer

const max_bytes = 30_000_000

// A stream of the samples and then the rounds needs less than this, so a primed one has to as well.
const max_primed_bytes = 26_000_000

const rounds = 8

fn encode(primer: Primer? = none, send: fn([u8])) {
  var encoder = Encoder.new(primer: primer), bytes = List<u8>()
  for round in 0..rounds {
    crowded_round(round, event => {
      encoder.add(event, edit bytes)
      send(bytes)
      bytes.clear()
    })
  }

  encoder.finish(edit bytes)
  send(bytes)
}

fn in_version(version: Int) -> List<u8> {
  var encoder = plain.Encoder.new(version), stream = List<u8>()
  for round in 0..rounds {
    crowded_round(round, event => encoder.add(event, edit stream))
  }

  encoder.finish(edit stream)
  stream
}

fn decode(stream: [u8], primers: [Primer] = []) {
  var decoder = Decoder.new(primers: primers)
  for chunk in stream.chunks(1000) {
    decoder.read(chunk, _ => {})
  }

  decoder.finish()
}

fn check_primed(version: Int) {
  var builder = plain_primer.Primer([], version: version), stream = List<u8>()
  crowded_samples(event => builder.add(event))
  primer = Primer.load(builder.save())
  encode(primer, bytes => stream.extend(bytes))
  limits = tasks.Limits { memory: Env.args().first()?.to_int() else max_primed_bytes }
  tasks.isolated(limits, () => decode(stream, [primer]))
  tasks.isolated(limits, () => encode(primer, _ => {}))
  Log.line("both primed ends stayed within the limit")
}

fn encode_crafted(send: fn([u8])) {
  var encoder = Encoder.new(), bytes = List<u8>()
  crafted(event => {
    encoder.add(event, edit bytes)
    send(bytes)
    bytes.clear()
  })

  encoder.finish(edit bytes)
  send(bytes)
}

fn check_crafted(limits: tasks.Limits) {
  var stream = List<u8>()
  encode_crafted(bytes => stream.extend(bytes))
  tasks.isolated(limits, () => decode(stream))
  tasks.isolated(limits, () => encode_crafted(_ => {}))
  Log.line("both ends of the crafted stream stayed within the limit")
}

fn main() {
  var stream = List<u8>()
  encode(bytes => stream.extend(bytes))
  limits = tasks.Limits { memory: Env.args().first()?.to_int() else max_bytes }
  for one in [stream, in_version(1), in_version(2)] { tasks.isolated(limits, () => decode(one)) }
  Log.line("the decoder stayed within the limit")
  tasks.isolated(limits, () => encode(_ => {}))
  Log.line("the encoder stayed within the limit")
  check_crafted(limits)
  for version in [2, 4] { check_primed(version) }
}
