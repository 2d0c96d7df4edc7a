// The two ends of a stream may run different releases. A change to any model still passes every
// round trip, so these pin the bytes. If they have to change, so does the version in the signature.

import codec
import crc
import random
import ./docshrink { compress, decompress }
import ./samples { events_of, script_of }

test "a stream of version 1 is still read" {
  sent =
    events_of(`{ id: #7 at: [ #1.50 #-2e3 ] id: tea ok: true } { id: #8 at: [ ] id: tea ok: null }`)

  pinned = "6453017913fe7d2b019b9815d7b4fce3ae8dcaa04fd13b59cb1afff8b616a6f8e7009a90607f"
  expect codec.hex(compress(sent)) == pinned

  var arrived = ""
  decompress(try codec.from_hex(pinned), event => arrived.add(script_of([event])))
  expect arrived == script_of(sent)
}

test "a stream that's long enough for the models to adapt is still written the same" {
  var rng = random.new(1), script = ""
  for i in 0..3000 {
    script.add("\{ n: #{i * 3} k{rng.below(50)}: #{rng.below(5000)}.5 ok: true")
    script.add(" url: /users/{rng.below(400)}/posts/{rng.below(2)} } ")
  }

  expect crc.crc32(0, compress(events_of(script))) == 3_679_959_859
}
