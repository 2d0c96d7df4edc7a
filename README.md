# docshrink
docshrink is a Stet package that compresses nested objects and arrays, such as the JSON that services send each other. It learns which keys and values keep coming, so each document costs less than it would alone. You give an encoder each document as a series of events, and a decoder gives the same events back, in bounded memory and without building a tree. Key order, repeated keys and the spelling of numbers all survive.

## Try it
The demo packs and unpacks JSON Lines. Run these commands in this folder. They make up 100,000 orders, pack their 33.4 MB into 1.67 MB, and check that the same orders come back.

    stet build demo/main.stet -o tmp/demo
    python3 bench/make_data.py orders 100000 > tmp/orders.jsonl
    tmp/demo pack < tmp/orders.jsonl > tmp/orders.packed
    tmp/demo unpack < tmp/orders.packed | cmp - tmp/orders.jsonl
    wc -c tmp/orders.jsonl tmp/orders.packed

The demo doesn't keep spaces or the way that a string was escaped. If a number's spelling isn't JSON, `unpack` prints none of it, reports an error and exits with 1.

## Use it in a program
Add the package with `stet add DIR you/docshrink`, where DIR is this folder. This program sends three documents, and prints `1.50`, `1.75` and `2e0` as they arrive.

```stet
import you/docshrink { Decoder, Encoder, Event }

fn main() {
  var encoder = Encoder.new(), decoder = Decoder.new(), bytes = List<u8>()
  for price in ["1.50", "1.75", "2e0"] {
    document: List<Event> = [:begin_object, :key("price"), :number(price), :end_object]
    for event in document { encoder.add(event, edit bytes) }
    encoder.flush(edit bytes)  // Now `bytes` has the whole document, and can be sent.

    decoder.read(bytes, event => {
      if event is :number(spelling) { Console.print(spelling) }
    })

    bytes.clear()
  }

  encoder.finish(edit bytes)
  decoder.read(bytes, _ => {})
  decoder.finish()  // This fails if the stream was cut short.
}
```

The events are `begin_object`, `key(text)`, `end_object`, `begin_array`, `end_array`, `string(text)`, `number(spelling)`, `bool(value)` and `null`. A stream holds any number of documents.

| Call | What it does |
|-|-|
| `encoder.add(event, edit out)` | Takes an event, and appends any bytes that are ready. It refuses one that can't come next. |
| `encoder.flush(edit out)` | Makes everything so far readable, for about ten bytes. What was learned is kept. |
| `encoder.abandon()` | [Discards the document in hand](#abandoning-a-document), unless part of it has been written. |
| `encoder.finish(edit out)` | Ends the stream. |
| `decoder.read(chunk, visit)` | Takes bytes, split in any way, and calls `visit` with each event. To stop early, fail from `visit`. |
| `decoder.finish()` | Fails unless the stream has ended. |
| `compress(events)`, `decompress(bytes, visit)` | Do all of that for a stream that's in memory. |

Keep one stream open for as long as you can. The savings come from what earlier documents taught it, so the bytes have to arrive in order. If messages have to be readable alone, use a [primer](#primers).

### Abandoning a document
If your source fails partway through a document, call `encoder.abandon()` and go on. The stream then has the bytes that it would have had if you'd never begun that document. Earlier documents are kept, flushed or not. Between documents the call does nothing.

Bytes that have been written can't be taken back, so `abandon` fails with `partly_written` in these cases. You can then complete the document, or drop the stream, which its reader reports as cut short.

- You flushed after the document began.
- It has a key, a string or a number of over 32 KiB.
- It's too large to hold back. That's never so while its events and their bytes of text add up to less than 65,536, and always from 163,840 on.

### Primers
A primer is what the package learns from sample documents. Make it once, save it, and give it to both ends. Each message is then a short stream of its own, which can be read alone and in any order. With 1,000 samples, one of the demo's orders takes 49 bytes in place of 179.

```stet
import io
import you/docshrink { Event, Primer, PrimerBuilder, compress, decompress, max_primer_size }

fn order(status: Str) -> List<Event> { [:begin_object, :key("status"), :string(status), :end_object] }

fn main() {
  // Once, from samples.
  var builder = PrimerBuilder.new()
  for status in ["paid", "paid", "pending"] {
    for event in order(status) { builder.add(event) }
  }

  io.save("orders.primer", builder.finish().save())

  // In each process, as it starts.
  primer = Primer.load(io.read("orders.primer", max_primer_size))
  Console.print("using the primer {primer.id()}")

  // For each message. Give the reader every primer that a queued message may need.
  message = compress(order("paid"), primer: primer)
  decompress(message, primers: [primer], event => {
    if event is :string(status) { Console.print(status) }
  })
}
```

If your package.stet limits the files that the program may change, add `may edit orders.primer` there. The demo can use primers too.

    head -n 1000 tmp/orders.jsonl | tmp/demo prime > tmp/orders.primer
    tail -n 1 tmp/orders.jsonl | tmp/demo pack tmp/orders.primer > tmp/message
    tmp/demo unpack tmp/orders.primer < tmp/message

- **A primer holds its samples' text.** Anyone who has it can read them, so keep secrets and personal data out of them, or guard it as you do them. A hostile message can also make a decoder yield the primer's keys and values.
- **Its messages are lost without it.** A decoder that lacks it fails with `missing_primer(id)` before any event, so keep it for as long as they may be read. Every later release will load it with the same id, which is the start of its SHA-256. Loading anything else fails with `not_a_primer` or `damaged`.
- **Put the typical samples first.** The first one that doesn't fit is left out with all that follow, and only `builder.is_full()` tells you so. There's room for 4,194,304 events and bytes of text together, which is about 15,000 orders, and a saved primer has at most 4 MiB.
- **Load it once, and share it.** Any number of streams can use it at once. A full one takes about 50 ms to load and 1 to 5 MB to keep. The worst that we made took 0.2 s and 18 MB, and one needed 75 MB while it loaded.
- **A smaller primer is quicker,** since each stream starts by copying its tables. Writing and reading an order takes 18 µs with 1,000 samples, and about 80 µs with a full primer, which only saves two more bytes.

## Limits and warnings
- **Documents are limited** to 10,000 levels, and each key, string or number to 64 MiB. To change that, give `Limits { max_depth, max_text_size }` to `Encoder.new`, `Decoder.new` or `PrimerBuilder.new`.
- **Memory** is about 1.3 MB for the two ends of a stream after 1,000 documents. On any stream, primed or not, an encoder's heap stays under 35 MB and a decoder's under 30 MB, plus the longest text. Each level past 10,000 adds up to 32 bytes.
- **With a sender that you don't trust,** lower those limits, and count what `visit` gets, since a few bytes can stand for a great many events. A number can be any text, such as `NaN` or `0x1F`, so check its spelling before you print it as JSON.
- **A stream's size can give away a secret** that's mixed with an attacker's text, as with any compressor.

### Where it saves less
These cases only cost bytes, and nothing is ever dropped. NOTES.md has the exact rules.

- **A key or a value of over 32 KiB isn't learned.** It's only ever copied from the last 1 MiB of text.
- **A long cycle of values is learned slowly.** One of 50,000 ids takes about 13 turns in all, and one of 80,000 about 16.
- **A record that's rare among one-off keys is learned slowly.** With 1,000 such keys between its turns, it has to come about four times. With 1,400, it's still spelled out at its 200th turn.
- **Learned values share 4 MiB.** When that's full, some fields lose theirs, starting with those whose values don't recur. A steady field can lose its values too if it has the most, if few of them come back while others fill the room, or if the useful values take over 3.5 MiB in all.
- **Shapes and paths are never forgotten.** A shape is an object's ordered list of keys, and once they fill 4 MiB, new ones are spelled out. A path is a place in a document, such as `items[].price`, and past 4,096 of them, new ones share what they learn by their last key. A large map that's sent several times can use up the paths.

### Upgrading
Upgrade readers first. Encoders write version 4 of the format, or version 5 with a primer, and an older release refuses those as `not_a_stream`. Decoders read all five versions, and tell them apart by themselves.

A primer that was saved before version 4 still writes version 3, so its readers need no upgrade. But its streams learn no value of over 512 bytes, and do worse after a counter, after a nested map and when the tables are full. To move on:

1. Upgrade the readers. An older release refuses a new primer, as `not_a_primer`.
2. Make the primer again. The same samples get a new id.
3. Give the readers both primers, and then give the writers the new one. Keep the older one for as long as its messages may be read.

## What's proved, and what's only tested
**That you get your events back is only tested.** The proofs cover the decoder's safety, the sizes of the tables and the calls that the encoder refuses.

### Proved
Where one of these says what a call does, that's for a call that doesn't crash.

- **No input crashes the decoder, or keeps it running forever** (proved.stet). That's for every version, any loaded primers, any limits and any chunks. It assumes that `visit` doesn't panic or hang, and that memory doesn't run out. It doesn't say how long a call takes.
- **Once a decoder's `read` has failed, every later call fails.** A `finish` that comes too early doesn't stop it.
- **What each end learns has a largest size, however long the stream is.** So do the events that the encoder holds back, and the decoder's unfinished frame, open containers and longest text. These bounds count items and leave out a few of the encoder's buffers, so the 35 and 30 MB are only tested.
- **A full table never makes the encoder refuse a call.** That it keeps track of which events can come next is only tested.
- **A refused call changes nothing** in an encoder, its output or a `PrimerBuilder`. Which calls a builder refuses is only tested.
- **After a flush, the encoder holds no event back.** That the other end can then read them all is only tested.
- **While a document can be abandoned, it writes nothing and teaches the encoder nothing.** `abandon` discards just its events, and can't crash. Which documents can be abandoned, and that the later bytes are then the same, are only tested.
- **A saved primer is at most 4 MiB.**
- **Some steps of getting your events back are exact,** each taken alone. For example, a number that's parsed as digits is spelled the same again, and a shape keeps the keys that it was given.

### Only tested
| What | Where |
|-|-|
| The decoder yields exactly the events that were added, and the encoder doesn't crash. | streams.tests, test/large.stet |
| A damaged or cut stream yields only true events and then fails. Each end keeps to its `Limits`. | docshrink.tests |
| A hostile stream can't make the decoder yield badly nested events. | hostile.tests, test/hostile.stet |
| Neither end keeps growing, or passes its promised memory. | memory.tests, test/memory.stet, slow/memory.sh |
| Keys and values that keep coming are learned. | learning.tests, test/recovery.stet |
| An abandoned document leaves no trace. | abandon.tests, test/abandon.stet |
| A message is only read with its own primer, and doesn't depend on other messages. | messages.tests, test/primers.stet |
| Making or loading a primer doesn't crash, and a damaged one is refused. | primer.tests |
| Streams and primers keep their bytes between releases, and older ones are still read. | format.tests, test/version_1.stet |
| The package writes the same bytes as its untuned version in test/plain. | streams.tests, test/same_bytes.stet |

### Checked at run time
The decoder checks each frame's checksum before it yields any of its events. Loading a primer checks its SHA-256, and that encoding its samples again gives the same bytes. An encoder or a builder panics if one of its own checks fails, which only a bug could cause.

## Size and speed
Each row is 100,000 documents from bench/make_data.py. Speeds are in bytes of JSON on one core of a busy Xeon server, and leave out parsing and printing it. There zstd's default level is up to three times as fast to compress, and three to five times to decompress.

| Data | JSON | zstd | xz | docshrink | Flushing each one | Encoding | Decoding |
|-|-:|-:|-:|-:|-:|-:|-:|
| orders | 33.4 MB | 3.24 MB | 2.12 MB | 1.67 MB | 2.59 MB | 160 MB/s | 340 MB/s |
| logs | 20.3 MB | 4.18 MB | 3.26 MB | 2.95 MB | 3.84 MB | 160 MB/s | 320 MB/s |
| metrics | 8.7 MB | 1.61 MB | 0.84 MB | 0.44 MB | 1.24 MB | 160 MB/s | 200 MB/s |
| sparse, whose shapes overflow the table | 17.2 MB | 2.84 MB | 1.32 MB | 1.47 MB | 2.30 MB | 90 MB/s | 130 MB/s |

bench/main.stet measures a row. bench/services.stet times mixed traffic, here over 100 streams at once.

    stet build bench/main.stet -o tmp/bench
    tmp/bench < tmp/orders.jsonl
    stet build bench/services.stet -o tmp/services
    tmp/services many 2000000

## Working on it
The encoder holds about 64 KB of events, so that it knows an object's keys before it writes its values. Each batch becomes a frame with a checksum. Both ends learn the same things from what has been sent, so no table is ever transmitted.

| Part | Where |
|-|-|
| Events wait on a tape until their frame is due. | backlog.stet, tape.stet |
| An object is its shape's index, predicted from its parent's shape. | model/shapes.stet, shape_finder.stet |
| Each path has its own models. | model/paths.stet |
| A value that a path has seen is an index in its string table, which stops growing if values rarely recur, and starts again if they do. | model/strings.stet, string_finder.stet, watch.stet |
| When the string tables are full, some are emptied, and the others' texts are packed. | model/string_budget.stet, model/text_store.stet |
| A new number is its digits, or a step from the last one. | model/numbers.stet |
| A new string is literal bytes and copies of recent text. | model/speller.stet |
| Adaptive rANS and Huffman codes turn all that into bytes. | coding/ |
| Each version of the format follows one of three sets of rules. | coding/versions.stet |
| A saved primer is a stream of its samples, which loading runs through both ends. | primer.stet |
| Each end fetches a document's models from memory before it codes it. | model/forecast.stet |

To check a change, run `stet prove --thorough`, `stet test --thorough --scripts` and `slow/memory.sh`. The tests' shared helpers are in samples.tests and test/helpers. test/plain defines the format and checks the package, so never share code between the two.
