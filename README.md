# docshrink
Compresses a stream of nested objects and arrays, such as the JSON that services send each other. It takes events, learns each object's shape (its ordered list of keys), and codes each value with a model for the path where it appears. The decoder yields the same events again, in bounded memory and without building a tree. Key order, repeated keys and the spelling of numbers all survive.

Add it to a program with `stet add DIR you/docshrink`, where DIR is this folder.

```stet
import you/docshrink { Decoder, Encoder, Event }

fn main() {
  var encoder = Encoder.new(), decoder = Decoder.new(), bytes = List<u8>()
  for price in ["1.50", "1.75", "2e0"] {
    document: List<Event> = [:begin_object, :key("price"), :number(price), :end_object]
    for event in document { encoder.add(event, edit bytes) }
    encoder.flush(edit bytes)  // Now `bytes` has the whole document, and can be sent.

    decoder.read(bytes, event => {
      if event is :number(spelling) { Console.print(spelling) }
    })

    bytes.clear()
  }

  encoder.finish(edit bytes)
  decoder.read(bytes, _ => {})
  decoder.finish()  // This fails if the stream was cut short.
}
```

The events are `begin_object`, `key(text)`, `end_object`, `begin_array`, `end_array`, `string(text)`, `number(spelling)`, `bool(value)` and `null`. A stream holds any number of documents.

| Call | What it does |
|-|-|
| `encoder.add(event, edit out)` | Takes an event, and appends any bytes that are ready. It refuses one that can't come next. |
| `encoder.flush(edit out)` | Makes everything so far readable, for about ten bytes. What was learned is kept. |
| `encoder.abandon()` | [Discards the document in hand](#abandoning-a-document), unless part of it has been written. |
| `encoder.finish(edit out)` | Ends the stream. |
| `decoder.read(chunk, visit)` | Takes bytes, split in any way, and calls `visit` with each event. To stop early, fail from `visit`. |
| `decoder.finish()` | Fails unless the stream has ended. |
| `compress(events)`, `decompress(bytes, visit)` | Do all of that for a stream that's in memory. |

- **Keep one stream open** for as long as you can. The savings come from what earlier documents taught it, so the bytes have to arrive in order. If messages have to be readable alone, use a [primer](#primers).
- **Upgrade readers first.** Encoders write version 4 of the format, or version 5 with a primer, or version 3 with an [older primer](#older-primers). A release that's older than the version refuses it at its start, as `not_a_stream`. Decoders read all five versions, and tell them apart by themselves.
- **Keys and values of up to 32 KiB are learned.** A longer one is only ever copied from the last 1 MiB of text.
- **A stream recovers from keys or values that never recur,** such as a large map or a run of ids. Their path stops adding them, but watches about one in 32, and starts again when one that it's watching comes back. If n values then come in turn, that takes at most 3n + 40 of them, and learning all n takes a few more turns. One value among one-offs has to come about 30 times, or about as many times as there are one-offs between its turns, if that's more. A record whose keys stay the same only has to come four times, or a few more if its keys are noticed one by one.
- **Memory** is about 1.3 MB for the two ends of a stream after 1,000 documents. On any stream, an encoder's heap stays under 35 MB and a decoder's under 30 MB, plus the longest text. `Encoder.new` and `Decoder.new` take `Limits { max_depth, max_text_size }`, which default to 10,000 levels and 64 MiB. Each level past 10,000 adds up to 32 bytes.
- **With a sender that you don't trust,** lower those limits, and count what `visit` gets, since a few bytes can stand for a great many events. A number can be any text, so check its spelling before you print it as JSON. As with any compressor, the size of a stream can give away a secret that's mixed with an attacker's text.

## When room runs short
No rule can know what will recur, so each of these has cases where it stops helping. Those only cost bytes.

**When the string tables hold 4 MiB, just enough of them are emptied to free an eighth.** Tables whose values have never recurred go first, then those whose values haven't since the room last ran out, and then the rest. Among each of those, the largest goes first. A value counts for its size plus 32 bytes. So a field whose values seldom recur, such as a request id with some retries, loses its own table and leaves the others alone. It stops helping in these cases:

- The steady field has the largest table. Beside one field that keeps growing, that's from about 2 MiB, or 32,000 ids of 32 characters. Beside several, it's sooner.
- Under a sixteenth of the steady field's values come back in the time that the others take to fill the room. That can be so if it comes in bursts, or their values are long.
- The tables that have been of use hold over 3.5 MiB. Then even a field whose values never recur can have one of them emptied.
- A table that's kept is kept whole. So while a sixteenth of its values go on coming, the rest hold room that a larger table could have used.

**Once half of the 4,096 paths are taken, a key has to recur to get one.** So maps of one-off ids, even nested ones, leave the rest for the records that follow, which take a turn or so longer to learn for each level. It stops helping when the other half is taken too, by keys that did recur or by thousands of levels of nesting. A large map that's sent several times can do that. Paths are never given back, so later ones then share their models by their last key.

## Abandoning a document
If your source fails partway through a document, abandon it and go on. The stream then has the bytes that it would have had if you'd never begun it, so readers need no upgrade. Earlier documents are kept, flushed or not. Between documents the call does nothing.

```stet
import you/docshrink { Encoder }

data BadRow {}

fn add_row(edit encoder: Encoder, row: Str, edit bytes: List<u8>) {
  encoder.add(:begin_array, edit bytes)
  for cell in row.split(',') {
    if cell.to_int() is none { fail BadRow {} }
    encoder.add(:number(cell), edit bytes)
  }

  encoder.add(:end_array, edit bytes)
}

fn main() {
  var encoder = Encoder.new(), bytes = List<u8>()
  for row in ["1,2", "3,oops", "5,6"] {
    add_row(edit encoder, row, edit bytes) catch _ { encoder.abandon() }
  }

  encoder.finish(edit bytes)  // The stream has [1,2] and [5,6].
}
```

Bytes that have been written can't be taken back, so `abandon` fails with `partly_written`, and changes nothing, in these cases. You can then complete the document, or drop the stream, which its reader reports as cut short.

- You flushed after the document began.
- It has a key, a string or a number of over 32 KiB.
- It's too large to hold back. That's never so while its events and their bytes of text add up to less than 65,536, and always from 163,840 on. In between, it depends on where the document falls in the stream.

## Primers
A primer is what the package learns from sample documents. Make it once, save it, and give it to both ends. Each message is then a short stream of its own, which can be read alone and in any order, and still gets most of the saving.

```stet
import io
import you/docshrink { Event, Primer, PrimerBuilder, compress, decompress, max_primer_size }

fn order(status: Str) -> List<Event> { [:begin_object, :key("status"), :string(status), :end_object] }

fn main() {
  // Once, from samples.
  var builder = PrimerBuilder.new()
  for status in ["paid", "paid", "pending"] {
    for event in order(status) { builder.add(event) }
  }

  io.save("orders.primer", builder.finish().save())

  // In each process, as it starts.
  primer = Primer.load(io.read("orders.primer", max_primer_size))
  Console.print("using the primer {primer.id()}")

  // For each message. Give the reader every primer that a queued message may need.
  message = compress(order("paid"), primer: primer)
  decompress(message, primers: [primer], event => {
    if event is :string(status) { Console.print(status) }
  })
}
```

| Call | What it does |
|-|-|
| `builder.add(event)` | Takes the next event of a sample. It refuses what an encoder would, by the `Limits` given to `PrimerBuilder.new`. |
| `builder.is_full()` | Says whether samples are being left out. |
| `builder.finish()` | Ends the samples, and returns the primer. There may be no samples. |
| `primer.save()`, `Primer.load(bytes)` | Turn it into at most 4 MiB and back. Loading fails with `not_a_primer` or `damaged`. |
| `primer.id()` | Returns the start of its SHA-256, which prints as 16 hex digits. In one version of the format, the same samples give the same id. |
| `Encoder.new(primer: primer)` | Starts a stream that carries that id, and is otherwise ordinary. |
| `Decoder.new(primers: [a, b])` | Picks the primer that the stream names, if it names one. If that isn't there, `read` fails with `missing_primer(id)` before any event. |

- **A primer holds its samples' text.** Anyone who has it can read all the samples that counted, so keep secrets and personal data out of them, or guard it as you do them. A hostile message can also make a decoder yield the primer's keys and values.
- **Its messages are lost without it.** Keep a saved primer for as long as any of them may be read. Every later release will load it, and give it the same id.
- **The first samples count,** up to the first one that doesn't fit. That one and all that follow are left out, so put the typical ones first. There's room for 4,194,304 events and bytes of text together, which is about 15,000 benchmark orders. The saved size can run out first, as it does after half a million tiny samples.
- **A loaded primer takes** 0.3 to 0.7 MB for 1,000 benchmark documents, and 1 to 5 MB when it's full of them. Samples that were made to crowd every table took 18 MB. Its copies share that memory, and it never changes, so any number of streams can use it at once.
- **Load it once.** That learns the samples again, which takes 3 ms for 1,000 orders and 50 ms for a full primer. The worst that we made took 0.2 s, and one that's two million levels deep needed 75 MB meanwhile.
- **Starting a stream copies that end's tables,** and those count toward its 35 or 30 MB. So a smaller primer is quicker. Writing and reading an order takes 12 µs with no primer, 18 µs with 1,000 samples and about 80 µs with a full one, which only saves two more bytes.

Here the samples are a benchmark set's first 1,000 documents, and each of its last 1,000 is a message. The sizes are averages, and include the id and the checksum.

| Data | Saved primer | Message with no primer | With it |
|-|-:|-:|-:|
| orders | 30 KB | 179 bytes | 49 bytes |
| logs | 39 KB | 146 bytes | 55 bytes |
| metrics | 13 KB | 59 bytes | 38 bytes |
| sparse | 24 KB | 99 bytes | 34 bytes |

### Older primers
A primer that was saved before version 4 still loads, with the same id. Its streams are still written in version 3, so its readers need no upgrade. But they learn as they did then. No value of over 512 bytes is learned, nor are some numbers after a counter, and neither rule for [when room runs short](#when-room-runs-short) applies. To get those:

1. Upgrade the readers. An older release refuses a new primer, as `not_a_primer`.
2. Make the primer again. The same samples get a new id.
3. Give the readers both primers, and then give the writers the new one. Keep the older one for as long as its messages may be read.

## The demo
demo/ packs and unpacks JSON Lines. Its JSON parser doesn't keep spaces or the way that a string was escaped. `unpack` stops with an error at a number whose spelling isn't JSON, and prints none of it.

    stet build demo/main.stet -o tmp/demo
    python3 bench/make_data.py orders 100000 > tmp/orders.jsonl
    tmp/demo pack < tmp/orders.jsonl > tmp/orders.packed
    tmp/demo unpack < tmp/orders.packed | cmp - tmp/orders.jsonl

`prime` makes a primer. `pack` can be given one, and `unpack` any number.

    head -n 1000 tmp/orders.jsonl | tmp/demo prime > tmp/orders.primer
    tail -n 1 tmp/orders.jsonl | tmp/demo pack tmp/orders.primer > tmp/message
    tmp/demo unpack tmp/orders.primer < tmp/message

## Size and speed
Each row is 100,000 made-up documents from bench/make_data.py. Speeds are in bytes of JSON on one core of a busy Xeon server, and leave out parsing and printing it. On the same machine, zstd's default level is up to three times as fast to compress, and three to five times to decompress.

| Data | JSON | zstd | xz | docshrink | Flushing each one | Encoding | Decoding |
|-|-:|-:|-:|-:|-:|-:|-:|
| orders | 33.4 MB | 3.24 MB | 2.12 MB | 1.67 MB | 2.59 MB | 160 MB/s | 340 MB/s |
| logs | 20.3 MB | 4.18 MB | 3.26 MB | 2.95 MB | 3.84 MB | 160 MB/s | 320 MB/s |
| metrics | 8.7 MB | 1.61 MB | 0.84 MB | 0.44 MB | 1.24 MB | 160 MB/s | 200 MB/s |
| sparse, whose shapes overflow the table | 17.2 MB | 2.84 MB | 1.32 MB | 1.47 MB | 2.30 MB | 90 MB/s | 130 MB/s |

    stet build bench/main.stet -o tmp/bench
    tmp/bench < tmp/orders.jsonl

bench/services.stet mixes orders, logs, readings and sparse records, of 240 bytes on average, and times both ends together. The two versions were run in turns, since the machine's speed drifts by half or more.

| Streams | Before tuning, for a document | Now | Peak memory before | Now |
|-|-:|-:|-:|-:|
| `long`: one, read in chunks of 64 KB | 5.9 µs | 4.5 µs | 19 MB | 12 MB |
| `many`: 1,000 documents each, 100 open at once, flushing each document | 38 µs | 17 µs | 244 MB | 137 MB |
| `single`: the same, with one open at once | 8.1 µs | 7.2 µs | 3 MB | 3 MB |
| `tiny`: one for each document | 34 µs | 24 µs | 1 MB | 1 MB |

    stet build bench/services.stet -o tmp/services
    tmp/services many 2000000

## How it works
The encoder holds about 64 KB of events, so that it knows an object's keys before it writes its values. Each batch becomes a frame with a checksum. One that fills inside a document, and has earlier events too, waits for that document's end, in case it's abandoned. Both ends learn the same things from what has been sent, so no table is ever transmitted.

| Part | Where |
|-|-|
| An object is its shape's index, predicted from its parent's shape. Once the table is full, new shapes are spelled key by key. | model/shapes.stet |
| Each path has its own models, for up to 4,096 paths. | model/paths.stet |
| A value that a path has seen is an index in its string table, which stops growing if values rarely recur. | model/strings.stet, string_finder.stet |
| Values that recur move to the front of their table. If one that a stopped table left out comes back, the encoder wakes the table. | model/paths.stet, watch.stet |
| A new number is its digits, or a step from the last one. | model/numbers.stet |
| A new string is literal bytes and copies of recent text. | model/speller.stet |
| A large list grows by small steps, where doubling would waste up to half of it. | model/room.stet |
| Adaptive rANS and Huffman codes turn all that into bytes. | coding/ |
| A saved primer is a stream of its samples. Loading runs that through both ends, and keeps their tables. | primer.stet |
| With many streams open, most of the time goes in waiting for memory. So each end fetches a document's models before it codes it. | model/forecast.stet |

## What's proved, and what's tested
### Proved
**That you get your events back is only tested.** So is that the encoder, a primer's builder and `Primer.load` never crash, and that each end keeps to the `Limits` that you gave it. Where a rule below says what a call does, that's for a call that doesn't crash.

**No input crashes the decoder, or keeps it running forever** (proved.stet). That's for every version, any loaded primers, any limits, any chunks and whatever came before. It takes for granted that `visit` doesn't panic or hang, and that memory doesn't run out. It doesn't say how long a call takes.

**Once a decoder's `read` has failed,** every later call fails. A `finish` that comes too early doesn't stop it.

**What each end learns has a largest size, however long the stream is.** That covers the paths, the shapes, the string tables, the recent text, the byte codes and what the encoder uses to look things up. The events that the encoder holds back are bounded too, as are the decoder's unfinished frame, open containers and longest text. These bounds count items and not bytes, and leave out the encoder's buffers for one frame and one of its lists of open containers. So the 35 and 30 MB are only tested.

**A full table never makes the encoder refuse a call.** `add`, `finish` and `abandon` are refused just when the stream has ended, the event can't come next or passes a limit, `finish` comes inside a document, or `abandon` comes when the encoder no longer holds the document's beginning. That it keeps track of which events can come next is only tested, on every short series of events.

**A refused call changes nothing.** An encoder and its output stay exactly as they were, and so does a `PrimerBuilder`. Which calls a builder refuses is only tested.

**After a flush, the encoder holds no event back.** That the other end can then read them all is only tested.

**Abandoning goes back to before the document.** While a document can still be abandoned, its events write nothing, teach the encoder nothing and leave earlier events alone. `abandon` discards just that document's events, and can't crash. Between documents it changes nothing. Which documents can be abandoned, and that the stream's later bytes are then the same, are only tested.

**A saved primer is at most 4 MiB.**

**Numbers that are packed into a few bits always fit.** That covers the places and sizes in the string tables, the shapes and the held events, how fast the odds adapt, and the counts of a byte code. The code that fetches models in advance can't crash at either end.

**Some steps of getting your events back are exact,** each taken alone.

| Step | Where |
|-|-|
| A number that's parsed as digits and places is spelled the same again. | model/numerals.stet |
| Any symbol can be written, however unlikely. If both ends have the same odds, the reader finds that symbol, and both learn the same. | coding/odds.stet |
| The reader undoes each single step of the writer's rANS coding. | coding/coder.stet |
| A size, an index or a number's digits fit the range that's chosen to send them. | coding/magnitudes.stet |
| An event that's held back has the text that was added. | tape.stet |
| A shape keeps the keys that it was given, and each of them only matches the same key. | model/shapes.stet |

### Tested, and not proved
- The decoder yields exactly the events that were added, and all of them after a flush. This runs on generated streams, with tables so small that they fill, and on one huge document at the real sizes (test/large.stet).
- A stream with abandoned documents has the bytes of one without them, with a primer or not, and a document within the sizes above can be abandoned wherever a frame ends (abandon.tests). That also runs on generated streams against an encoder that goes back to a copy of itself (streams.tests), and on 100,000 orders (test/abandon.stet).
- Streams of versions 1 and 2 give back their events: generated ones, and twelve whose bytes are pinned (format.tests, test/version_1.stet). A stream whose version byte has been changed yields nothing.
- A stream with any one bit flipped, or cut short anywhere, yields only true events and then fails.
- Hostile streams with good checksums don't make the decoder yield badly nested events, or texts that pass its limit. That runs for all five versions with tiny tables, and for the three unprimed ones at the real sizes as they fill (test/hostile.stet). A frame can't make it spell more text than an encoder's frame holds.
- Neither end grows once its tables are full, on seven kinds of stream (memory.tests). At the real sizes, each stays under 30 MB of heap on a stream that fills every table again and again, as do decoders of the older versions and both ends with a crowded primer (test/memory.stet). Each keeps to its promise on twelve mixes of the worst loads that we could make, in versions 3 and 4 (slow/extremes.sh, and test/extremes.stet for the four that take the most).
- A record that keeps coming stops paying for its keys, and they get their own models, whatever maps and shapes came before it. Values that begin to recur after a path has stopped cost about what they do on a fresh stream (learning.tests, test/recovery.stet). The limit of 3n + 40 is tested in watch.tests.
- Texts of any size up to 32 KiB are learned, as are numbers that aren't close after any counter, and a record's paths after nested maps (learning.tests, test/recovery.stet).
- Paths whose values never or seldom recur don't empty a steady path's string table, and values that no longer come give up their room (learning.tests, test/recovery.stet).
- Shapes are predicted from their parents, and a path whose values rarely recur stops adding to its table.
- Version 4 doesn't change between releases. Five sample streams pin its bytes (format.tests).
- Primed streams give back exactly their events, only with their own primer, and within each end's own limits, whatever other streams use that primer (messages.tests, streams.tests). A stream names its primer by 64 bits of a SHA-256, and its 32-bit checksums depend on the rest.
- A saved primer with any one bit flipped, cut short anywhere or added to is refused. One that's forged with good checksums is refused or works, and one that stands for billions of events is soon refused (primer.tests).
- Saved primers, their ids and their messages don't change between releases. Twelve are pinned with their streams (format.tests), and ten more by their ids. test/primers.stet also checks the sizes and the time of the benchmark's messages.
- The package writes the same bytes as its untuned version in test/plain, on generated streams and at the real sizes (test/same_bytes.stet). On hostile streams both yield the same events and fail in the same way.

### Checked at run time
The decoder checks each frame's checksum before it yields any of its events. Loading checks a primer's SHA-256, and that encoding its samples again gives the same bytes, so that both ends start from the same tables. The encoder panics if one of its other indexes or sums is out of range, if its models lose step with the events, or if a frame would be too large. A builder panics if it can't load what it has made. Only a bug could cause that.
