# Notes

## Open questions
- Does rule 8 cover keys of over 32 KiB? The ticket only gives that limit for values. Such a key is sent in pieces, as a value is, and has never been learned. So the limit is taken to be for both.
- Is rule 10 meant to hold when the useful tables are nearly full? If they hold over 3.5 of their 4 MiB, the values that a new path takes on trust can fill the rest, and a useful table is then emptied too. Freeing less than an eighth at a time would let a short hostile stream keep a decoder packing its tables.

## Rules that must always hold
1. I get back exactly the events that I put in, with the same key order, repeated keys and spelling of numbers.
2. Nothing is dropped or refused because a table is full.
3. Memory doesn't grow with the length of the stream or the size of a document, at either end.
4. Once I flush, the other end can read everything that I've added, however the bytes are split on the way.
5. A stream that's damaged or cut short is reported, and never passes for different data.
6. No input, however hostile, crashes or hangs the decoder, or makes it yield badly nested events.
7. An event that the encoder refuses changes nothing, so the stream is still good.
8. Keys, and values of up to 32 KiB, that keep coming are learned while there's room for them, whatever came before.
9. A stream that any release wrote gives back exactly its events in every later release.
10. A path whose values never recur doesn't crowd out what other paths have learned.
11. A primed stream is only ever read with the primer that it was written with. Without that one, it fails and yields nothing.
12. A message's bytes and events never depend on which other messages used the primer, or in what order.
13. A primer that I've saved keeps its id, and it and its messages stay readable, in every later release.
14. No bytes make the loading of a primer crash, or take unbounded time or memory.
15. When `abandon` succeeds, the document leaves no trace. The stream has the bytes that it would have had if I'd never begun it.

## Other rules
- A document can always be abandoned, wherever it falls in the stream, unless it has been flushed partway, has a text of over 32 KiB, or its events and their bytes of text add up to 65,536 or more. The first two always have it refused as `partly_written`. The third may, and does from 163,840 on.
- A frame that fills inside a document, and has events from before it, isn't written until that document ends or has to be written itself. So its bytes come a few calls later, and are the same.
- Encoders write version 4 of the format, or version 5 if they start from a primer. With an older primer, whose samples are in version 2, they write version 3, exactly as they always did. Decoders read all five, and tell them apart by themselves. The rules below are those of versions 4 and 5, and test/plain defines the others.
- The format doesn't change for speed alone.
- The package takes any text as a number's spelling, including `NaN`, `0x1F` and `+1`. The demo's `unpack` prints none of a spelling that isn't a JSON number, reports an error and exits with 1.
- An event holds a whole string, and each open container needs some state. So both ends have two limits that the caller can change: `max_depth` and `max_text_size`.
- A document can be any value, including a lone string or number. Keys and strings have to be UTF-8.
- A refused event doesn't end the stream, but a decoder whose `read` has failed stays stopped.
- Damage to a frame's size isn't reported until that many bytes have come, which can be 2 MiB, or until `finish`. Meanwhile the decoder yields nothing.
- Bytes after the end of a stream are an error, so two streams can't simply be joined.
- A frame that spells more than 96 KiB of text is malformed. No encoder writes one, and a few hundred bytes could otherwise stand for 2 GB.
- A path stops adding to its string table after 256 values that haven't recurred, and each one that does recur lets it add 8 more. That includes one that it had left out, once it's noticed, as README.md describes. A value counts once for each 512 bytes or part of that, so a path takes at most 168 KiB on trust.
- When the string tables hold 4 MiB between them, enough are emptied to free an eighth of that, in the order that README.md gives. A table's values count as having recurred if those that did hold a sixteenth of its bytes. An emptied table may add as many values as it could before, so one that has stopped stays stopped until a value recurs.
- A path that starts again gives its cheapest indexes to the values that recur from then on. One that never stopped doesn't, so after hundreds of values that did recur, each new one costs a few bits more than on a fresh stream.
- Numbers that stay within about six bits of the one before, as a counter's do, are sent as steps, and aren't looked up or watched. So a few close values that follow a counter at its path aren't learned. A number is always looked up if it's 2^17 or more of its last digit from the one before, or can't be sent as a step, as with an exponent or from 2^63 up.
- The shape table holds 4 MiB and never forgets a shape. An object that's split by a flush or by the end of a frame is spelled out.
- Past 4,096 paths, new ones share models by their last key. Past 32 members of one path, a key only gets its own model once it recurs, so maps that are keyed by ids share one. Past 2,048 paths that's so for every key, which keeps the rest for keys that recur. A path's table of keys stops and starts again as a string table does.
- A shape that keeps coming is learned while the shape table has room, and its keys then count as recurring. It's first spelled out up to three times since any of them last got a model.
- The table sizes are part of the format, so callers can't change them.
- A primed stream goes on from where a stream of the samples would be. So the samples use some of each table's room, and if they fill the shape table, its new shapes are spelled out.
- Each end's limits apply to a primed stream's own events, including a key or a value that comes from the primer. The limits that a primer was made with only decide which events it refused, and aren't saved.
- Damage to the id in a primed stream is reported as a missing primer, unless it names another one that the decoder has.
- A saved primer is only loaded if it's exactly what its samples would be saved as. So every later release has to be able to encode samples just as each earlier one did.
