# Notes

## Rules that must always hold
1. I get back exactly the events that I put in, with the same key order, repeated keys and spelling of numbers.
2. Nothing is dropped or refused because a table is full.
3. Memory doesn't grow with the length of the stream or the size of a document, at either end.
4. Once I flush, the other end can read everything that I've added, however the bytes are split on the way.
5. A stream that's damaged or cut short is reported, and never passes for different data.
6. No input, however hostile, makes a decoder or the loading of a primer crash, or take unbounded time or memory. Nor does a decoder ever yield badly nested events.
7. An event that's refused, or a document that's abandoned, leaves no trace. The stream has the bytes that it would have had without it.
8. Keys and values of up to 32 KiB each that keep coming are learned while there's room for them, whatever came before.
9. Every later release reads what an earlier one wrote. A stream gives back exactly its events, and a saved primer loads with the same id.
10. While the useful string tables take at most 3.5 MiB, a path whose values never recur doesn't crowd out what other paths have learned.
11. A primed stream is only ever read with the primer that it was written with. Without that one, it fails and yields nothing.
12. A message's bytes and events never depend on which other messages used the primer, or in what order.

## Other rules
### Streams
- A document can be any value, including a lone string or number. Keys and strings have to be UTF-8.
- A frame that fills inside a document, and has events from before it, isn't written until that document ends or has to be written itself.
- Damage to a frame's size isn't reported until that many bytes have come, which can be 2 MiB, or until `finish`. Meanwhile the decoder yields nothing.
- Bytes after the end of a stream are an error, so two streams can't simply be joined.
- A frame that spells more than 96 KiB of text is malformed. No encoder writes one, and a few hundred bytes could otherwise stand for 2 GB.
- The table sizes are part of the format, so callers can't change them. The format doesn't change for speed alone.

### Learning
These are the rules of versions 4 and 5. test/plain defines the older ones.

- A path stops adding to its string table after 256 values that haven't recurred, and each one that does recur lets it add 8 more. A value counts once for each 512 bytes or part of that, so a path takes at most 168 KiB on trust. A path's table of keys works in the same way.
- A path that has stopped watches about one in 32 of the values that it leaves out, and starts again when one of those comes back. If n values come in turn, that takes at most 3n + 40 of them. One value among one-offs has to come about 30 times, or about as many times as there are one-offs between its turns, if that's more.
- The longer a cycle of values is, the more turns it takes to learn. One of 1,000 ids takes about 2 turns in all, one of 50,000 about 13, and one of 80,000 about 16.
- A path that starts again gives its cheapest indexes to the values that recur from then on. One that never stopped doesn't, so after hundreds of values that did recur, each new one costs a few bits more than on a fresh stream.
- When the string tables hold 4 MiB between them, just enough are emptied to free an eighth of that. A value counts for its size plus 32 bytes. Tables whose values have never recurred go first, then those whose values haven't since the room last ran out, and then the rest. Among each of those, the largest goes first.
- A table's values count as having recurred if those that did hold a sixteenth of its bytes. A table that's kept is kept whole, so the rest of its values hold room that a larger table could have used.
- An emptied table may add as many values as it could before, so one that has stopped stays stopped until a value recurs.
- Numbers that stay within about six bits of the one before, as a counter's do, are sent as steps, and aren't looked up or watched. So a few close values that follow a counter at its path aren't learned. A number is always looked up if it's 2^17 or more of its last digit from the one before, or can't be sent as a step, as with an exponent or from 2^63 up.
- Past 32 members of one path, a key only gets its own model once it recurs, so maps that are keyed by ids share one. Past 2,048 paths that's so for every key, and a record then takes a turn or so longer to learn for each of its levels.
- A shape that keeps coming is learned while the shape table has room, and its keys then count as recurring. If they have to recur to get models, it's first spelled out three times since any of them last got one. That count starts over after every 4,096 objects with such keys. So with 1,400 one-off keys between its turns, a record has to wait for its keys to be noticed one by one, and is still spelled out at its 200th turn.
- An object that's split by a flush or by the end of a frame is spelled out.

### Primers
- A primed stream goes on from where a stream of the samples would be. So the samples use some of each table's room, and if they fill the shape table, its new shapes are spelled out.
- Each end's limits apply to a primed stream's own events, including a key or a value that comes from the primer. The limits that a primer was made with only decide which events it refused, and aren't saved.
- In one version of the format, the same samples always give the same id. There may be no samples.
- Damage to the id in a primed stream is reported as a missing primer, unless it names another one that the decoder has.
- A saved primer is only loaded if it's exactly what its samples would be saved as. So every later release has to be able to encode samples just as each earlier one did.
