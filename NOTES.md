# Notes

## Open questions
- May the format change, so that a map can't spoil the records that follow it? SPEC.md asks for a model for each path. But once a path's table of keys has stopped, new keys there share one model until the string tables are emptied, which may be never. After one map of 300 keys, the benchmark's orders take 2.6 MB and not 1.7, and its sparse records 3.6 MB and not 1.5. Values that only begin to recur after their table has stopped aren't added either. A second version could let a stopped table take a text now and then, but older decoders would refuse it, so the format is as it was.
- SPEC.md doesn't say which spellings count as numbers. Any text is accepted and comes back as it was, including `NaN`, `0x1F` and `+1`. Checking a format's syntax is left to its parser.
- SPEC.md asks for bounded memory, but an event holds a whole string and each open container needs some state. So both ends have two limits that the caller can change: `max_depth` and `max_text_size`.
- SPEC.md doesn't say whether the format may change for the sake of speed. It hasn't, since the two ends of a stream may run different releases. A second version with fewer models for each path could be much faster with many streams open, but older decoders would refuse it.

## Rules that must always hold
1. I get back exactly the events that I put in, with the same key order, repeated keys and spelling of numbers.
2. Nothing is dropped or refused because a table is full.
3. Memory doesn't grow with the length of the stream or the size of a document, at either end.
4. Once I flush, the other end can read everything that I've added, however the bytes are split on the way.
5. A stream that's damaged or cut short is reported, and never passes for different data.
6. No input, however hostile, crashes or hangs the decoder, or makes it yield badly nested events.
7. An event that the encoder refuses changes nothing, so the stream is still good.

## Other rules
- A document can be any value, including a lone string or number. Keys and strings have to be UTF-8.
- A refused event doesn't end the stream, but a decoder whose `read` has failed stays stopped.
- Damage to a frame's size isn't reported until that many bytes have come, which can be 2 MiB, or until `finish`. Meanwhile the decoder yields nothing.
- Bytes after the end of a stream are an error, so two streams can't simply be joined.
- A frame that spells more than 96 KiB of text is malformed. No encoder writes one, and a few hundred bytes could otherwise stand for 2 GB.
- A path stops adding to its string table after 256 values that haven't recurred, and each one that does recur lets it add 8 more. When the tables hold 4 MiB between them, all are emptied and every path starts again.
- The shape table holds 4 MiB and never forgets a shape. An object that's split by a flush or by the end of a frame is spelled out.
- Past 4,096 paths, new ones share models by their last key. Past 32 members of one path, a key only gets its own model once it recurs, so maps that are keyed by ids share one. A key is only seen to recur if it's in that path's table of keys, which stops as a string table does, and takes none of over 512 bytes.
- A shape that keeps coming is learned while the shape table has room, even if its keys can't get their own models. It's spelled out again now and then, so that it gets them once it can.
- The table sizes are part of the format, so callers can't change them.
