# Notes

## Open questions
- SPEC.md doesn't say which spellings count as numbers. Any text is accepted and comes back as it was, including `NaN`, `0x1F` and `+1`. Checking a format's syntax is left to its parser.
- SPEC.md asks for bounded memory, but an event holds a whole string and each open container needs some state. So both ends have two limits that the caller can change: `max_depth` and `max_text_size`.

## Rules that must always hold
1. I get back exactly the events that I put in, with the same key order, repeated keys and spelling of numbers.
2. Nothing is dropped or refused because a table is full.
3. Memory doesn't grow with the length of the stream or the size of a document, at either end.
4. Once I flush, the other end can read everything that I've added, however the bytes are split on the way.
5. A stream that's damaged or cut short is reported, and never passes for different data.
6. No input, however hostile, crashes or hangs the decoder, or makes it yield badly nested events.
7. An event that the encoder refuses changes nothing, so the stream is still good.
