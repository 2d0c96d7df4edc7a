# Reviews

## 2027-01-07, of 14e2019
No event was lost or changed, and nothing panicked. Three inputs compress worse than the rules promise.

### What I tried
- 1,146 generated streams at the real sizes (460 million events), half of them primed. They had odd keys and numbers, texts on each side of 512 bytes and 32 KiB, refused events, flushes inside documents and chunks of any size. All came back exactly. A million abandoned documents left no trace, and every refusal was within the stated sizes.
- Earlier releases: two that write version 1 are still read, and the one before `abandon` writes the same bytes for documents that cross frames.
- Primers that are exactly full, one over, or full by their saved size. Flipped bits, cut streams and joined streams. README.md's three examples, from another project.
- Memory: a new stream that crowds every table took 24.6 MB to write and 21.4 MB to read. One 64 MiB string took 69 MB to read.
- The demo on odd and bad JSON, two million keys, a folder as input and a full disk.

### Bugs
Sizes are from the demo's `pack`. Each stream does give back its events.

**1. A value of over 512 bytes isn't learned, however often it comes.** Send 100,000 documents, each with one of 2,000 tokens, as a service with 2,000 signed-in users might.

```python
import base64, random, sys
r = random.Random(1)
tokens = [base64.b64encode(r.randbytes(600)).decode()[:int(sys.argv[1])] for _ in range(2000)]
for _ in range(100_000): print('{"token":"%s"}' % tokens[r.randrange(2000)])
```

| Token's size | docshrink | Each of the last 10,000 | zstd |
|-|-:|-:|-:|
| 512 | 915,005 | 1.5 bytes | 10,351,174 |
| 513 | 20,610,891 | 205 bytes | 10,370,681 |
| 800 | 41,413,914 | 414 bytes | 24,299,806 |

One more byte should cost about 2,000 bytes in all, and not 22 times the size. Rule 8 says that values which keep coming are learned while there's room, and these need under half of the tables' 4 MiB. NOTES.md gives a limit of 512 bytes only for keys, and README.md gives none.

**2. A record that comes between many one-off keys takes hundreds of turns to learn.** Repeat this: 1,400 documents `{"ID":null}`, each with a fresh ID of 16 random hex digits, and then one record with the keys `host region uptime version queue_depth open_files threads heap_bytes errors status`, all null.

README.md says that the record "only has to come four times, or a few more", and NOTES.md that it's spelled out up to three times since any of its keys last got a model. With 1,000 one-offs between turns that's so, and the fifth adds 1 byte. With 1,400, the fifth adds 64 bytes, the 200th 69, the 400th 38 and the 800th 13. It had been learned by the 2,000th.

**3. A long cycle of values takes over a dozen turns to learn.** Send `{"u":ID}` for n random IDs of 16 hex digits, again and again in the same order, as a poll of n devices would. README.md says that once they're noticed, which is within three turns, "learning all n takes a few more turns". Both of these fit in the tables. The figures are bytes for each value.

| n | Turn 1 | 5 | 8 | 10 | 13 | 16 |
|-|-:|-:|-:|-:|-:|-:|
| 50,000 | 8.1 | 7.5 | 5.7 | 4.2 | 0.5 | 0.2 |
| 80,000 | 8.1 | 7.7 | 6.6 | 5.4 | 2.9 | 0.4 |

### Known gaps, for the owner to decide
- **A large document can't be abandoned,** which is NOTES.md's open question. Give README.md's example a row of 15,000 cells `12345` and then `oops`. After the row `1,2` it's abandoned. As the stream's first row, `abandon` and then `finish` are refused, and the reader gets 10,924 of its events before `truncated`. So the writer is stuck just as the ticket describes, and a test of that row can pass where real use fails.
- **A full table stays full.** After the sparse set has filled the shapes, the benchmark's orders take 13% more. After one map of 5,000 ids has come ten times, the orders take 7% more and the sparse set 30% more.
- **One oversized first sample leaves a primer empty.** A 4 MiB string and then 1,000 orders give a primer of 35 bytes, which saves nothing. `finish` succeeds, so only `is_full` tells.
- **Nothing limits how much a stream expands.** 16 KB unpack to 64 MiB, and 6 KB to four million events. README.md tells callers to count, but the demo, which they'll copy, doesn't.
