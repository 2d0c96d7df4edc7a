# Reviews

## 2027-01-07, of 14e2019
No event was lost or changed, and nothing panicked. Three inputs compress worse than the rules promise.

### What I tried
- 1,146 generated streams at the real sizes (460 million events), half of them primed. They had odd keys and numbers, texts on each side of 512 bytes and 32 KiB, refused events, flushes inside documents and chunks of any size. All came back exactly. A million abandoned documents left no trace, and every refusal was within the stated sizes.
- Earlier releases: two that write version 1 are still read, and the one before `abandon` writes the same bytes for documents that cross frames.
- Primers that are exactly full, one over, or full by their saved size. Flipped bits, cut streams and joined streams. README.md's three examples, from another project.
- Memory: a new stream that crowds every table took 24.6 MB to write and 21.4 MB to read. One 64 MiB string took 69 MB to read.
- The demo on odd and bad JSON, two million keys, a folder as input and a full disk.

### Bugs
Sizes are from the demo's `pack`. Each stream does give back its events.

**1. A value of over 512 bytes isn't learned, however often it comes.** Send 100,000 documents, each with one of 2,000 tokens, as a service with 2,000 signed-in users might.

```python
import base64, random, sys
r = random.Random(1)
tokens = [base64.b64encode(r.randbytes(600)).decode()[:int(sys.argv[1])] for _ in range(2000)]
for _ in range(100_000): print('{"token":"%s"}' % tokens[r.randrange(2000)])
```

| Token's size | docshrink | Each of the last 10,000 | zstd |
|-|-:|-:|-:|
| 512 | 915,005 | 1.5 bytes | 10,351,174 |
| 513 | 20,610,891 | 205 bytes | 10,370,681 |
| 800 | 41,413,914 | 414 bytes | 24,299,806 |

One more byte should cost about 2,000 bytes in all, and not 22 times the size. Rule 8 says that values which keep coming are learned while there's room, and these need under half of the tables' 4 MiB. NOTES.md gives a limit of 512 bytes only for keys, and README.md gives none.

**2. A record that comes between many one-off keys takes hundreds of turns to learn.** Repeat this: 1,400 documents `{"ID":null}`, each with a fresh ID of 16 random hex digits, and then one record with the keys `host region uptime version queue_depth open_files threads heap_bytes errors status`, all null.

README.md says that the record "only has to come four times, or a few more", and NOTES.md that it's spelled out up to three times since any of its keys last got a model. With 1,000 one-offs between turns that's so, and the fifth adds 1 byte. With 1,400, the fifth adds 64 bytes, the 200th 69, the 400th 38 and the 800th 13. It had been learned by the 2,000th.

**3. A long cycle of values takes over a dozen turns to learn.** Send `{"u":ID}` for n random IDs of 16 hex digits, again and again in the same order, as a poll of n devices would. README.md says that once they're noticed, which is within three turns, "learning all n takes a few more turns". Both of these fit in the tables. The figures are bytes for each value.

| n | Turn 1 | 5 | 8 | 10 | 13 | 16 |
|-|-:|-:|-:|-:|-:|-:|
| 50,000 | 8.1 | 7.5 | 5.7 | 4.2 | 0.5 | 0.2 |
| 80,000 | 8.1 | 7.7 | 6.6 | 5.4 | 2.9 | 0.4 |

### Known gaps, for the owner to decide
- **A large document can't be abandoned,** which is NOTES.md's open question. Give README.md's example a row of 15,000 cells `12345` and then `oops`. After the row `1,2` it's abandoned. As the stream's first row, `abandon` and then `finish` are refused, and the reader gets 10,924 of its events before `truncated`. So the writer is stuck just as the ticket describes, and a test of that row can pass where real use fails.
- **A full table stays full.** After the sparse set has filled the shapes, the benchmark's orders take 13% more. After one map of 5,000 ids has come ten times, the orders take 7% more and the sparse set 30% more.
- **One oversized first sample leaves a primer empty.** A 4 MiB string and then 1,000 orders give a primer of 35 bytes, which saves nothing. `finish` succeeds, so only `is_full` tells.
- **Nothing limits how much a stream expands.** 16 KB unpack to 64 MiB, and 6 KB to four million events. README.md tells callers to count, but the demo, which they'll copy, doesn't.

## 2027-01-07, a second look, of 2c08883
The code is the same as above. Again no event was lost or changed, and nothing panicked. Two more inputs compress far worse than the rules promise, and a crafted one passes the 30 MB.

### What I tried
- One stream with 9.5 GB of text, so that its positions pass 2^32 twice. Keys and values that were made to have the same hash. All came back exactly.
- 129 streams with a whole frame dropped, repeated, zeroed or swapped, or with another stream's ending. Each gave only true events, and then failed.
- 100,000 messages that share one primer on four cores. Each has the bytes that it has when they're written in turn.
- The speed in rule 16. Encoding orders and metrics, and bench/services.stet's `long`, `many` and `tiny`, are as fast as before `abandon`, within the noise.
- Pools of ids in nine patterns, records of up to 8,000 keys, and readings with a marker for a missing value.

### Bugs
Sizes are from the demo's `pack`. Each stream does give back its events.

**1. A stream never recovers from one nested map.** This prints one map whose keys never come again, and then 100,000 records with two counters. Its arguments are the map's size at each level.

```python
import json, random, sys
r = random.Random(1)
def ids(n, *rest): return {'%016x' % r.getrandbits(64): ids(*rest) if rest else 1 for _ in range(n)}
print(json.dumps(ids(*map(int, sys.argv[1:]))))
for i in range(100_000):
    print('{"time":{"value":%d},"sent":{"value":%d}}' % (1_799_280_000 + 15 * i, 7 * i))
```

| The map | Its JSON | Bytes that the records add |
|-|-:|-:|
| none | | 2,771 |
| `8000` | 184 KB | 2,891 |
| `15 15 15` | 83 KB | 2,777 |
| `16 16 16` | 100 KB | 604,468 |

The last should be about 3,000 too. README.md says that "a stream recovers from keys or values that never recur, such as a large map", and that a record's keys get their own models "whatever maps and shapes came before it". NOTES.md says that models are shared past 4,096 paths, but also that maps keyed by ids share one. It's no better after two million records, and zstd takes 221,034 for these. A map of 32 ids by 32 ids, of records with three fields, does the same. The benchmark's sets lose 7% at most, but its metrics double if each value is wrapped as in `{"N":1.5}`.

**2. After a short counter, numbers with an exponent are never learned.** Send `{"v":0}` up to `{"v":19}`, and then 100,000 documents whose `v` is `6.02e23`, `1.6e-19`, `3e8` and `9.1e-31` in turn.

Those add 96,616 bytes, and still do after two million. By rule 8 they should add about 640, as they do on a fresh stream, after a counter of ten, or as strings. NOTES.md only excepts close values that are sent as steps. Unsigned ids from 2^63 up aren't learned either: a cycle of 200 takes 145,748 bytes after that counter, and 2,680 without it.

**3. An encoder can take more than 30 MB.** README.md promises less, plus the longest text, which here is 30 KB. This stream needs 31.6 MB of heap to write, by the limit of `tasks.isolated` that test/memory.stet uses. I added the arrays' events directly, so that their parsed JSON wouldn't count. It's crafted, and only just over. Reading it takes 23 MB.

```python
import random
r = random.Random(1)
def text(n): return '"%s"' % r.randbytes(n // 2).hex()
def put(n, value): print('{"g%d":{"k%d":%s}}' % (n % 64, n // 64, value))
for _ in range(1100): print('{%s}' % ','.join('"%s":{}' % r.choice('ab') for _ in range(30)))
for _ in range(70): print(('{%s:1}\n' % text(30_000)) * 12, end='')
for n in range(140_000): put(n // 2, '{}')
for _ in range(9): print('[%s]' % ','.join(['null'] * 60_000))
for _ in range(5000): print(text(600))
for n in range(4400):
    for i in range(12): put(n, '1000000.%09d' % (i * 1000 + r.randrange(99)))
    for v in [text(8) for _ in range(5)]: put(n, v)
    put(n, v)
for _ in range(300_000): print((text(10) + '\n') * 2, end='')
```

### A known gap, for the owner to decide
**A path whose values seldom recur keeps emptying the other paths' tables.** Rule 10 only covers values that never recur, where SPEC.md says "rarely". Send two million documents `{"u":ID,"x":X}`, in which ID goes round 20,000 ids of 32 hex digits.

| X | The two fields as separate streams | Together |
|-|-:|-:|
| A fresh id, but 5% repeat the one before, as retries would | 32.9 MB | 33.2 MB |
| The same, with 10% | 31.4 MB | 40.4 MB |
| The same, with 12% | 30.9 MB | 57.0 MB |
| A random number below 10,000,000 | 7.9 MB | 7.9 MB |
| A random number below 300,000 | 6.6 MB | 22.0 MB |
