// An adaptive code for numbers that aren't negative, such as sizes, indexes and digits.
//
// A number below 7 is one symbol. Any other is two symbols that choose one of 128 buckets, and then
// plain bits for its place in the bucket. A bucket holds one number below 32, a quarter of a
// doubling below 2^19, and a whole doubling from there on.

import ../errors { DecodeError }
import ./coder { BitCount, Reader, Writer }
import ./odds { Odds }

pub type Magnitude = Int where it >= 0

// The first symbol is the number itself, or this, or a group of 16 buckets.
const same_as_last = 7
const first_group = 8

const first_quarter = 32 - same_as_last
const first_doubling = first_quarter + 4 * (19 - 5)
const bucket_count = first_doubling + 63 - 19

type Bucket = Int where 0 <= it < bucket_count

// `last` is the last number that needed plain bits. Repeating it, as a fixed size or a steady step
// does, needs none. Most models never see a number above 6, so `second` waits for one.
pub type Magnitudes { first: Odds = Odds(), second: Box<[Odds; 8]>? = none, last: Magnitude = 0 }

pub fn Magnitudes.new() -> Magnitudes { Magnitudes {} }

inline fn Magnitudes.second_odds(edit self, group: Int) -> edit Odds {
  if @second is none { @add_second() }
  edit second = @second else panic("it was just added")
  second[group]
}

fn Magnitudes.add_second(edit self) { @second = Box.of([Odds(); 8]) }

pub inline fn Magnitudes.write(edit self, edit writer: Writer, n: Magnitude) {
  if n < same_as_last { return writer.symbol(edit @first, n) }
  if n == @last { return writer.symbol(edit @first, same_as_last) }

  bucket = bucket_of(n)
  writer.symbol(edit @first, first_group + (bucket >> 4))
  writer.symbol(edit @second_odds(bucket >> 4), bucket & 15)
  if bucket < first_quarter { return }

  span = spans[bucket]
  var rest = u64.wrap(n - span.start), bits = span.bits
  if bits > 32 {
    writer.bits(rest & 0xffff_ffff, 32)
    (rest, bits) = (rest >> 32, bits - 32)
  }

  writer.bits(rest, bits)
  @last = n
}

pub inline fn Magnitudes.read(edit self, edit reader: Reader) -> Magnitude fails DecodeError {
  claim never panics
  claim terminates

  first = reader.symbol(edit @first)
  if first < same_as_last { return first }
  if first == same_as_last { return @last }

  group = first - first_group
  bucket = group * 16 + reader.symbol(edit @second_odds(group))
  if bucket < first_quarter { return bucket + same_as_last }

  span = spans.get(bucket) else fail :malformed
  rest = if span.bits > 32 {
    low = reader.bits(32)
    low | (reader.bits(span.bits - 32) <<% 32)
  } else {
    reader.bits(span.bits)
  }

  @last = span.start + Int(rest)
  @last
}

// The 2^bits numbers from `start` on.
data Span { start: Magnitude, bits: Int }
  where 0 <= bits < 63 and start + (1 << bits) - 1 <= Int.max_value()

const spans = List.filled_by(bucket_count, bucket => span_of(bucket))

inline fn bucket_of(n: Magnitude) -> Bucket {
  require n >= same_as_last

  // Its place in the bucket fits the bits that a reader takes.
  claim never panics
  claim spans[result].start <= n < spans[result].start + (1 << spans[result].bits)

  top = u64(n).bit_width() - 1
  if n < 32 {
    n - same_as_last
  } else if top < 19 {
    first_quarter + 4 * (top - 5) + ((n >> (top - 2)) & 3)
  } else {
    first_doubling + top - 19
  }
}

fn span_of(bucket: Bucket) -> Span {
  if bucket < first_quarter { return Span { start: bucket + same_as_last, bits: 0 } }
  if bucket < first_doubling {
    bits = (bucket - first_quarter) / 4 + 3
    return Span { start: (4 + (bucket - first_quarter) % 4) << bits, bits }
  }

  bits = bucket - first_doubling + 19
  Span { start: 1 << bits, bits }
}

pub inline fn Magnitudes.prefetch(self) { @first.prefetch() }

// Two groups share each cache line.
pub inline fn Magnitudes.prefetch_second(self) {
  second = @second else return
  for group in 0..8 by 2 {
    if @first.is_likely(first_group + group, first_group + group + 2) { second[group].prefetch() }
  }
}
