// An encoder's view of a key, a string or a number. Most are short enough to be one machine word,
// and are then compared, hashed and parsed with no loop. In the code's own names, *short*
// and *long* only ever say which side of that size a text is on.

import ./hashing { long_fingerprint, short_fingerprint }

pub const head_size = 8

// `head` is the text's first bytes, lowest first and padded with zeros. If the text is longer than
// that, all of it is in `texts` from `start` on.
pub data Snippet { head: u64, size: Size, start: Size, texts: [u8] }

// Whether all of its bytes are there.
pub spec fn Snippet.is_whole(self) -> Bool { @size <= head_size or @start + @size <= @texts.size }

// The text that it stands for.
pub spec fn Snippet.bytes(self) -> [u8] {
  require @is_whole()

  if @size <= head_size { @head.le_bytes()[..@size] } else { @texts[@start..@start + @size] }
}

pub inline fn Snippet.of(text: [u8]) -> Snippet {
  claim result.is_whole(), result.size == text.size, result.bytes() == text

  Snippet { head: text.load_le64_padded(), size: text.size, start: 0, texts: text }
}

pub inline fn Snippet.is_short(self) -> Bool { @size <= head_size }

// The bytes of a text that isn't short.
pub inline fn Snippet.long_bytes(self) -> [u8] { @texts[@start..@start + @size] }

pub inline fn Snippet.with_bytes(self, use: fn([u8])) {
  head = @head.le_bytes()
  use(if @is_short() { head[..@size] } else { @long_bytes() })
}

// Short texts of one size are equal just if their fingerprints are.
pub inline fn Snippet.fingerprint(self) -> u64 {
  proved require @is_whole()
  claim never panics
  claim terminates

  if @is_short() { short_fingerprint(@size, @head) } else { long_fingerprint(@long_bytes()) }
}

// Whether `bytes` begins with this text, which can't be short.
pub inline fn Snippet.is_long_prefix_of(self, bytes: [u8]) -> Bool {
  claim if result and @size > head_size { @texts[@start..@start + @size] == bytes[..@size] }

  text = @long_bytes()
  other = bytes[..text.size]
  var difference = text.load_le64(text.size - 8) ^ other.load_le64(text.size - 8)
  spec last = text.size - 8
  for at in 0..text.size - 8 by 8 {
    invariant if difference == 0 {
      every i in 0..text.size { at <= i < last or text[i] == other[i] }
    }

    // Words with no difference have the same eight bytes.
    proof words_are_equal(text, other, at)
    difference |= text.load_le64(at) ^ other.load_le64(at)
  }

  difference == 0
}

// Whether `bytes` has this text at `start`. It needs eight bytes there, however short the text is.
pub inline fn Snippet.is_at(self, bytes: [u8], start: Size) -> Bool {
  claim if result {
    @is_whole() and start + @size <= bytes.size and @bytes() == bytes[start..start + @size]
  }

  if not @is_short() { return @is_long_prefix_of(bytes[start..]) }
  bytes.load_le64(start) & low_bytes[@size] == @head
}

proof fn words_are_equal(a: [u8], b: [u8], at: Int) {
  require 0 <= at, at + 8 <= a.size, at + 8 <= b.size
  claim if a.load_le64(at) ^ b.load_le64(at) == 0 {
    every i in at..at + 8 { a[i] == b[i] }
  }

  prove every k in 0..8 { b[at + k] == b.load_le64(at).le_bytes()[k] }
}

// Masks that keep the first 0 to 8 bytes of a word.
pub const low_bytes: [u64; 9] = [
  0,
  0xff,
  0xffff,
  0xff_ffff,
  0xffff_ffff,
  0xff_ffff_ffff,
  0xffff_ffff_ffff,
  0xff_ffff_ffff_ffff,
  0xffff_ffff_ffff_ffff,
]
