// The events that an encoder holds for its next frame. An object's shape is written before its
// values, but isn't known until its last key has come.

import ./model/snippet { Snippet, head_size }
import ./model/speller { max_piece_size }

// The first three are in the order of their Ops.
internal type Kind =
  | null
  | is_false
  | is_true
  | begin_object
  | key
  | end_object
  | begin_array
  | end_array
  | string
  | number

// A tape is full once its tokens and their bytes add up to its capacity. With no more than this,
// its positions fit in 16 bits.
const max_weight = 1 << 16

// A key, a string or a number has the fields of a Snippet. The beginning of an object or an array
// has an `extent`, which counts the tokens up to the one that closes it, or is 0 if that hasn't
// come. Its `start` is the beginning of the container that it's in.
internal data Token { kind: Kind, head: u64 = 0, size: u16 = 0, start: u16 = 0, extent: u16 = 0 }

// How much a tape held at some point.
data Mark { token_count: Size = 0, text_size: Size = 0, room: Int = 0 }

// `texts` has those that don't fit in a token. `open_count` containers have begun on the tape and
// not ended. The first of them begins at `outermost`, and the last at `innermost`.
internal type Tape {
  capacity: Size,
  room: Int,
  internal readonly tokens: List<Token> = [],
  texts: List<u8> = [],
  internal readonly open_count: Int = 0,
  outermost: Mark = Mark {},
  innermost: u16 = 0,
  beginnings: ProofOnly<List<Size>> = proof_only([]),
}
  claim @capacity <= max_weight, @weight() <= @capacity - @room
  claim @tokens.size <= max_weight, @texts.size < max_weight + max_piece_size
  claim every token in @tokens {
    token.size <= head_size or token.start + token.size <= @texts.size
  }
  claim every at, token in @tokens { at + token.extent < @tokens.size }
  // The open containers are linked from the innermost out.
  claim @open_count == @beginnings.size <= @tokens.size,
    every at in @beginnings { at < @tokens.size }
  claim @open_count == 0 or @beginnings[@open_count - 1] == @innermost
  claim every depth in 1..@beginnings.size {
    @tokens[@beginnings[depth]].start == @beginnings[depth - 1]
  }
  claim @room >= -2 * max_weight
  // What comes before the outermost open container would be a good tape by itself.
  claim if @open_count > 0 {
    Mark { token_count, text_size, room } = @outermost
    token_count == @beginnings[0]
      and text_size <= @texts.size
      and token_count + text_size <= @capacity - room < max_weight
      and (every at in @beginnings { at >= token_count })
      and every at in 0..token_count {
        token = @tokens[at]
        at + token.extent < token_count
          and (token.size <= head_size or token.start + token.size <= text_size)
      }
  }

// All of a tape that decides what's written, and when, if no container is open on it.
internal spec data Contents { tokens: [Token], texts: [u8], capacity: Int, room: Int }

// What it had just before its outermost open container, or all that it has if there's none.
internal spec fn Tape.before_open(self) -> Contents {
  if @open_count == 0 {
    return Contents { tokens: @tokens, texts: @texts, capacity: @capacity, room: @room }
  }

  Contents {
    tokens: @tokens[..@outermost.token_count],
    texts: @texts[..@outermost.text_size],
    capacity: @capacity,
    room: @outermost.room,
  }
}

spec fn Tape.weight(self) -> Int { @tokens.size + @texts.size }

// Whether the next token's place, and that of its text, would fit in 16 bits.
internal spec fn Tape.has_room(self) -> Bool { @capacity - @room < max_weight }

internal spec fn Tape.is_clear(self) -> Bool {
  @tokens.is_empty() and @texts.is_empty() and @room == @capacity
}

internal fn Tape.new(capacity: Size) -> Tape {
  require capacity <= max_weight
  claim result.has_room(), result.is_clear()

  Tape { capacity, room: capacity }
}

internal inline fn Tape.is_full(self) -> Bool {
  claim result or @has_room()

  @room <= 0
}

internal inline fn Tape.text(self, at: Size) -> Snippet {
  require at < @tokens.size
  claim never panics
  claim result.is_whole(), result.size < 1 << 16

  Snippet {
    head: @tokens[at].head,
    size: @tokens[at].size,
    start: @tokens[at].start,
    texts: @texts,
  }
}

internal inline fn Tape.add(edit self, kind: Kind) {
  proved require @has_room()
  claim never panics
  claim @tokens == old @tokens + [Token { kind }]
  claim if old @open_count > 0 { @before_open() == (old self).before_open() }

  @room -= 1
  @tokens.push(Token { kind })
}

internal inline fn Tape.add_text(edit self, kind: Kind, text: [u8]) {
  proved require @has_room(), text.size <= max_piece_size
  claim never panics

  // The new token has just this text, and the others keep theirs.
  claim @tokens.size == old @tokens.size + 1, @tokens[..old @tokens.size] == old @tokens
  claim @tokens[old @tokens.size].kind == kind, @text(old @tokens.size).bytes() == text
  claim (old @texts).is_prefix_of(@texts), @room == old @room - 1 - text.size
  claim if old @open_count > 0 { @before_open() == (old self).before_open() }

  @room -= 1 + text.size
  if text.size <= head_size {
    return @tokens.push(Token { kind, head: text.load_le64_padded(), size: u16(text.size) })
  }

  start = u16(@texts.size)
  @tokens.push(Token { kind, head: text.load_le64(0), size: u16(text.size), start })
  @texts.extend(text)
}

internal inline fn Tape.open(edit self, kind: Kind) {
  proved require @has_room()
  claim never panics
  claim @innermost == old @tokens.size, @before_open() == (old self).before_open()

  if @open_count == 0 {
    @outermost = Mark { token_count: @tokens.size, text_size: @texts.size, room: @room }
  }

  @beginnings = proof_only(@beginnings + [@tokens.size])
  start = replace(edit @innermost, u16(@tokens.size))
  @open_count += 1
  @room -= 1
  @tokens.push(Token { kind, start })
}

// The container may have begun in an earlier frame.
internal inline fn Tape.close(edit self, kind: Kind) {
  proved require @has_room()
  claim never panics
  claim if old @open_count > 0 {
    old @innermost + @tokens[old @innermost].extent == old @tokens.size
  }

  claim if @open_count > 0 { @before_open() == (old self).before_open() }

  if @open_count > 0 {
    extent = u16(@tokens.size - @innermost)
    edit beginning = @tokens[@innermost]
    beginning.extent = extent
    @innermost = beginning.start
    @open_count -= 1
    @beginnings = proof_only(@beginnings[..@open_count])
  }

  @room -= 1
  @tokens.push(Token { kind })
}

// Whether it has the beginning of each of a document's `depth` open containers.
internal fn Tape.has_all_open(self, depth: Size) -> Bool { @open_count == depth }

// Whether a container is open, and the outermost one isn't the tape's first event.
internal fn Tape.has_events_before_open(self) -> Bool {
  @open_count > 0 and @outermost.token_count > 0
}

// Goes back to just before the outermost open container.
internal fn Tape.drop_open(edit self) {
  proved require @open_count > 0
  claim never panics
  claim @open_count == 0, @before_open() == (old self).before_open(), @has_room()

  @tokens.truncate(@outermost.token_count)
  @texts.truncate(@outermost.text_size)
  @room = @outermost.room
  @open_count = 0
  @beginnings = proof_only([])
}

internal fn Tape.clear(edit self) {
  claim @has_room(), @is_clear()

  @tokens.clear()
  @texts.clear()
  @room = @capacity
  @open_count = 0
  @beginnings = proof_only([])
}

// Moves its events into the memory of an empty tape, which gets its own.
internal fn Tape.trade_memory(edit self, edit empty: Tape) {
  proved require empty.is_clear()
  claim never panics
  claim identical(self, old self), identical(empty, old empty)

  swap(edit @tokens, edit empty.tokens)
  swap(edit @texts, edit empty.texts)
  @tokens.extend(empty.tokens)
  @texts.extend(empty.texts)
  empty.tokens.clear()
  empty.texts.clear()
}

internal inline fn Tape.is_closed(self, beginning: Size) -> Bool { @tokens[beginning].extent > 0 }

// The positions of the keys of the object that begins at `object`, or none if it isn't closed.
internal inline fn Tape.keys(self, object: Size) -> Keys {
  Keys { tokens: @tokens[..object + @tokens[object].extent], at: object + 1 }
}

internal type Keys { tokens: [Token], internal readonly at: Int }

pub Keys is Iterator {
  inline fn next(edit self) -> Size? {
    key = @at
    if key + 1 >= @tokens.size { return none }
    @at = key + 2 + @tokens[key + 1].extent
    key
  }
}

// Fetches room for a short document.
internal fn Tape.prefetch(self) {
  for at in 0..24 by 4 { @tokens.prefetch(at) }
  @texts.prefetch(0)
}
