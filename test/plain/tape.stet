// The events that an encoder holds for its next frame. An object's shape is written before its
// values, but isn't known until its last key has come.

import /events { Event }

internal type Kind =
  | begin_object
  | key
  | end_object
  | begin_array
  | end_array
  | string
  | number
  | is_true
  | is_false
  | null

// `start..end` is where a key's, a string's or a number's text is. For the beginning of an object
// or an array, `end` is the index of the token that closes it, or 0 if that hasn't come.
internal data Token { kind: Kind, start: u32 = 0, end: u32 = 0 }

// `unclosed` has the index of each beginning whose end hasn't come.
internal type Tape {
  internal readonly tokens: List<Token> = [],
  texts: Text = "",
  unclosed: List<Size> = [],
}

internal fn Tape.new() -> Tape { Tape {} }

internal fn Tape.weight(self) -> Int { @tokens.size + @texts.size }

internal inline fn Tape.text(self, token: Token) -> Str { @texts[token.start..token.end] }

internal inline fn Tape.add(edit self, event: Event) {
  match event {
    :begin_object => @open(:begin_object)
    :begin_array => @open(:begin_array)
    :end_object => @close(:end_object)
    :end_array => @close(:end_array)
    :key(text) => @add_text(:key, text)
    :string(text) => @add_text(:string, text)
    :number(text) => @add_text(:number, text)
    :bool(is_true) => @tokens.push(Token { kind: if is_true { :is_true } else { :is_false } })
    :null => @tokens.push(Token { kind: :null })
  }
}

inline fn Tape.open(edit self, kind: Kind) {
  @unclosed.push(@tokens.size)
  @tokens.push(Token { kind })
}

// The container may have begun in an earlier frame.
inline fn Tape.close(edit self, kind: Kind) {
  if @unclosed.pop() is some(beginning) { @tokens[beginning].end = u32(@tokens.size) }
  @tokens.push(Token { kind })
}

inline fn Tape.add_text(edit self, kind: Kind, text: Str) {
  start = u32(@texts.size)
  @texts.add(text)
  @tokens.push(Token { kind, start, end: u32(@texts.size) })
}

internal fn Tape.clear(edit self) {
  @tokens.clear()
  @texts.clear()
  @unclosed.clear()
}

internal fn Tape.is_closed(self, beginning: Size) -> Bool { @tokens[beginning].end > 0 }

// The keys of the object that begins at `object`, which has to be closed.
internal inline fn Tape.keys(self, object: Size) -> Keys {
  Keys { tokens: @tokens[..@tokens[object].end], texts: @texts, at: object + 1 }
}

internal type Keys { tokens: [Token], texts: Str, at: Int }

pub Keys is Iterator {
  inline fn next(edit self) -> Str? {
    key = try @tokens.get(@at)
    value = @tokens[@at + 1]
    @at = if value.kind is :begin_object | :begin_array { Int(value.end) + 1 } else { @at + 2 }
    @texts[key.start..key.end]
  }
}
