// The events that an encoder holds for its next frame.

import ./events { Event }

internal type Kind =
  | begin_object
  | key
  | end_object
  | begin_array
  | end_array
  | string
  | number
  | is_true
  | is_false
  | null

// `start..end` is where a key's, a string's or a number's text is.
internal data Token { kind: Kind, start: u32 = 0, end: u32 = 0 }

internal type Tape { internal readonly tokens: List<Token> = [], texts: Text = "" }

internal fn Tape.new() -> Tape { Tape {} }

internal fn Tape.weight(self) -> Int { @tokens.size + @texts.size }

internal inline fn Tape.text(self, token: Token) -> Str { @texts[token.start..token.end] }

internal inline fn Tape.add(edit self, event: Event) {
  match event {
    :begin_object => @tokens.push(Token { kind: :begin_object })
    :begin_array => @tokens.push(Token { kind: :begin_array })
    :end_object => @tokens.push(Token { kind: :end_object })
    :end_array => @tokens.push(Token { kind: :end_array })
    :key(text) => @add_text(:key, text)
    :string(text) => @add_text(:string, text)
    :number(text) => @add_text(:number, text)
    :bool(is_true) => @tokens.push(Token { kind: if is_true { :is_true } else { :is_false } })
    :null => @tokens.push(Token { kind: :null })
  }
}

inline fn Tape.add_text(edit self, kind: Kind, text: Str) {
  start = u32(@texts.size)
  @texts.add(text)
  @tokens.push(Token { kind, start, end: u32(@texts.size) })
}

internal fn Tape.clear(edit self) {
  @tokens.clear()
  @texts.clear()
}
