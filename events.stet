// The events that make up a stream, and the order in which they may come.

import ./errors { EncodeError }

// A stream is any number of documents, each of which is one value. An object holds a key and then a
// value for each member. A number is its spelling, which can be any text.
pub type Event =
  | begin_object
  | key(Str)
  | end_object
  | begin_array
  | end_array
  | string(Str)
  | number(Str)
  | bool(Bool)
  | null

internal fn Event.text(self) -> Str? {
  if self is :key(text) | :string(text) | :number(text) { text } else { none }
}

// Returns the same kind of event with other text, or none if it's a kind that has no text.
internal fn Event.with_text(self, text: Str) -> Event? {
  from text

  match self {
    :key(_) => :key(text)
    :string(_) => :string(text)
    :number(_) => :number(text)
    else => none
  }
}

// These bound the only memory that the documents decide. An encoder refuses what a decoder with the
// same limits would, so give both ends the same ones.
pub data Limits {
  max_depth: Size = 10_000,        // How many objects and arrays can be open at once.
  max_text_size: Size = 64 << 20,  // The bytes in one key, string or number.
}

// What can come next: any value at the top, a value or the end of an array, a key or the end of an
// object, or the value of the key before.
type Due = document | item | key | member_value

// `outer` has what will be due when each open container ends.
internal type Nesting { limits: Limits, due: Due = :document, outer: List<Due> = [] }
  claim @outer.size <= @limits.max_depth
  claim (@due is :document) == (@outer.size == 0)
  claim every depth, due in @outer { (due is :document) == (depth == 0) }

// Whether the event can come next, and keeps to the limits.
internal spec fn Nesting.allows(self, event: Event) -> Bool {
  match event {
    :key(text) => @due is :key and text.size <= @limits.max_text_size
    :string(text) | :number(text) => @due is not :key and text.size <= @limits.max_text_size
    :bool(_) | :null => @due is not :key
    :begin_object | :begin_array => @due is not :key and @outer.size < @limits.max_depth
    :end_object => @due is :key
    :end_array => @due is :item
  }
}

internal spec fn Nesting.max_text_size(self) -> Int { @limits.max_text_size }

internal fn Nesting.new(limits: Limits) -> Nesting { Nesting { limits } }

internal fn Nesting.is_between_documents(self) -> Bool { @due is :document }

internal fn Nesting.depth(self) -> Size { @outer.size }

internal fn Nesting.leave_document(edit self) {
  @outer.clear()
  @due = :document
}

// Each of these moves past one kind of event, if it's allowed here.
internal inline fn Nesting.pass_key(edit self) fails EncodeError {
  claim if fails { identical(self, old self) }

  if @due is not :key { fail :misplaced_event }
  @due = :member_value
}

internal inline fn Nesting.pass_value(edit self) fails EncodeError {
  claim if fails { identical(self, old self) }

  @due = @due.after_value()
}

internal inline fn Nesting.open(edit self, is_object: Bool) fails EncodeError {
  claim if fails { identical(self, old self) }

  after = @due.after_value()
  if @outer.size == @limits.max_depth { fail :too_deep }
  @outer.push(after)
  @due = if is_object { :key } else { :item }
}

internal inline fn Nesting.close(edit self, is_object: Bool) fails EncodeError {
  claim if fails { identical(self, old self) }

  if @due != if is_object { Due.key } else { :item } { fail :misplaced_event }
  @due = @outer.pop() else never
}

// Moves past a key, a string or a number whose size may pass the limit.
internal fn Nesting.pass_text(edit self, is_key: Bool, size: Size) fails EncodeError {
  claim if fails { identical(self, old self) }

  if is_key != (@due is :key) { fail :misplaced_event }
  if size > @limits.max_text_size { fail :text_too_long }
  if is_key { @pass_key() } else { @pass_value() }
}

inline fn Due.after_value(self) -> Due fails EncodeError {
  if self is :key { fail :misplaced_event }
  if self is :member_value { :key } else { self }
}
