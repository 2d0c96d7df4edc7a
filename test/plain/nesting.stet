// The order in which events may come.

import /errors { EncodeError }
import /events { Event, Limits }

// What can come next: any value at the top, a value or the end of an array, a key or the end of an
// object, or the value of the key before.
type Due = document | item | key | member_value

// `outer` has what will be due when each open container ends.
internal type Nesting { limits: Limits, due: Due = :document, outer: List<Due> = [] }

internal fn Nesting.new(limits: Limits) -> Nesting { Nesting { limits } }

internal fn Nesting.is_between_documents(self) -> Bool { @due is :document }

// Moves past an event, if it's allowed here.
internal inline fn Nesting.accept(edit self, event: Event) fails EncodeError {
  match event {
    :key(text) => {
      if @due is not :key { fail :misplaced_event }
      check_size(text, @limits)
      @due = :member_value
    }
    :end_object | :end_array => {
      if @due != if event is :end_object { Due.key } else { :item } { fail :misplaced_event }
      @due = @outer.pop() else panic("a container is open")
    }
    :begin_object | :begin_array => {
      after = @due.after_value()
      if @outer.size == @limits.max_depth { fail :too_deep }
      @outer.push(after)
      @due = if event is :begin_object { :key } else { :item }
    }
    :string(text) | :number(text) => {
      after = @due.after_value()
      check_size(text, @limits)
      @due = after
    }
    :bool(_) | :null => @due = @due.after_value()
  }
}

fn Due.after_value(self) -> Due fails EncodeError {
  match self {
    :key => fail :misplaced_event
    :member_value => :key
    :document | :item => self
  }
}

fn check_size(text: Str, limits: Limits) fails EncodeError {
  if text.size > limits.max_text_size { fail :text_too_long }
}
