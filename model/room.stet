// A full list doubles, so a large one could take nearly twice the memory that it needs. These have
// it grow by one step at a time instead, once it's larger than a step.

const byte_step = 64 << 10

// Call this before adding `more` items. A step should be about as large as `byte_step`.
pub inline fn make_room<T>(edit items: List<T>, more: Size, step: Size = byte_step) {
  proved require step > 0
  claim never panics
  claim terminates
  claim identical(items, old items)

  if items.size + more > step {
    items.reserve_exact((items.size + more).round_up(step) - items.size)
  }
}

// A text's room can only be set by checking all of it again, so this waits for a step's end. It
// relies on a text that was copied having been given to `round_text_room`.
pub inline fn make_text_room(edit text: Text, more: Size) {
  claim never panics
  claim terminates
  claim text == old text

  if text.size + more > text.size.round_up(byte_step) { round_text_room(edit text, more) }
}

pub fn round_text_room(edit text: Text, more: Size = 0) {
  claim never panics
  claim terminates
  claim text == old text

  if text.size + more <= byte_step { return }
  var bytes = replace(edit text, "").into_bytes()
  make_room(edit bytes, more)
  text = bytes.into_text() else never
}
