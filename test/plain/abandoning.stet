// Abandons a document by going back to a copy of the plain encoder from before it began.

import /errors { EncodeError }
import /events { Event }
import ./encoder { Encoder }

// `before` is that copy, until any of the document has been let out. `held` is the one frame that
// may wait for the document's end.
pub type AbandoningEncoder { now: Encoder, before: Encoder? = none, held: List<u8> = [] }

pub fn AbandoningEncoder.new(take now: Encoder) -> AbandoningEncoder { AbandoningEncoder { now } }

pub fn AbandoningEncoder.is_between_documents(self) -> Bool { @now.is_between_documents() }

pub fn AbandoningEncoder.add(edit self, event: Event, edit out: List<u8>) fails EncodeError {
  if @is_between_documents() and event is :begin_object | :begin_array { @before = @now }
  can_wait = @held.is_empty()
    and (@before is some(before) and before.has_unwritten_events())
    and not (event.text() is some(text) and @now.is_long(text))

  held_size = @held.size
  @now.add(event, edit @held)
  if @is_between_documents() or (@held.size > held_size and not can_wait) { @let_out(edit out) }
}

pub fn AbandoningEncoder.flush(edit self, edit out: List<u8>) {
  @now.flush(edit @held)
  @let_out(edit out)
}

pub fn AbandoningEncoder.finish(edit self, edit out: List<u8>) fails EncodeError {
  @now.finish(edit out)
}

// The stream mustn't have ended.
pub fn AbandoningEncoder.abandon(edit self) fails EncodeError {
  if @is_between_documents() { return }
  @now = @before.take() else fail :partly_written
  @held.clear()
}

fn AbandoningEncoder.let_out(edit self, edit out: List<u8>) {
  out.extend(@held)
  @held.clear()
  @before = none
}
