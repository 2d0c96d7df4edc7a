// The events that an encoder holds back, and the rule for when they're written.
//
// A tape is written as a frame when it's full. But if it fills inside a document, and has events
// from before that too, it *waits* until the document ends, so that a small document can be
// abandoned wherever it falls. A document that fills a tape by itself is too large to wait for.
//
// Throughout, `depth` is how many containers the document in hand has open.

import ./encoder { EventWriter }
import ./errors { EncodeError }
import ./tape { Contents, Kind, Tape }

// New events go on `tape`. `waiting` is empty unless a full one is waiting.
internal type Backlog { internal tape: Tape, waiting: Tape }
  claim @waiting.is_clear() or @waiting.open_count > 0

// Whether `tape` only has the document's containers open, and lacks its first if a tape waits.
internal spec fn Backlog.fits(self, depth: Int) -> Bool {
  @tape.open_count <= depth and (not @is_waiting() or @tape.open_count < depth)
}

internal spec fn Backlog.is_empty(self) -> Bool { @tape.tokens.is_empty() and @waiting.is_clear() }

// Whether none of the document in hand has been written, or there's no such document.
internal spec fn Backlog.can_abandon(self, depth: Size) -> Bool {
  @is_waiting() or @tape.has_all_open(depth)
}

// The events from before the document in hand.
internal spec fn Backlog.earlier_events(self) -> Contents {
  if @is_waiting() { @waiting.before_open() } else { @tape.before_open() }
}

internal fn Backlog.new(frame_weight: Size) -> Backlog {
  Backlog { tape: Tape(frame_weight), waiting: Tape(frame_weight) }
}

inline fn Backlog.is_waiting(self) -> Bool { @waiting.tokens.size > 0 }

// Adds the end of a container. If that ends the document, a tape that was waiting is written.
internal inline fn Backlog.close(
  edit self,
  kind: Kind,
  depth: Size,
  edit events: EventWriter,
  edit out: List<u8>,
) {
  proved require events.is_sound(), events.has_paid_for_shapes(), @tape.has_room()
  claim events.is_sound(), events.has_paid_for_shapes()

  @tape.close(kind)
  if depth == 0 and @is_waiting() { @end_wait(edit events, edit out) }
}

// Call this after each event. If the tape is full, it's either written or made to wait.
internal inline fn Backlog.write_or_wait(
  edit self,
  depth: Size,
  edit events: EventWriter,
  edit out: List<u8>,
) {
  proved require events.is_sound(), events.has_paid_for_shapes()
  claim events.is_sound(), events.has_paid_for_shapes()

  if not @tape.is_full() { return }
  if @tape.has_all_open(depth) and @tape.has_events_before_open() {
    swap(edit @tape, edit @waiting)
  } else {
    @write_all(edit events, edit out)
  }
}

// Writes each tape that has any events.
internal fn Backlog.write_all(edit self, edit events: EventWriter, edit out: List<u8>) {
  proved require events.is_sound(), events.has_paid_for_shapes()
  claim events.is_sound(), events.has_paid_for_shapes(), @is_empty()
  claim if old @tape.tokens.is_empty() { identical(@tape, old @tape) } else { @tape.has_room() }

  if @is_waiting() { @end_wait(edit events, edit out) }
  if @tape.tokens.size > 0 { events.write_frame(:events, edit @tape, edit out) }
}

fn Backlog.end_wait(edit self, edit events: EventWriter, edit out: List<u8>) {
  proved require events.is_sound(), events.has_paid_for_shapes()
  claim events.is_sound(), events.has_paid_for_shapes()
  claim @waiting.is_clear(), identical(@tape, old @tape)

  events.write_frame(:events, edit @waiting, edit out)

  // If the two took turns, both would grow to the size of a frame.
  @tape.trade_memory(edit @waiting)
}

// Goes back to just before the document in hand.
internal fn Backlog.abandon(edit self, depth: Size) fails EncodeError {
  proved require depth > 0
  claim never panics
  claim succeeds == (old self).can_abandon(depth), @earlier_events() == (old self).earlier_events()
  claim if succeeds { @fits(0) and @tape.has_room() } else { identical(self, old self) }

  if @is_waiting() {
    @tape.clear()
    swap(edit @tape, edit @waiting)
  } else if not @tape.has_all_open(depth) {
    fail :partly_written
  }

  @tape.drop_open()
}
