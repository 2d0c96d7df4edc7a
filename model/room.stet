// A copy of a list has no spare room, and a full list doubles. So a primer's table that's nearly at
// its largest size would take twice that in a stream. These give a copy the room from which
// doubling arrives at `largest`.

pub fn round_room<T>(edit items: List<T>, largest: Size) {
  claim never panics
  claim terminates
  claim identical(items, old items)

  items.reserve_exact(spare_room(items.size, largest))
}

pub fn round_text_room(edit text: Text, largest: Size) {
  claim never panics
  claim terminates
  claim text == old text

  var roomy = ""
  roomy.reserve(text.size + spare_room(text.size, largest))
  roomy.add(text)
  text = roomy
}

fn spare_room(size: Size, largest: Size) -> Size {
  claim result <= largest

  if size == 0 or size > largest { return 0 }
  var room = largest
  while room > 1 and room.ceil_div(2) >= size {
    decreases room

    room = room.ceil_div(2)
  }

  room - size
}
