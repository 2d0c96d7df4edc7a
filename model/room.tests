import sim

test "a text that's been given room doesn't double, from any copy and by any steps" (
  start: u16,
  sizes: List<u16>,
) {
  var text = "é".repeat(byte_step + start)
  round_text_room(edit text)
  for size in sizes.first_items(10) {
    more = "x".repeat(size)
    asked = sim.bytes_allocated(() => make_text_room(edit text, size))
    expect sim.bytes_allocated(() => text.add(more)) == 0
    expect asked < text.size + byte_step
  }
}
