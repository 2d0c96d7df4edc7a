test "doubling a copy's room arrives at the largest size, or just past it" (size: u16, more: u16) {
  largest = Int(size) + more
  if size == 0 { return }
  var room = size + spare_room(size, largest), doublings = 1
  expect room < 2 * Int(size)
  while room < largest { (room, doublings) = (2 * room, 2 * doublings) }
  expect room < largest + doublings
}
