import ./paths { root }

test "the string tables are emptied when they've used their room" {
  var paths = Paths<u8>.new(10, 3 * bytes_to_keep(3), :v2)
  items = paths.follow(root, :items)
  for i in 0..3 {
    expect paths.budget.can_afford(3)
    paths.budget.spend(3)
    paths.models[root].strings.add(0, 3 * i, 3, false)
  }

  expect paths.models[root].strings.entries.size == 3 and not paths.budget.can_afford(3)
  expect free_room(edit paths, 3) == 0
  paths.models[items].strings.add(0, 0, 3, false)
  expect paths.models.map(model => model.strings.entries.size) == [0, 1]
}
