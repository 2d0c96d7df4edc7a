test "each route has a path of its own, and keeps it" {
  var paths = Paths(100)
  user = paths.member(root, "user")
  items = paths.follow(root, :items)
  ids = [root, user, items].map(parent => paths.member(parent, "id"))
  expect Set.of(ids + [root, user, items]).size == 6
  expect paths.member(root, "user") == user and paths.follow(root, :items) == items
}

test "a full table stops growing, and shares paths by their key" {
  var paths = Paths(10), deepest = root
  first = paths.member(root, "first")
  for i in 0..2000 {
    member = paths.member(deepest, "key {i}")
    deepest = paths.follow(member, :items)
  }

  expect paths.models.size <= 10 + shared_count and paths.members.size < 10
  expect paths.member(root, "first") == first
  late = paths.member(root, "late")
  expect paths.member(deepest, "late") == late and paths.member(root, "later") != late
}
