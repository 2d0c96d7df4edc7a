test "each route has a path of its own, and keeps it" {
  var paths = Paths(100, 0)
  user = paths.member(root, hash_key("user"))
  items = paths.follow(root, :items)
  ids = [root, user, items].map(parent => paths.member(parent, hash_key("id")))
  expect Set.of(ids + [root, user, items]).size == 6
  expect paths.member(root, hash_key("user")) == user and paths.follow(root, :items) == items
}

test "a full table stops growing, and shares paths by their key" {
  var paths = Paths(10, 0), deepest = root
  first = paths.member(root, hash_key("first"))
  for i in 0..2000 {
    member = paths.member(deepest, hash_key("key {i}"))
    deepest = paths.follow(member, :items)
  }

  expect paths.models.size <= 10 + shared_count and paths.members.size < 10
  expect paths.member(root, hash_key("first")) == first
  late = paths.member(root, hash_key("late"))
  expect paths.member(deepest, hash_key("late")) == late
    and paths.member(root, hash_key("later")) != late
}

test "the string tables are emptied when they've used their room" {
  var paths = Paths(10, 3 * bytes_to_keep("abc"))
  items = paths.follow(root, :items)
  for text in ["abc", "def", "ghi"] { paths.remember(root, text, false) }
  expect paths.models[root].strings.size() == 3
  paths.remember(items, "jkl", false)
  expect paths.models.map(model => model.strings.size()) == [0, 1]
}
