import ../coding/versions { current_rules }

test "each route has a path of its own, and keeps it" {
  var paths = Paths<u8>.new(100, 0, current_rules)
  user = paths.member(root, hash_key("user"), false)
  items = paths.follow(root, :items)
  ids = [root, user, items].map(parent => paths.member(parent, hash_key("id"), false))
  expect Set.of(ids + [root, user, items]).size == 6
  expect paths.member(root, hash_key("user"), false) == user and paths.follow(root, :items) == items
}

test "a full table stops growing, and shares paths by their key" {
  var paths = Paths<u8>.new(10, 0, current_rules), deepest = root
  first = paths.member(root, hash_key("first"), false)
  for i in 0..2000 {
    member = paths.member(deepest, hash_key("key {i}"), false)
    deepest = paths.follow(member, :items)
  }

  expect paths.models.size <= 10 + shared_count and paths.members.size <= 10 * members_per_path
  expect paths.member(root, hash_key("first"), false) == first
  late = paths.member(root, hash_key("late"), true)
  expect paths.member(deepest, hash_key("late"), true) == late
    and paths.member(root, hash_key("later"), true) != late
}

test "a crowded path only takes keys that recur" {
  var paths = Paths<u8>.new(1000, 0, current_rules)
  members = List.filled_by(100, i => paths.member(root, hash_key("user {i}"), false))
  expect Set.of(members).size == max_unproven_members + 1
  expect members[99] == paths.follow(root, :stray_keys)

  promoted = paths.member(root, hash_key("user 99"), true)
  expect not members.has(promoted) and paths.member(root, hash_key("user 99"), false) == promoted
}

test "a member that has to share a path is still known, as a wide shape needs" {
  var paths = Paths<u8>.new(10, 0, current_rules)
  keys = List.filled_by(60, i => hash_key("field {i}"))
  for key in keys { _ = paths.member(root, key, true) }
  expect keys.all(key => paths.has_member(root, key))
}

test "a key's entry only remembers its member if its table is one path's own" {
  var paths = Paths<u8>.new(each(1, 10), 1000, current_rules)
  keys = paths.follow(root, :keys)
  paths.models[keys].strings.add(0, 0, 2, false)
  member = paths.recalled_member(root, keys, hash_key("id"))
  expect member == paths.member(root, hash_key("id"), true)
  expect paths.models[keys].strings.last_member()
    == (if paths.capacity > 1 { member } else { none })
  expect paths.models[keys].strings.successor() == 0
}
