// Adds a shape whose members all have the path 1, and returns its keys as the table has them.
fn Shapes.learn(edit self, keys: [Str]) -> List<Text> {
  _ = @prediction(0, no_parent)
  expect @add_shape(0)
  for key in keys { expect @add_member(0, Snippet.of(key), 1) }
  shape = @get(0, @count(0) - 1)
  List.filled_by(shape.end - shape.start, i => @key(shape.start + u32(i)))
}

test "members with one path and one key share its text" {
  var shapes = Shapes(10_000)
  key = each("", "id", "a rather long key")
  for _ in 0..5 {
    expect shapes.learn([key, key]).all(learned => learned == key)
  }

  expect shapes.keys.size == key.size + padding.size
}

test "members that share a path keep their own keys" {
  keys = ["a", "a\0", "b", "", "é", "a long key, the first", "a long key, the other", "a"]
  var shapes = Shapes(10_000)
  expect shapes.learn(keys).join("|") == keys.join("|")
}
