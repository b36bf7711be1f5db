import ./tree { no_keys }

fn layout_of(edit tree: Tree, keys: [Str]) -> Layout {
  var layout = no_keys
  for key in keys { layout = tree.with_key(layout, key) }
  layout
}

test "a hint remembers a position for each of several layouts" {
  var tree = Tree.new(), hint = Hint("x")
  second = layout_of(edit tree, ["a", "x"])
  third = layout_of(edit tree, ["b", "c", "x"])
  expect position(edit hint, tree, second) == 1 and position(edit hint, tree, third) == 2
  expect hint.guesses[second.chain] == 1 and hint.guesses[third.chain] == 2
}

test "no guess changes the answer" {
  var tree = Tree.new()
  long = layout_of(edit tree, ["a", "b", "x", "xx"])
  short = layout_of(edit tree, ["a", "b"])
  var hint = Hint { key: "x", guesses: [each(0, 1, 2, 3, 4, 65_535); guess_count] }
  expect position(edit hint, tree, no_keys) is none and position(edit hint, tree, short) is none
  expect position(edit hint, tree, long) == 2
}
