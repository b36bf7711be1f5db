import ./tree { layout_of, no_keys }

test "one guess serves several layouts" {
  var tree = Tree.new(), hint = Hint("x")
  second = layout_of(edit tree, ["a", "x"])
  third = layout_of(edit tree, ["b", "c", "x"])
  expect position(edit hint, tree, second) == 1 and position(edit hint, tree, third) == 2
  expect tree.dictionary.text(hint.guess) == "x"
}

test "no guess changes the answer" {
  var tree = Tree.new()
  long = layout_of(edit tree, ["a", "b", "x", "xx"])
  short = layout_of(edit tree, ["a", "b"])
  var hint = Hint { ..Hint("x"), guess: each(0, 1, 2, 3, 4, 65_535, u32.max_value()) }
  expect position(edit hint, tree, no_keys) is none and position(edit hint, tree, short) is none
  expect position(edit hint, tree, long) == 2
}
