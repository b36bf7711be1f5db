pub fn layout_of(edit tree: Tree, keys: [Str]) -> Layout {
  var layout = no_keys
  for key in keys { layout = tree.with_key(layout, tree.key_id(key)) }
  layout
}

fn Tree.key_list(self, layout: Layout) -> List<Text> {
  List.filled_by(layout.size, at => "{@key_at(layout, at)}")
}

test "a key list and all of its prefixes take one chain" {
  var tree = Tree.new()
  long = layout_of(edit tree, ["id", "name", "city"])
  short = layout_of(edit tree, ["id", "name"])
  expect tree.chains.size == 1 and tree.layout_count() == 4
  expect tree.position(long, "city") == 2
  expect tree.position(short, "name") == 1 and tree.position(short, "city") is none
}

test "a different key forks a chain, and the fork is remembered" {
  var tree = Tree.new()
  city = layout_of(edit tree, ["id", "name", "city"])
  price = layout_of(edit tree, ["id", "price"])
  expect layout_of(edit tree, ["id", "price"]) == price and tree.chains.size == 2
  expect tree.key_list(price) == ["id", "price"] and tree.key_list(city) == ["id", "name", "city"]
  expect tree.position(price, "id") == 0 and tree.position(price, "name") is none
}

test "a fork's copy of its parent's keys isn't a second layout for them" {
  var tree = Tree.new()
  id = layout_of(edit tree, ["id"])
  _ = layout_of(edit tree, ["id", "name"])
  expect tree.without_key(layout_of(edit tree, ["id", "price"]), 1) == id
}

test "every list of up to four keys gets one layout, by adding keys or by removing them" {
  names = ["a", "b", "c", "d"]
  var lists: List<List<Str>> = [[]], at = 0
  while at < lists.size {
    for name in names {
      if not lists[at].has(name) { lists.push(lists[at] + [name]) }
    }

    at += 1
  }

  longest_first = each(false, true)
  if longest_first { lists.reverse() }

  var tree = Tree.new()
  for keys in lists {
    layout = layout_of(edit tree, keys)
    expect tree.key_list(layout).join(",") == keys.join(",")
    for removed in 0..keys.size {
      rest = keys.filter(key => key != keys[removed])
      expect tree.without_key(layout, removed) == layout_of(edit tree, rest)
    }
  }

  expect lists.size == 65 and tree.layout_count() == 65
}

fn Tree.keep_only(edit self, layouts: [Layout]) {
  var sizes = List.filled(@chain_limit(), u16(0))
  for layout in layouts { sizes[layout.chain] = max(sizes[layout.chain], layout.size) }
  @drop_unused(sizes)
}

test "a chain is only kept while it's used, and its number is used again" {
  var tree = Tree.new()
  _ = layout_of(edit tree, ["a"])
  middle = layout_of(edit tree, ["b", "c"])
  leaf = layout_of(edit tree, ["b", "d"])
  unused = layout_of(edit tree, ["b", "e"])
  tree.keep_only([leaf])
  expect tree.chain_count() == 2 and tree.layout_count() == 4
  expect layout_of(edit tree, ["b", "d"]) == leaf
    and layout_of(edit tree, ["b"]).chain == leaf.chain
  expect layout_of(edit tree, ["f"]).chain == unused.chain
    and layout_of(edit tree, ["g"]).chain == middle.chain
  expect tree.key_list(layout_of(edit tree, ["b", "e"])) == ["b", "e"]

  tree.keep_only([])
  expect tree.chain_count() == 1 and tree.layout_count() == 2
}

test "a sweep keeps the used layouts, and no more keys than theirs" (
  lists: List<(List<u8>, Bool)>,
) {
  var tree = Tree.new(), used = Map<Layout, List<Str>>()
  for (picks, is_used) in lists {
    var keys = List<Str>()
    for pick in picks { keys.push_unique(["a", "b", "c", "d"][pick % 4]) }
    layout = layout_of(edit tree, keys)
    if is_used { used[layout] = keys }
  }

  tree.keep_only(used.keys())
  expect tree.chains[1..].sum(chain => chain.keys.size) <= used.values().sum(keys => keys.size)
  for layout, keys in used { expect layout_of(edit tree, keys) == layout }
}
