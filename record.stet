// One record's keys and values. A record's methods take the tree that its layout is in.

import ./tree { Layout, Tree, no_keys }

pub type Record<V: Owned> { pub readonly layout: Layout, values: List<V> }

pub fn Record.new(capacity: Size) -> Record<V> {
  var values = List<V>()
  values.reserve_exact(capacity)
  Record { layout: no_keys, values }
}

pub fn Record.key_count(self) -> Size { @values.size }

pub fn Record.get(self, tree: Tree, key: Str) -> edit V? {
  @values[try tree.position(@layout, key)]
}

pub fn Record.set(edit self, edit tree: Tree, key: Str, take value: V) -> V? {
  // Most records repeat an earlier one's keys, and a key that's next on the chain has to be new.
  if tree.next_on_chain(@layout, key) is some(next) {
    @layout = next
  } else if tree.position(@layout, key) is some(at) {
    return replace(edit @values[at], value)
  } else {
    @layout = tree.with_key(@layout, key)
  }

  @values.push(value)
  none
}

pub fn Record.remove(edit self, edit tree: Tree, key: Str) -> V? {
  at = try tree.position(@layout, key)
  @layout = tree.without_key(@layout, at)
  @values.remove(at)
}

pub fn Record.each<V: Owned, E>(self, tree: Tree, visit: fn(Str, V) fails E) fails E {
  for at, value in @values { visit(tree.key_at(@layout, at), value) }
}
