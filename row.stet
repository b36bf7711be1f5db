// The values of a record that shares a layout. Its methods take the tree that the layout is in.

import ./hints { Hint }
import ./table { Table, without_key }
import ./tree { Layout, Tree, no_keys }

pub type Row<V: Owned> { pub readonly layout: Layout, pub readonly removals: u16, values: List<V> }
  claim @values.size == @layout.size

pub fn Row.new(capacity: Size) -> Row<V> {
  var values = List<V>()
  values.reserve_exact(capacity)
  Row { layout: no_keys, removals: 0, values }
}

pub fn Row.get(self, tree: Tree, key: Str) -> edit V? { @values[try tree.position(@layout, key)] }

pub fn Row.get_hinted(self, tree: Tree, edit hint: Hint) -> edit V? {
  @values[try hints.position(edit hint, tree, @layout)]
}

pub fn Row.set(edit self, edit tree: Tree, key: Str, take value: V) -> V? {
  proved require tree.has(@layout)
  claim tree.has(@layout) and tree.keeps_layouts_of(old tree)
  claim identical(result, (old self).get(old tree, key))
  claim identical(@get(tree, key), some(old value))
  claim every other: Text {
    other == key or identical(@get(tree, other), (old self).get(old tree, other))
  }

  spec before = old tree.keys(@layout)
  claim tree.keys(@layout) == if before.has(key) { before } else { before + [key] }

  // Most records repeat an earlier one's keys, and a key that's next on the chain has to be new.
  if tree.next_on_chain(@layout, key) is some(next) {
    @layout = next
  } else if tree.position(@layout, key) is some(at) {
    return replace(edit @values[at], value)
  } else {
    @layout = tree.with_key(@layout, key)
  }

  @values.push(value)
  none
}

pub fn Row.remove(edit self, edit tree: Tree, key: Str) -> V? {
  proved require tree.has(@layout)
  claim tree.has(@layout) and tree.keeps_layouts_of(old tree)
  claim identical(result, (old self).get(old tree, key)) and @get(tree, key) is none
  claim every other: Text {
    other == key or identical(@get(tree, other), (old self).get(old tree, other))
  }

  claim tree.keys(@layout) == without_key(old tree.keys(@layout), key)

  at = try tree.position(@layout, key)
  @layout = tree.without_key(@layout, at)
  @removals += 1
  @values.remove(at)
}

pub fn Row.each<V: Owned, E>(self, tree: Tree, visit: fn(Str, V) fails E) fails E {
  for at, value in @values { visit(tree.key_at(@layout, at), value) }
}

pub fn Row.into_table(take self, tree: Tree) -> Table<V> {
  proved require tree.has(@layout)
  claim result.order == tree.keys(old @layout)
  claim every key: Text { identical(result.get(key), (old self).get(tree, key)) }

  Row { layout, values, .. } = take self
  var table = Table<V>.new()
  for at, value in take values {
    invariant table.order == tree.keys(layout)[..at]
    invariant every i in 0..at {
      identical(table.get(tree.keys(layout)[i]), some((old @values)[i]))
    }

    _ = table.set(tree.key_at(layout, at), value)
  }

  table
}
