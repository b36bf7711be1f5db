// The values of a record that shares a layout. Its methods take the tree that the layout is in.

import ./contents { without_key }
import ./dictionary { Digest }
import ./small_table { SmallTable }
import ./table { Table }
import ./tree { Layout, Tree }

pub type Row<V: Owned> { pub readonly layout: Layout, pub readonly removals: u16, values: List<V> }
  claim @values.size == @layout.size

pub fn Row.of(layout: Layout, removals: u16, take values: List<V>) -> Row<V> {
  require values.size == layout.size

  Row { layout, removals, values }
}

pub fn Row.get(self, tree: Tree, key: Str) -> edit V? { @values[try tree.position(@layout, key)] }

pub fn Row.value_at(self, at: Int) -> edit V { @values[at] }

pub fn Row.set(edit self, edit tree: Tree, key: Str, take value: V) -> V? {
  proved require tree.has(@layout)
  tested claim tree.has(@layout) and tree.grew_from(old tree, 65_535)
  tested claim identical(result, (old self).get(old tree, key))
  tested claim identical(@get(tree, key), some(old value))
  tested claim every other: Text {
    other == key or identical(@get(tree, other), (old self).get(old tree, other))
  }

  spec before = old tree.keys(@layout)
  tested claim tree.keys(@layout) == if before.has(key) { before } else { before + [key] }

  // Most records repeat an earlier one's keys, and a key that's next on the chain has to be new.
  if tree.is_next_on_chain(@layout, key, Digest.of(key)) {
    @layout.size += 1
  } else {
    id = tree.key_id(key)
    if tree.position_of_id(@layout, id) is some(at) { return replace(edit @values[at], value) }
    @layout = tree.with_key(@layout, id)
  }

  @values.push(value)
  none
}

pub fn Row.remove(edit self, edit tree: Tree, key: Str) -> V? {
  proved require tree.has(@layout)
  tested claim tree.has(@layout) and tree.grew_from(old tree, 65_535)
  tested claim identical(result, (old self).get(old tree, key)) and @get(tree, key) is none

  tested claim every other: Text {
    other == key or identical(@get(tree, other), (old self).get(old tree, other))
  }

  tested claim tree.keys(@layout) == without_key(old tree.keys(@layout), key)

  at = try tree.position(@layout, key)
  @layout = tree.without_key(@layout, at)
  @removals += 1
  @values.remove(at)
}

pub fn Row.each<V: Owned, E>(self, tree: Tree, visit: fn(Str, V) fails E) fails E {
  for at, key in tree.key_ids(@layout) { visit(tree.dictionary.text(key), @values[at]) }
}

pub fn Row.into_table(take self, tree: Tree) -> Table<V> {
  proved require tree.has(@layout)
  tested claim result.keys() == tree.keys(old @layout)
  tested claim every key: Text { identical(result.get(key), (old self).get(tree, key)) }

  Row { layout, values, .. } = take self
  var table = Table<V>.new()
  for at, value in take values { _ = table.set(tree.key_at(layout, at), value) }

  table
}

// The keys have `key_bytes` between them, and a small table can hold them.
pub fn Row.into_small_table(take self, tree: Tree, key_bytes: Size) -> SmallTable<V> {
  Row { layout, values, .. } = take self
  var table = SmallTable<V>.new(layout.size, key_bytes)
  for at, value in take values { table.add(tree.key_at(layout, at), value) }

  table
}
