// A record in either of its forms, and the rules for when it switches.

import ./row { Row }
import ./table { Table, without_key }
import ./tree { Layout, Tree, no_keys }

// The table is boxed so that the many shared records aren't as large as the few private ones.
pub type Record<V: Owned> = shared(Row<V>) | private(Box<Table<V>>)

pub fn Record.layout(self) -> Layout? {
  if self is :shared(row) { row.layout } else { none }
}

pub fn Record.key_count(self) -> Size {
  match self {
    :shared(row) => row.layout.size
    :private(table) => table.key_count()
  }
}

// Returns where a key's value is, which for a private record says nothing about its order.
pub fn Record.position(self, tree: Tree, key: Str) -> Int? {
  match self {
    :shared(row) => tree.position(row.layout, key)
    :private(table) => table.position(key)
  }
}

pub fn Record.value_at(self, at: Int) -> edit V {
  match edit self {
    :shared(row) => row.value_at(at)
    :private(table) => table.value_at(at)
  }
}

fn Record.get(self, tree: Tree, key: Str) -> edit V? { @value_at(try @position(tree, key)) }

pub fn Record.set(edit self, edit tree: Tree, key: Str, take value: V, max_keys: u16) -> V? {
  tested claim @fits(tree) and tree.keeps_layouts_of(old tree)
  tested claim identical(result, (old self).get(old tree, key))
  tested claim identical(@get(tree, key), some(old value))
  tested claim every other: Text {
    other == key or identical(@get(tree, other), (old self).get(old tree, other))
  }

  spec before = (old self).order(old tree)
  tested claim @order(tree) == if before.has(key) { before } else { before + [key] }

  if self is :shared(row) and row.layout.size >= max_keys and row.get(tree, key) is none {
    @make_private(tree)
  }

  match edit self {
    :shared(row) => row.set(edit tree, key, value)
    :private(table) => table.set(key, value)
  }
}

pub fn Record.remove(edit self, edit tree: Tree, key: Str, max_removals: u16) -> V? {
  tested claim @fits(tree) and tree.keeps_layouts_of(old tree)
  tested claim identical(result, (old self).get(old tree, key)) and @get(tree, key) is none
  tested claim every other: Text {
    other == key or identical(@get(tree, other), (old self).get(old tree, other))
  }

  tested claim @order(tree) == without_key((old self).order(old tree), key)

  if self is :shared(row) and row.removals >= max_removals and row.get(tree, key) is not none {
    @make_private(tree)
  }

  match edit self {
    :shared(row) => row.remove(edit tree, key)
    :private(table) => table.remove(key)
  }
}

pub fn Record.make_private(edit self, tree: Tree) {
  tested claim self is :private(_)
  tested claim @order(tree) == (old self).order(tree)
  tested claim every key: Text { identical(@get(tree, key), (old self).get(tree, key)) }

  if edit self is :shared(row) {
    table = replace(edit row, Row<V>.of(no_keys, 0, [])).into_table(tree)
    self = :private(Box.of(table))
  }
}

pub fn Record.each<V: Owned, E>(self, tree: Tree, visit: fn(Str, V) fails E) fails E {
  match self {
    :shared(row) => row.each(tree, visit)
    :private(table) => table.each(visit)
  }
}

// Whether the record's layout, if it has one, is in this tree.
pub spec fn Record.fits(self, tree: Tree) -> Bool {
  if self is :shared(row) { tree.has(row.layout) } else { true }
}

pub spec fn Record.order(self, tree: Tree) -> [Text] {
  match self {
    :shared(row) => tree.keys(row.layout)
    :private(table) => table.keys()
  }
}
