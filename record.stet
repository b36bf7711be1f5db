// A record that's kept apart from the pages, and the rules for when it switches.

import ./contents { without_key }
import ./row { Row }
import ./small_table { SmallTable }
import ./table { Table }
import ./tree { Layout, Tree, no_keys }

// A record is private in either kind of table. It only ever moves to a later case.
pub type Record<V: Owned> = shared(Row<V>) | small(Box<SmallTable<V>>) | large(Box<Table<V>>)

pub fn Record.layout(self) -> Layout? {
  if self is :shared(row) { row.layout } else { none }
}

pub fn Record.key_count(self) -> Size {
  match self {
    :shared(row) => row.layout.size
    :small(table) => table.key_count()
    :large(table) => table.key_count()
  }
}

// Returns where a key's value is, which for a private record says nothing about its order.
pub fn Record.position(self, tree: Tree, key: Str) -> Int? {
  match self {
    :shared(row) => tree.position(row.layout, key)
    :small(table) => table.position(key)
    :large(table) => table.position(key)
  }
}

pub fn Record.value_at(self, at: Int) -> edit V {
  match edit self {
    :shared(row) => row.value_at(at)
    :small(table) => table.value_at(at)
    :large(table) => table.value_at(at)
  }
}

fn Record.get(self, tree: Tree, key: Str) -> edit V? { @value_at(try @position(tree, key)) }

pub fn Record.set(edit self, edit tree: Tree, key: Str, take value: V, max_keys: u16) -> V? {
  proved require @fits(tree)
  tested claim @fits(tree) and tree.grew_from(old tree, 65_535)
  tested claim identical(result, (old self).get(old tree, key))
  tested claim identical(@get(tree, key), some(old value))
  tested claim every other: Text {
    other == key or identical(@get(tree, other), (old self).get(old tree, other))
  }

  spec before = (old self).order(old tree)
  tested claim @order(tree) == if before.has(key) { before } else { before + [key] }

  if self is :shared(row) and row.layout.size >= max_keys and row.get(tree, key) is none {
    @make_private(tree)
  }

  if edit self is :small(table) and not table.has_room_for(key) and table.position(key) is none {
    large = replace(edit table.value, SmallTable<V>.new(0, 0)).into_table()
    self = :large(Box.of(large))
  }

  match edit self {
    :shared(row) => row.set(edit tree, key, value)
    :small(table) => table.set(key, value)
    :large(table) => table.set(key, value)
  }
}

pub fn Record.remove(edit self, edit tree: Tree, key: Str, max_removals: u16) -> V? {
  proved require @fits(tree)
  tested claim @fits(tree) and tree.grew_from(old tree, 65_535)
  tested claim identical(result, (old self).get(old tree, key)) and @get(tree, key) is none

  tested claim every other: Text {
    other == key or identical(@get(tree, other), (old self).get(old tree, other))
  }

  tested claim @order(tree) == without_key((old self).order(old tree), key)

  if self is :shared(row) and row.removals >= max_removals and row.get(tree, key) is not none {
    @make_private(tree)
  }

  match edit self {
    :shared(row) => row.remove(edit tree, key)
    :small(table) => table.remove(key)
    :large(table) => table.remove(key)
  }
}

pub fn Record.make_private(edit self, tree: Tree) {
  proved require @fits(tree)
  claim self is not :shared(_)
  tested claim @order(tree) == (old self).order(tree)
  tested claim every key: Text { identical(@get(tree, key), (old self).get(tree, key)) }

  if edit self is :shared(row) {
    key_bytes = tree.key_ids(row.layout).sum(key => tree.dictionary.text(key).size)
    is_small = small_table.can_hold(row.layout.size, key_bytes)
    full = replace(edit row, Row<V>.of(no_keys, 0, []))
    self = if is_small {
      :small(Box.of(full.into_small_table(tree, key_bytes)))
    } else {
      :large(Box.of(full.into_table(tree)))
    }
  }
}

pub fn Record.each<V: Owned, E>(self, tree: Tree, visit: fn(Str, V) fails E) fails E {
  match self {
    :shared(row) => row.each(tree, visit)
    :small(table) => table.each(visit)
    :large(table) => table.each(visit)
  }
}

// Whether the record's layout, if it has one, is in this tree.
pub spec fn Record.fits(self, tree: Tree) -> Bool {
  if self is :shared(row) { tree.has(row.layout) } else { true }
}

pub spec fn Record.order(self, tree: Tree) -> [Text] {
  match self {
    :shared(row) => tree.keys(row.layout)
    :small(table) => table.keys()
    :large(table) => table.keys()
  }
}
