// A shared record that's kept apart from the pages, with its values in a list of its own.
//
// Most shared records are packed into a page instead, and have no Row, though the claims describe
// them as if they had. A Row's methods take the tree that its layout is in.

part proofs/row

import ./contents { Contents, drop_by_positions, without_items }
import ./dictionary { Digest }
import ./dropping { Dropping }
import ./renaming { Renaming }
import ./small_table { SmallTable }
import ./table { Table }
import ./tree { Layout, Tree, no_keys }

pub type Row<V: Owned> { pub readonly layout: Layout, pub readonly removals: u16, values: List<V> }
  claim @values.size == @layout.size

// Makes a row with no keys, and room for `capacity` values.
pub fn Row.new(capacity: Size) -> Row<V> {
  var values = List<V>()
  values.reserve_exact(capacity)
  Row { layout: no_keys, removals: 0, values }
}

pub fn Row.of(layout: Layout, removals: u16, take values: List<V>) -> Row<V> {
  require values.size == layout.size

  Row { layout, removals, values }
}

pub fn Row.get(self, tree: Tree, key: Str) -> edit V? { @values[try tree.position(@layout, key)] }

pub fn Row.value_at(self, at: Int) -> edit V { @values[at] }

internal fn Row.set(edit self, edit tree: Tree, key: Str, take value: V) -> V? {
  proved require tree.has(@layout)
  claim identical(result, (old self).contents(old tree).get(key))
  claim identical(@contents(tree), (old self).contents(old tree).after_set(key, old value))
  claim tree.has(@layout) and tree.grew_from(old tree, @layout.size) and @removals == old @removals

  // Most records repeat an earlier one's keys, and a key that's next on the chain has to be new.
  if tree.is_next_on_chain(@layout, key, Digest.of(key)) {
    @layout.size += 1
  } else {
    id = tree.key_id(key)
    if tree.position_of_id(@layout, id) is some(at) { return replace(edit @values[at], value) }
    @layout = tree.with_key(@layout, id)
  }

  @values.push(value)
  none
}

internal fn Row.remove(edit self, edit tree: Tree, key: Str) -> V? {
  proved require tree.has(@layout)
  claim identical(result, (old self).contents(old tree).get(key))
  claim identical(@contents(tree), (old self).contents(old tree).after_remove(key))
  claim tree.has(@layout) and tree.grew_from(old tree, 0)
  claim @removals == old @removals + Int(result is not none)

  at = try tree.position(@layout, key)
  @layout = tree.without_key(@layout, at)
  @removals += 1
  @values.remove(at)
}

internal fn Row.rename(edit self, edit tree: Tree, edit renaming: Renaming) -> Bool {
  proved require tree.has(@layout) and renaming.fits(tree)
  proved require not @contents(tree).has_both(renaming.key, renaming.new_key)
  spec before = (old self).contents(old tree)

  claim result == before.keys.has(renaming.key)
  claim identical(@contents(tree), before.after_rename(renaming.key, renaming.new_key))
  claim tree.has(@layout) and tree.grew_from(old tree, 0) and @removals == old @removals
  claim renaming.follows(old renaming, tree)

  @layout = renaming.apply(edit tree, @layout) else return false
  true
}

internal fn Row.drop_keys(edit self, edit tree: Tree, edit dropping: Dropping) {
  proved require tree.has(@layout) and dropping.fits(tree)
  claim identical(@contents(tree), (old self).contents(old tree).after_drop(dropping.keys))
  claim tree.has(@layout) and tree.grew_from(old tree, 0) and @removals == old @removals
  claim dropping.follows(old dropping, tree)

  layout = dropping.apply(edit tree, @layout) else return
  positions = dropping.positions()
  proof drop_by_positions((old self).contents(old tree), positions, dropping.keys)

  // A row may be long, so each value that's left is only moved once.
  var rest = List<V>()
  rest.reserve_exact(layout.size)
  for at, value in take @values.take() {
    // `at - rest.size` values have been dropped so far.
    invariant every i, position in positions { (position < at) == (i < at - rest.size) }
    invariant identical(rest[..], without_items((old @values)[..at], positions[..at - rest.size]))

    if positions.get(at - rest.size) != at { rest.push(value) }
  }

  @values = rest
  @layout = layout
}

pub fn Row.each<V: Owned, E>(self, tree: Tree, visit: fn(Str, V) fails E) fails E {
  for at, key in tree.key_ids(@layout) { visit(tree.dictionary.text(key), @values[at]) }
}

pub fn Row.into_values(take self) -> List<V> { take @values }

internal fn Row.into_table(take self, tree: Tree) -> Table<V> {
  proved require tree.has(@layout)
  claim identical(result.contents(), (old self).contents(tree))

  spec all = @contents(tree)
  Row { layout, values, .. } = take self
  var table = Table<V>.new()
  for at, value in take values {
    // The table has the first `at` keys, each with its value.
    invariant table.contents().keys == all.keys[..at]
    invariant identical(table.contents().values, all.values[..at])

    _ = table.set(tree.key_at(layout, at), value)
  }

  table
}

// The keys have `key_bytes` between them, and a small table can hold them.
internal fn Row.into_small_table(take self, tree: Tree, key_bytes: Size) -> SmallTable<V> {
  proved require tree.has(@layout)
  claim identical(result.contents(), (old self).contents(tree))

  spec all = @contents(tree)
  Row { layout, values, .. } = take self
  var table = SmallTable<V>.new(layout.size, key_bytes)
  for at, value in take values {
    invariant table.contents().keys == all.keys[..at]  // The table has the first `at` keys,
    invariant identical(table.contents().values, all.values[..at])  // each with its value.

    table.add(tree.key_at(layout, at), value)
  }

  table
}
