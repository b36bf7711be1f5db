// A record that's kept apart from the pages, and the rules for when it switches.

part proofs/record

import ./contents {
  Contents, absent_keys_drop_nothing, drop_takes_only_its_keys, remove_is_part_of_drop,
}
import ./dropping { Dropping }
import ./renaming { Renaming }
import ./row { Row }
import ./small_table { SmallTable }
import ./table { Table }
import ./tree { Layout, Tree, no_keys }

// A record is private in either kind of table. Only `make_shared` moves it to an earlier case.
pub type Record<V: Owned> = shared(Row<V>) | small(Box<SmallTable<V>>) | large(Box<Table<V>>)

pub fn Record.layout(self) -> Layout? {
  if self is :shared(row) { row.layout } else { none }
}

pub fn Record.key_count(self) -> Size {
  match self {
    :shared(row) => row.layout.size
    :small(table) => table.key_count()
    :large(table) => table.key_count()
  }
}

// Returns where a key's value is, which for a private record says nothing about its order.
pub fn Record.position(self, tree: Tree, key: Str) -> Int? {
  claim if @fits(tree) {
    result == @place_of(tree, key)
      and if result is some(at) {
        0 <= at < @key_count() and identical(some(@value_at(at)), @contents(tree).get(key))
      } else {
        not @contents(tree).keys.has(key)
      }
  }

  match self {
    :shared(row) => tree.position(row.layout, key)
    :small(table) => table.position(key)
    :large(table) => table.position(key)
  }
}

pub fn Record.value_at(self, at: Int) -> edit V {
  match edit self {
    :shared(row) => row.value_at(at)
    :small(table) => table.value_at(at)
    :large(table) => table.value_at(at)
  }
}

internal fn Record.set(edit self, edit tree: Tree, key: Str, take value: V, max_keys: u16) -> V? {
  proved require @fits(tree)
  proved require tree.is_within(max_keys)
  claim identical(result, (old self).contents(old tree).get(key))
  claim identical(@contents(tree), (old self).contents(old tree).after_set(key, old value))
  claim @fits(tree) and tree.grew_from(old tree, max_keys)
  claim @removals()
    == if @contents(tree).keys.size <= max_keys { (old self).removals() } else { none }

  if self is :shared(row) and row.layout.size >= max_keys and row.get(tree, key) is none {
    @make_private(tree)
  }

  if self is :small(table) and not table.has_room_for(key) and table.position(key) is none {
    @outgrow_small_table()
  }

  match edit self {
    :shared(row) => row.set(edit tree, key, value)
    :small(table) => table.set(key, value)
    :large(table) => table.set(key, value)
  }
}

internal fn Record.remove(edit self, edit tree: Tree, key: Str, max_removals: u16) -> V? {
  proved require @fits(tree)
  claim identical(result, (old self).contents(old tree).get(key))
  claim identical(@contents(tree), (old self).contents(old tree).after_remove(key))
  claim @fits(tree) and tree.grew_from(old tree, 0)
  claim @removals() == removals_after((old self).removals(), result is not none, max_removals)

  if self is :shared(row) and row.removals >= max_removals and row.get(tree, key) is not none {
    @make_private(tree)
  }

  match edit self {
    :shared(row) => row.remove(edit tree, key)
    :small(table) => table.remove(key)
    :large(table) => table.remove(key)
  }
}

// Returns whether the record had the key. If it does, it mustn't have the new one.
internal fn Record.rename(edit self, edit tree: Tree, edit renaming: Renaming) -> Bool {
  proved require @fits(tree) and renaming.fits(tree)
  proved require not @contents(tree).has_both(renaming.key, renaming.new_key)
  spec before = (old self).contents(old tree)

  claim result == before.keys.has(renaming.key)
  claim identical(@contents(tree), before.after_rename(renaming.key, renaming.new_key))
  claim @fits(tree) and tree.grew_from(old tree, 0) and @removals() == (old self).removals()
  claim renaming.follows(old renaming, tree)

  if edit self is :shared(row) { return row.rename(edit tree, edit renaming) }
  @rename_in_table(tree, renaming.key, renaming.new_key)
}

// The same for a private record, which leaves the tree alone.
internal fn Record.rename_in_table(edit self, tree: Tree, key: Str, new_key: Str) -> Bool {
  proved require self is not :shared(_) and not @contents(tree).has_both(key, new_key)
  claim self is not :shared(_) and result == (old self).contents(tree).keys.has(key)
  claim identical(@contents(tree), (old self).contents(tree).after_rename(key, new_key))

  if self is :small(table)
      and not table.has_room_to_rename(key, new_key)
      and table.position(key) is not none {
    @outgrow_small_table()
  }

  match edit self {
    :shared(_) => never
    :small(table) => table.rename(key, new_key)
    :large(table) => table.rename(key, new_key)
  }
}

// Returns whether the record lost a key.
internal fn Record.drop_keys(edit self, edit tree: Tree, edit dropping: Dropping) -> Bool {
  proved require @fits(tree) and dropping.fits(tree)
  spec before = (old self).contents(old tree)

  claim result == before.has_any(dropping.keys)
  claim identical(@contents(tree), before.after_drop(dropping.keys))
  claim @fits(tree) and tree.grew_from(old tree, 0) and @removals() == (old self).removals()
  claim dropping.follows(old dropping, tree)

  key_count = @key_count()
  if edit self is :shared(row) {
    row.drop_keys(edit tree, edit dropping)
  } else if dropping.keys.size <= key_count {
    @drop_from_table(tree, dropping.keys)
  } else {
    // A long list of keys isn't gone through again for each small record.
    own_keys = @keys_among(tree, dropping.keys)
    proof absent_keys_drop_nothing(before, own_keys, dropping.keys)
    @drop_from_table(tree, own_keys)
  }

  proof drop_takes_only_its_keys(before, dropping.keys)
  @key_count() < key_count
}

fn Record.drop_from_table(edit self, tree: Tree, keys: Set<Text>) {
  proved require self is not :shared(_)
  claim self is not :shared(_)
  claim identical(@contents(tree), (old self).contents(tree).after_drop(keys))

  for key in keys {
    invariant identical(
      @contents(tree).after_drop(keys),
      (old self).contents(tree).after_drop(keys),
    )
    invariant every own in @contents(tree).keys { _rest.has(own) or not keys.has(own) }

    proof remove_is_part_of_drop(@contents(tree), key, keys)
    match edit self {
      :shared(_) => never
      :small(table) => table.drop_key(key)
      :large(table) => table.drop_key(key)
    }
  }

  proof drop_takes_only_its_keys(@contents(tree), keys)
}

// Returns those of these keys that the record has.
fn Record.keys_among(self, tree: Tree, keys: Set<Text>) -> Set<Text> {
  proved require @fits(tree)
  claim every key in @contents(tree).keys { result.has(key) == keys.has(key) }

  var found = Set<Text>()
  spec var seen = List<Text>()
  @each(tree, (key, _) => {
    invariant seen.is_prefix_of(@contents(tree).keys)
    invariant every own in seen { found.has(own) == keys.has(own) }
    invariant keys.has_all(found)

    spec seen = seen + [key]
    if keys.has(key) { found.add(key) }
  })

  found
}

fn Record.outgrow_small_table(edit self) {
  if edit self is :small(table) {
    large = replace(edit table.value, SmallTable<V>.new(0, 0)).into_table()
    self = :large(Box.of(large))
  }
}

internal fn Record.make_private(edit self, tree: Tree) {
  proved require @fits(tree)
  claim self is not :shared(_)
  claim identical(@contents(tree), (old self).contents(tree))

  if edit self is :shared(row) {
    key_bytes = tree.key_ids(row.layout).sum(key => tree.dictionary.text(key).size)
    is_small = small_table.can_hold(row.layout.size, key_bytes)
    full = replace(edit row, Row<V>.of(no_keys, 0, []))
    self = if is_small {
      :small(Box.of(full.into_small_table(tree, key_bytes)))
    } else {
      :large(Box.of(full.into_table(tree)))
    }
  }
}

internal fn Record.make_shared(edit self, edit tree: Tree) {
  proved require self is not :shared(_)
  claim identical(@contents(tree), (old self).contents(old tree)) and @removals() == 0
  claim @fits(tree) and tree.grew_from(old tree, (old self).key_count())

  row = match take replace(edit self, :shared(Row<V>.new(0))) {
    :shared(row) => row
    :small(table) => (take table.value).into_row(edit tree)
    :large(table) => (take table.value).into_row(edit tree)
  }

  self = :shared(row)
}

pub fn Record.each<V: Owned, E>(self, tree: Tree, visit: fn(Str, V) fails E) fails E {
  match self {
    :shared(row) => row.each(tree, visit)
    :small(table) => table.each(visit)
    :large(table) => table.each(visit)
  }
}
