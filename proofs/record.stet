// The terms that a record's claims use, and their lemmas.

part of record

// Whether the record's layout, if it has one, is in this tree.
pub spec fn Record.fits(self, tree: Tree) -> Bool {
  if self is :shared(row) { tree.has(row.layout) } else { true }
}

pub spec fn Record.contents(self, tree: Tree) -> Contents<V> {
  claim if @fits(tree) { result.keys.size == @key_count() }

  match self {
    :shared(row) => row.contents(tree)
    :small(table) => table.contents()
    :large(table) => table.contents()
  }
}

// Where a key's value is, for `value_at`.
pub spec fn Record.place_of(self, tree: Tree, key: Text) -> Int? {
  claim if result is some(at) { 0 <= at < @key_count() }

  if self is :large(table) { table.place_of(key) } else { @contents(tree).keys.find(key) }
}

// Whether the record differs from an earlier one just in having this value at this position.
pub spec fn Record.is_written(self, tree: Tree, at: Int, value: V, earlier: Record<V>) -> Bool {
  if earlier is :large(before) {
    return self is :large(table) and table.is_written(at, value, before)
  }

  contents = earlier.contents(tree)
  0 <= at < contents.values.size
    and @layout() == earlier.layout()
    and @removals() == earlier.removals()
    and @contents(tree).keys == contents.keys
    and identical(@contents(tree).values, contents.values.with_item_at(at, value))
}

// How many times a shared record has lost a key. A private one doesn't count them.
pub spec fn Record.removals(self) -> Int? {
  if self is :shared(row) { Int(row.removals) } else { none }
}

// What `removals` is after a call of `remove`.
pub spec fn removals_after(before: Int?, lost_key: Bool, max_removals: Int) -> Int? {
  if not lost_key { return before }
  if before is some(count) and count < max_removals { count + 1 } else { none }
}

// The lemmas.

pub proof fn write_sets_key<V: Owned>(
  record: Record<V>,
  earlier: Record<V>,
  tree: Tree,
  key: Text,
  value: V,
) {
  require earlier.place_of(tree, key) is some(at) and record.is_written(tree, at, value, earlier)
  claim identical(record.contents(tree), earlier.contents(tree).after_set(key, value))

  if record is :large(after) and earlier is :large(before) {
    table.write_sets_key(after.value, before.value, key, value)
  }
}
