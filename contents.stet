// What a record holds, in the plainest terms. It's only for claims: each way of keeping a record
// says what its contents are, and is proved to change them as `after_set`, `after_remove`,
// `after_rename` and `after_drop` do.

// The keys in the order that they were added, and the value of each.
pub spec type Contents<V: Owned> { pub readonly keys: List<Text>, pub readonly values: List<V> }
  claim @keys.size == @values.size and are_distinct(@keys)

pub spec fn are_distinct(keys: [Text]) -> Bool { keys.all_distinct(key => key) }

pub spec fn Contents.empty() -> Contents<V> { Contents { keys: [], values: [] } }

pub spec fn Contents.of(keys: [Text], values: [V]) -> Contents<V> {
  require keys.size == values.size and are_distinct(keys)

  Contents { keys, values }
}

pub spec fn Contents.get(self, key: Text) -> V? {
  if @keys.find(key) is some(at) { @values[at] } else { none }
}

pub spec fn Contents.after_set(self, key: Text, value: V) -> Contents<V> {
  at = @keys.find(key) else return Contents { keys: @keys + [key], values: @values + [value] }
  Contents { keys: @keys, values: @values.with_item_at(at, value) }
}

pub spec fn Contents.after_remove(self, key: Text) -> Contents<V> {
  at = @keys.find(key) else return self
  Contents { keys: @keys.without(at), values: @values.without(at) }
}

pub spec fn Contents.has_both(self, key: Text, other: Text) -> Bool {
  @keys.has(key) and @keys.has(other)
}

pub spec fn Contents.after_rename(self, key: Text, new_key: Text) -> Contents<V> {
  if @keys.has(new_key) { return self }
  Contents { keys: with_key_renamed(@keys, key, new_key), values: @values }
}

pub spec fn Contents.has_any(self, keys: Set<Text>) -> Bool { @keys.any(key => keys.has(key)) }

pub spec fn Contents.after_drop(self, dropped: Set<Text>) -> Contents<V> {
  opaque

  claim result.keys == without_keys(@keys, dropped)
  claim every at, key in result.keys { identical(some(result.values[at]), @get(key)) }

  keys = without_keys(@keys, dropped)
  Contents { keys, values: keys.map(key => @value_of(key)) }
}

spec fn Contents.value_of(self, key: Text) -> V {
  require @keys.has(key)

  @get(key) else never
}

// The keys that are left, in their order, once one has been removed.
pub spec fn without_key(keys: [Text], key: Str) -> [Text] {
  if keys.find(key) is some(at) { keys.without(at) } else { keys }
}

pub spec fn without_keys(keys: [Text], dropped: Set<Text>) -> [Text] {
  keys.filter(key => not dropped.has(key))
}

// The keys, in their order, once one has been given a new name.
pub spec fn with_key_renamed(keys: [Text], key: Text, new_key: Text) -> [Text] {
  if keys.find(key) is some(at) { keys.with_item_at(at, new_key) } else { keys }
}

pub proof fn set_changes_one_key<V: Owned>(before: Contents<V>, key: Text, value: V) {
  spec after = before.after_set(key, value)

  claim identical(after.get(key), some(value))
  claim every other: Text {
    other == key or identical(after.get(other), before.get(other))
  }

  claim after.keys == if before.keys.has(key) { before.keys } else { before.keys + [key] }
}

pub proof fn remove_changes_one_key<V: Owned>(before: Contents<V>, key: Text) {
  spec after = before.after_remove(key)

  claim after.get(key) is none
  claim every other: Text {
    other == key or identical(after.get(other), before.get(other))
  }

  claim after.keys == without_key(before.keys, key)
}

pub proof fn rename_changes_one_key<V: Owned>(before: Contents<V>, key: Text, new_key: Text) {
  require before.keys.has(key) and not before.keys.has(new_key)

  spec after = before.after_rename(key, new_key)

  claim identical(after.get(new_key), before.get(key)) and after.get(key) is none
  claim every other: Text {
    other == key or other == new_key or identical(after.get(other), before.get(other))
  }
}

pub proof fn drop_takes_only_its_keys<V: Owned>(before: Contents<V>, dropped: Set<Text>) {
  spec after = before.after_drop(dropped)

  claim every key: Text {
    dropped.has(key) or identical(after.get(key), before.get(key))
  }

  claim if before.has_any(dropped) {
    after.keys.size < before.keys.size
  } else {
    identical(after, before)
  }
}

pub proof fn absent_keys_drop_nothing<V: Owned>(
  before: Contents<V>,
  first: Set<Text>,
  second: Set<Text>,
) {
  require every key in before.keys { first.has(key) == second.has(key) }
  claim identical(before.after_drop(first), before.after_drop(second))

  filter_same(before.keys, key => not first.has(key), key => not second.has(key))
}

// The keys can be dropped one at a time, in any order.
pub proof fn remove_is_part_of_drop<V: Owned>(before: Contents<V>, key: Text, dropped: Set<Text>) {
  require dropped.has(key)
  claim identical(before.after_remove(key).after_drop(dropped), before.after_drop(dropped))
}

// Whether these are positions in a list of this size, from first to last.
pub spec fn are_positions(positions: [Int], size: Int) -> Bool {
  (every at in positions { 0 <= at < size }) and every j in 0..positions.size {
    every i in 0..j { positions[i] < positions[j] }
  }
}

// The items that aren't at these positions.
pub spec fn without_items<T: Exact>(items: [T], positions: [Int]) -> [T] {
  decreases positions.size
  claim if are_positions(positions, items.size) { result.size == items.size - positions.size }

  last = positions.last() else return items
  if not (0 <= last < items.size) { return items }
  without_items(items[..last], positions[..positions.size - 1]) + items[last + 1..]
}

// Taking the same positions out of the keys and the values leaves each key with its value.
pub proof fn drop_by_positions<V: Owned>(
  before: Contents<V>,
  positions: [Int],
  dropped: Set<Text>,
) {
  require are_positions(positions, before.keys.size)
  require without_items(before.keys, positions) == without_keys(before.keys, dropped)
  claim identical(before.after_drop(dropped).values, without_items(before.values, positions))
  claim before.has_any(dropped) == (positions.size > 0)

  values_follow_keys(before, positions, before.keys.size)
}

proof fn values_follow_keys<V: Owned>(all: Contents<V>, positions: [Int], size: Int) {
  require 0 <= size <= all.keys.size and are_positions(positions, size)
  decreases positions.size
  claim every at, key in without_items(all.keys[..size], positions) {
    identical(without_items(all.values[..size], positions).get(at), all.get(key))
  }

  if positions.last() is some(last) {
    values_follow_keys(all, positions[..positions.size - 1], last)
  }
}
