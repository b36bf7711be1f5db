// What a record holds, in the plainest terms. It's only for claims: each way of keeping a record
// says what its contents are, and is proved to change them as `after_set` and `after_remove` do.

// The keys in the order that they were added, and the value of each.
pub spec type Contents<V: Owned> { pub readonly keys: List<Text>, pub readonly values: List<V> }
  claim @keys.size == @values.size and are_distinct(@keys)

pub spec fn are_distinct(keys: [Text]) -> Bool { keys.all_distinct(key => key) }

pub spec fn Contents.empty() -> Contents<V> { Contents { keys: [], values: [] } }

pub spec fn Contents.of(keys: [Text], values: [V]) -> Contents<V> {
  require keys.size == values.size and are_distinct(keys)

  Contents { keys, values }
}

pub spec fn Contents.get(self, key: Text) -> V? {
  if @keys.find(key) is some(at) { @values[at] } else { none }
}

pub spec fn Contents.after_set(self, key: Text, value: V) -> Contents<V> {
  at = @keys.find(key) else return Contents { keys: @keys + [key], values: @values + [value] }
  Contents { keys: @keys, values: @values.with_item_at(at, value) }
}

pub spec fn Contents.after_remove(self, key: Text) -> Contents<V> {
  at = @keys.find(key) else return self
  Contents { keys: @keys.without(at), values: @values.without(at) }
}

pub spec fn Contents.has_both(self, key: Text, other: Text) -> Bool {
  @keys.has(key) and @keys.has(other)
}

pub spec fn Contents.after_rename(self, key: Text, new_key: Text) -> Contents<V> {
  if @keys.has(new_key) { return self }
  Contents { keys: with_key_renamed(@keys, key, new_key), values: @values }
}

// The keys that are left, in their order, once one has been removed.
pub spec fn without_key(keys: [Text], key: Str) -> [Text] {
  if keys.find(key) is some(at) { keys.without(at) } else { keys }
}

// The keys, in their order, once one has been given a new name.
pub spec fn with_key_renamed(keys: [Text], key: Text, new_key: Text) -> [Text] {
  if keys.find(key) is some(at) { keys.with_item_at(at, new_key) } else { keys }
}

pub proof fn set_changes_one_key<V: Owned>(before: Contents<V>, key: Text, value: V) {
  spec after = before.after_set(key, value)

  claim identical(after.get(key), some(value))
  claim every other: Text {
    other == key or identical(after.get(other), before.get(other))
  }

  claim after.keys == if before.keys.has(key) { before.keys } else { before.keys + [key] }
}

pub proof fn remove_changes_one_key<V: Owned>(before: Contents<V>, key: Text) {
  spec after = before.after_remove(key)

  claim after.get(key) is none
  claim every other: Text {
    other == key or identical(after.get(other), before.get(other))
  }

  claim after.keys == without_key(before.keys, key)
}

pub proof fn rename_changes_one_key<V: Owned>(before: Contents<V>, key: Text, new_key: Text) {
  require before.keys.has(key) and not before.keys.has(new_key)

  spec after = before.after_rename(key, new_key)

  claim identical(after.get(new_key), before.get(key)) and after.get(key) is none
  claim every other: Text {
    other == key or other == new_key or identical(after.get(other), before.get(other))
  }
}
