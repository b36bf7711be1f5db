// The terms that the store's claims use, and the lemmas that lead to those claims from what's
// proved of the slots.

part of layouts

// Whether this is the id of a record that has been deleted, or one that `clear` has passed over.
pub spec fn Store.was_deleted(self, id: RecordId) -> Bool { @records.was_deleted(id) }

internal spec fn Store.contents(self, id: RecordId) -> Contents<V> { @records.contents(id, @tree) }

// A record's keys, in order.
pub spec fn Store.key_order(self, id: RecordId) -> [Text] { @contents(id).keys }

pub spec fn Store.key_orders(self, ids: [RecordId]) -> [List<Text>] {
  ids.map(id => @contents(id).keys)
}

// Whether `key_lists` should give this before another, if `all` has each record's keys.
pub spec fn KeyList.comes_before(self, other: KeyList, all: [List<Text>]) -> Bool {
  if @record_count != other.record_count { return @record_count > other.record_count }
  first_with(all, @keys) < first_with(all, other.keys)
}

spec fn first_with(all: [List<Text>], keys: List<Text>) -> Int { all.find(keys) else all.size }

pub spec fn Store.is_shared(self, id: RecordId) -> Bool {
  @has_record(id) and @layout(id) is not none
}

// How many times a record has lost a key, which is only counted while it's shared.
pub spec fn Store.removals(self, id: RecordId) -> Int { @records.removals(id) else 0 }

// Whether a record is in both stores, with the same value for this key or else with none in either.
pub spec fn Store.has_same_value(self, id: RecordId, key: Text, earlier: Store<V>) -> Bool {
  opaque

  @has_record(id) and earlier.has_record(id) and identical(@get(id, key), earlier.get(id, key))
}

// Whether a record has the same layout, keys, values and count of removals in both stores, or else
// is in neither.
pub spec fn Store.is_unchanged(self, id: RecordId, earlier: Store<V>) -> Bool {
  opaque

  if not earlier.has_record(id) { return not @has_record(id) }
  @has_record(id)
    and @layout(id) == earlier.layout(id)
    and @removals(id) == earlier.removals(id)
    and @key_order(id) == earlier.key_order(id)
    and every key: Text { @has_same_value(id, key, earlier) }
}

// Whether a record has this key, and another that has its new name.
pub spec fn Store.is_taken(self, id: RecordId, key: Text, new_key: Text) -> Bool {
  new_key != key and @key_order(id).has(key) and @key_order(id).has(new_key)
}

// Whether a record is in both stores, and is either private in both, or shared in both with the
// same count of removals.
pub spec fn Store.has_same_sharing(self, id: RecordId, earlier: Store<V>) -> Bool {
  @has_record(id)
    and earlier.has_record(id)
    and @is_shared(id) == earlier.is_shared(id)
    and @removals(id) == earlier.removals(id)
}

// Whether a record is in both stores, and `new_key` has the value that `key` had earlier.
pub spec fn Store.has_renamed_value(
  self,
  id: RecordId,
  key: Text,
  new_key: Text,
  earlier: Store<V>,
) -> Bool {
  opaque

  @has_record(id) and earlier.has_record(id) and identical(@get(id, new_key), earlier.get(id, key))
}

// Whether a record differs from what it was in an earlier store just in this key's name.
pub spec fn Store.is_renamed(
  self,
  id: RecordId,
  key: Text,
  new_key: Text,
  earlier: Store<V>,
) -> Bool {
  opaque

  @has_same_sharing(id, earlier)
    and @key_order(id) == with_key_renamed(earlier.key_order(id), key, new_key)
    and not @key_order(id).has(key)
    and @has_renamed_value(id, key, new_key, earlier)
    and every other: Text {
      other == key or other == new_key or @has_same_value(id, other, earlier)
    }
}

pub spec fn Store.has_any(self, id: RecordId, keys: [Text]) -> Bool {
  @key_order(id).any(key => keys.has(key))
}

// Whether a record differs from what it was in an earlier store just in lacking these keys.
pub spec fn Store.has_lost(self, id: RecordId, keys: [Text], earlier: Store<V>) -> Bool {
  opaque

  @has_same_sharing(id, earlier)
    and @key_order(id) == earlier.key_order(id).filter(key => not keys.has(key))
    and every key: Text { keys.has(key) or @has_same_value(id, key, earlier) }
}

// Whether the store differs from an earlier one just in having this value for a record's key. If
// the record didn't have that key, it mustn't differ at all.
internal spec fn Store.is_edited(
  self,
  id: RecordId,
  key: Text,
  value: V,
  earlier: Store<V>,
) -> Bool {
  before = earlier.contents(id)
  identical(@contents(id), if before.keys.has(key) { before.after_set(key, value) } else { before })
    and @has_record(id)
    and earlier.has_record(id)
    and @layout(id) == earlier.layout(id)
    and @removals(id) == earlier.removals(id)
    and (every other: RecordId { not earlier.was_deleted(other) or @was_deleted(other) })
    and every other: RecordId { other == id or @is_unchanged(other, earlier) }
}

// Whether the tree still has the layout of each record that an earlier store had.
spec fn Store.keeps_layouts_in_use(self, earlier: Store<V>) -> Bool {
  every id: RecordId { @keeps_layout_of(id, earlier) }
}

spec fn Store.keeps_layout_of(self, id: RecordId, earlier: Store<V>) -> Bool {
  some(:shared(row)) = earlier.records.record(id) else return true
  @tree.keeps(row.layout, earlier.tree)
}

// Whether each layout, apart from those of the store's first key list, is the start of a record's
// and shares its list of keys.
spec fn Store.needs_every_layout(self) -> Bool {
  opaque

  every layout: Layout {
    if @tree.has(layout) and layout.chain != 0 {
      any used: Layout {
        @records.has_layout(used) and used.chain == layout.chain and used.size >= layout.size
      }
    }
  }
}

// Whether the store differs from an earlier one at most in the place that `get` lends for this key.
internal spec fn Store.is_written(
  self,
  id: RecordId,
  key: Text,
  value: V,
  earlier: Store<V>,
) -> Bool {
  earlier.has_record(id)
    and identical(@tree, earlier.tree)
    and if earlier.records.place_of(id, @tree, key) is some(at) {
      @records.is_written(id, @tree, at, value, earlier.records)
    } else {
      identical(@records, earlier.records)
    }
}

// Whether the Map has just these key lists, in the order that they first come, with each one's
// count.
spec fn is_tally(counts: Map<List<Text>, Size>, all: [List<Text>]) -> Bool {
  opaque

  entries = counts.entry_list()
  (every keys in all {
    any entry in entries { entry.key == keys }
  })
    and (every entry in entries {
      all.has(entry.key) and entry.value == all.count_of(entry.key)
    })
    and every j in 0..entries.size {
      every i in 0..j {
        first_with(all, entries[i].key) < first_with(all, entries[j].key)
      }
    }
}

// The lemmas.

// Two shared records have the same layout exactly when they have the same keys in the same order.
pub proof fn same_keys_share_a_layout<V: Owned>(store: Store<V>, a: RecordId, b: RecordId) {
  require store.has_record(a), store.layout(a) is not none
  require store.has_record(b), store.layout(b) is not none
  claim (store.layout(a) == store.layout(b)) == (store.key_order(a) == store.key_order(b))

  if store.records.layout(a) is some(first) and store.records.layout(b) is some(second) {
    if store.key_order(a) == store.key_order(b) {
      one_layout_for_each_key_list(store.tree, first, second)
    }
  }
}

internal proof fn get_reads_contents<V: Owned>(store: Store<V>, id: RecordId, key: Text) {
  require store.has_record(id)
  claim identical(store.get(id, key), store.contents(id).get(key))

  slots.get_reads_contents(store.records, id, store.tree, key)
}

// A key has the same value in two stores if their contents say so.
proof fn compares_values<V: Owned>(store: Store<V>, earlier: Store<V>, id: RecordId, key: Text) {
  about store.has_same_value(id, key, earlier)
  claim store.has_same_value(id, key, earlier)
    == (store.has_record(id)
      and earlier.has_record(id)
      and identical(store.contents(id).get(key), earlier.contents(id).get(key)))

  if store.has_record(id) { get_reads_contents(store, id, key) }
  if earlier.has_record(id) { get_reads_contents(earlier, id, key) }
}

// A record is unchanged if it's kept as it was, and the tree still has its layout.
proof fn stays_unchanged<V: Owned>(store: Store<V>, earlier: Store<V>, id: RecordId) {
  about store.is_unchanged(id, earlier)

  require identical(store.records.record(id), earlier.records.record(id))
  require if store.records.record(id) is some(:shared(row)) {
    store.tree.keeps(row.layout, earlier.tree)
  }

  claim store.is_unchanged(id, earlier)
}

// While the tree keeps a record's layout, the record only leaves it if its keys change.
proof fn same_keys_keep_their_layout<V: Owned>(store: Store<V>, earlier: Store<V>, id: RecordId) {
  require if store.key_order(id) == earlier.key_order(id) { store.keeps_layout_of(id, earlier) }
  claim if store.records.record(id) is some(:shared(after))
      and earlier.records.record(id) is some(:shared(before))
      and store.key_order(id) == earlier.key_order(id) {
    after.layout == before.layout
  }

  if store.records.record(id) is some(:shared(after))
      and earlier.records.record(id) is some(:shared(before))
      and store.key_order(id) == earlier.key_order(id) {
    one_layout_for_each_key_list(store.tree, after.layout, before.layout)
  }
}

proof fn rename_shows<V: Owned>(
  store: Store<V>,
  earlier: Store<V>,
  id: RecordId,
  key: Text,
  new_key: Text,
) {
  about store.is_renamed(id, key, new_key, earlier)

  require earlier.key_order(id).has(key) and not earlier.key_order(id).has(new_key)
  require store.has_record(id) and store.records.removals(id) == earlier.records.removals(id)
  require identical(store.contents(id), earlier.contents(id).after_rename(key, new_key))

  claim store.is_renamed(id, key, new_key, earlier)

  rename_changes_one_key(earlier.contents(id), key, new_key)
  get_reads_contents(earlier, id, key)
  get_reads_contents(store, id, new_key)
}

proof fn drop_shows<V: Owned>(
  store: Store<V>,
  earlier: Store<V>,
  keys: [Text],
  dropped: Set<Text>,
) {
  require every key: Text { dropped.has(key) == keys.has(key) }
  require store.records.changes_only_contents(earlier.records)
  require every id: RecordId {
    identical(store.contents(id), earlier.contents(id).after_drop(dropped))
  }

  claim every id: RecordId {
    earlier.has_any(id, keys) == earlier.contents(id).has_any(dropped)
  }

  claim every id: RecordId {
    if earlier.has_any(id, keys) {
      store.has_lost(id, keys, earlier)
    } else {
      identical(store.contents(id), earlier.contents(id))
    }
  } by {
    drop_takes_only_its_keys(earlier.contents(id), dropped)
    filter_same(earlier.key_order(id), key => not dropped.has(key), key => not keys.has(key))
  }
}

// A rename or a drop goes from `earlier` to `changed`, and then may sweep. That alters no
// record's contents, and each record whose contents the call left alone is unchanged.
proof fn sweep_keeps_changes<V: Owned>(store: Store<V>, changed: Store<V>, earlier: Store<V>) {
  require changed.records.changes_only_contents(earlier.records)
  require every id: RecordId {
    if changed.key_order(id) == earlier.key_order(id) { changed.keeps_layout_of(id, earlier) }
  }

  require identical(store.records, changed.records) and store.keeps_layouts_in_use(changed)
  claim every id: RecordId { identical(store.contents(id), changed.contents(id)) }
  claim every id: RecordId {
    if identical(changed.contents(id), earlier.contents(id)) { store.is_unchanged(id, earlier) }
  } by {
    same_keys_keep_their_layout(changed, earlier, id)
  }
}

internal proof fn short_path_is_right<V: Owned>(store: Store<V>, id: RecordId, key: Text) {
  require store.has_record(id)
  claim store.records.has_right_short_path(id, store.tree, key)

  slots.short_path_is_right(store.records, id, store.tree, key)
}

internal proof fn write_edits_one_value<V: Owned>(
  store: Store<V>,
  earlier: Store<V>,
  id: RecordId,
  key: Text,
  value: V,
) {
  require store.is_written(id, key, value, earlier)
  claim store.is_edited(id, key, value, earlier)

  if earlier.records.place_of(id, store.tree, key) is some(at) {
    slots.write_changes_one_value(store.records, earlier.records, id, store.tree, at, value)
  }

  if store.records.record(id) is some(after)
      and earlier.records.record(id) is some(before)
      and before.place_of(store.tree, key) is not none {
    record.write_sets_key(after, before, store.tree, key, value)
  }
}

// Counting one more record's keys, in the entry at `at`, keeps a tally right.
proof fn tally_grows(
  counts: Map<List<Text>, Size>,
  earlier: Map<List<Text>, Size>,
  all: [List<Text>],
  done: Int,
  at: Int,
) {
  spec before = earlier.entry_list()
  spec after = counts.entry_list()

  require 0 <= done < all.size and is_tally(earlier, all[..done])
  require 0 <= at <= before.size and after.size == max(before.size, at + 1)
  require after[at].key == all[done] and after[at].value == (before.get(at)?.value else 0) + 1
  require every i, entry in before {
    after[i].key == entry.key and (i == at or after[i].value == entry.value)
  }

  claim is_tally(counts, all[..done + 1])

  prove every i, entry in before { i == at or entry.key != all[done] }
  prove every entry in before {
    first_with(all[..done + 1], entry.key) == first_with(all[..done], entry.key)
      and first_with(all[..done], entry.key) < done
  }

  prove if at == before.size {
    not all[..done].has(all[done]) and first_with(all[..done + 1], all[done]) == done
  }
}
