// Rules that take more than one call to state. Nothing imports this file, but its claims are
// proved.

import ./contents { Contents }
import ./layouts {
  Hint, RecordId, Store, get_reads_contents, same_keys_share_a_layout, short_path_is_right,
  write_edits_one_value,
}

// Two shared records have one layout exactly when `keys` gives the same list for both.
pub fn keys_decide_the_layout(store: Store<Int>, a: RecordId, b: RecordId) -> Bool {
  claim result

  if store.layout(a) is none or store.layout(b) is none { return true }
  proof same_keys_share_a_layout(store, a, b)
  (store.layout(a) == store.layout(b)) == (store.keys(a) == store.keys(b))
}

// A hint finds what `get` does, whatever it remembers, and stays a hint for the same key.
pub fn hint_changes_no_answer(store: Store<Int>, id: RecordId, edit hint: Hint) -> Bool {
  claim result and hint.key == old hint.key

  proof if store.has_record(id) { get_reads_contents(store, id, hint.key) }
  expected = store.get(id, hint.key)
  store.get_hinted(id, edit hint) == expected
}

// The claim above says nothing of a call that panics, so this says that no hint can cause one.
pub fn lookups_always_answer(store: Store<Int>, id: RecordId, edit hint: Hint) -> (Int?, Int?) {
  require store.has_record(id)
  claim never panics
  claim terminates

  plain = store.get(id, hint.key)
  (plain, store.get_hinted(id, edit hint))
}

// Nor can anything that a live record holds make these calls panic.
pub fn listings_never_panic(
  store: Store<Int>,
  id: RecordId,
) -> (Int?, Size, List<Text>, List<RecordId>) {
  require store.has_record(id)
  claim never panics

  (store.layout(id), store.key_count(id), store.keys(id), store.ids())
}

// An edit through `get` changes that one value, as `set` would, and nothing else.
pub fn edit_through_get(edit store: Store<Int>, id: RecordId, key: Str, value: Int) {
  claim store.is_edited(id, key, value, old store)

  proof if store.has_record(id) { short_path_is_right(store, id, key) }
  if edit store.get(id, key) is some(place) { place = value }
  proof write_edits_one_value(store, old store, id, key, value)
}

// So does an edit through a hint, whatever the hint remembers.
pub fn edit_through_hint(edit store: Store<Int>, id: RecordId, edit hint: Hint, value: Int) {
  claim store.is_edited(id, hint.key, value, old store)

  proof if store.has_record(id) { short_path_is_right(store, id, hint.key) }
  if edit store.get_hinted(id, edit hint) is some(place) { place = value }
  proof write_edits_one_value(store, old store, id, hint.key, value)
}

// A record that's created after the store is emptied has only what it's given, and no earlier id
// reaches it or any other.
pub fn next_batch_starts_afresh(edit store: Store<Int>, key: Str, value: Int) -> RecordId {
  claim store.has_record(result) and store.options == (old store).options
  claim every other: Text {
    store.get(result, other) == if other == key { some(value) } else { none }
  }

  claim every id: RecordId {
    if (old store).has_record(id) or (old store).was_deleted(id) { not store.has_record(id) }
  }

  store.clear()
  created = store.create()
  spec blank = store
  store.set(created, key, value)
  prove every other: Text { blank.get(created, other) is none } by {
    get_reads_contents(blank, created, other)
  }

  created
}

// `each` visits every key once, in order, with the value that `get` returns for it.
pub fn entries_of(store: Store<Int>, id: RecordId) -> List<(Text, Int)> {
  claim result.size == store.key_order(id).size
  claim every at, entry in result {
    entry.0 == store.key_order(id)[at] and store.get(id, entry.0) == entry.1
  }

  var entries = List<(Text, Int)>()
  store.each(id, (key, value) => {
    invariant starts_contents(entries, store.contents(id))

    entries.push((key, value))
  })

  prove every entry in entries { store.get(id, entry.0) == entry.1 } by {
    get_reads_contents(store, id, entry.0)
  }

  entries
}

spec fn starts_contents(entries: [(Text, Int)], contents: Contents<Int>) -> Bool {
  entries.size <= contents.keys.size and every at, entry in entries {
    entry.0 == contents.keys[at] and entry.1 == contents.values[at]
  }
}
