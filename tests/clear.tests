// Checks the call that empties a store for the next batch.

import layouts { Hint, Options, RecordId, Store }
import ./helpers { add, add_private, is_private, key_lists_of, text_of }

fn expect_empty(store: Store<Int>) {
  expect store.record_count() == 0 and store.ids() == []
  expect store.key_lists() == [] and store.layout_count() == 1
}

test "emptying a new store returns 0" {
  var store = Store<Int>.new()
  expect store.clear() == 0
  expect_empty(store)
}

test "emptying counts shared, private and keyless records, and not deleted ones" {
  var store = Store<Int>.new()
  _ = add(edit store, "a=1 b=2")
  _ = add_private(edit store, "c=3")
  _ = store.create()
  store.delete(add(edit store, "d=4"))
  expect store.clear() == 3
  expect_empty(store)
  expect store.clear() == 0
}

test "a store whose records were all deleted starts afresh once it's emptied" {
  var store = Store<Int>.new()
  for id in ["a=1 b=2 c=3", "a=4", "z=5"].map(fields => add(edit store, fields)) {
    store.delete(id)
  }

  expect store.clear() == 0
  expect_empty(store)

  ids = ["b=6", "", "b=7"].map(fields => add(edit store, fields))
  expect store.ids() == ids and store.layout(ids[0]) == store.layout(ids[2])
  expect ids.map(id => text_of(store, id)) == ["b=6", "", "b=7"]
  expect ids.all(id => ["a", "c", "z"].all(key => not store.has(id, key)))
  expect key_lists_of(store) == ["2 (b)", "1 ()"]
}

test "an emptied store keeps its limits" {
  options = Options { max_keys: 2, max_removals: 1 }
  var store = Store<Int>.new(options)
  first = add(edit store, "a=1 b=2")
  store.remove(first, "a")
  expect store.clear() == 1 and store.options == options

  small = add(edit store, "a=3 b=4")
  large = add(edit store, "a=5 b=6 c=7")
  expect not is_private(store, small) and is_private(store, large)
  store.remove(small, "a")
  expect not is_private(store, small)
  store.remove(small, "b")
  expect is_private(store, small)
}

test "an id from an earlier batch never reaches a record, even after smaller batches" {
  var store = Store<Int>.new(), earlier = List<RecordId>()
  for size in [20, 3, 0, 1, 30, 20] {
    ids = List.filled_by(size, n => add(edit store, "a={n}"))
    expect earlier.all(id => not store.has_record(id) and not store.delete(id))

    // One slot is used more often than the others, and is vacant at the end.
    for _ in 0..size {
      passing = store.create()
      expect not earlier.has(passing) and store.delete(passing)
      earlier.push(passing)
    }

    expect store.ids() == ids and store.clear() == size
    earlier.extend(ids)
  }
}

test "a hint from an earlier batch isn't fooled when its key's number goes to another" {
  var store = Store<Int>.new(), hint = Hint("a")
  first = add(edit store, "a=1")
  expect store.get_hinted(first, edit hint) == 1
  store.clear()

  second = add(edit store, "b=2")
  expect store.get_hinted(second, edit hint) is none
  store.set(second, "a", 3)
  expect store.get_hinted(second, edit hint) == 3
}

// Renames one record's key again and again, and counts the layouts after each time.
fn layout_counts(take store: Store<Int>) -> List<Int> {
  id = add(edit store, "id=1 k0=2")
  List.filled_by(1000, n => {
    expect store.rename(id, "k{n}", "k{n + 1}") is :done
    store.layout_count()
  })
}

test "an emptied store frees unused layouts just when a new one does" {
  var store = Store<Int>.new()
  for n in 0..5000 { _ = add(edit store, "own{n}=1") }
  store.drop_unused_layouts()  // This puts the next sweep far off.
  expect store.clear() == 5000
  expect layout_counts(store) == layout_counts(Store<Int>.new())
}
