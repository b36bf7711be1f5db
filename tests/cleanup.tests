// Checks the calls that list, rename and drop keys, and that share a record again.

import layouts { Hint, Options, RecordId, Store }

// Adds a record that's written as in "id=1 amount=5".
fn add(edit store: Store<Int>, fields: Str) -> RecordId {
  id = store.create()
  for field in fields.words() {
    (key, value) = field.cut('=')
    store.set(id, key, value?.to_int() else panic("a field needs a number"))
  }

  id
}

fn add_private(edit store: Store<Int>, fields: Str) -> RecordId {
  id = add(edit store, fields)
  store.make_private(id)
  id
}

fn key_lists_of(store: Store<Int>) -> List<Text> {
  store.key_lists().map(list => "{list.record_count} ({list.keys.join(" ")})")
}

test "key lists count shared and private records together, and the commonest is first" {
  var store = Store<Int>.new()
  expect store.key_lists() == []
  for fields in ["a=1", "b=1 a=1", "a=1 b=1"] { _ = add(edit store, fields) }
  _ = add_private(edit store, "a=1 b=1")
  _ = store.create()
  store.delete(add(edit store, "z=1"))
  expect key_lists_of(store) == ["2 (a b)", "1 (a)", "1 (b a)", "1 ()"]
}

test "a tie between key lists goes by the order of ids, and not by age" {
  var store = Store<Int>.new()
  deleted = add(edit store, "a=1")
  _ = add(edit store, "a=2")
  store.delete(deleted)
  _ = add_private(edit store, "b=3")
  expect key_lists_of(store) == ["1 (b)", "1 (a)"]
}

test "key lists differ even if their keys spell the same text" {
  var store = Store<Int>.new()
  for fields in ["ab=1", "a=1 b=1", "", "=1"] { _ = add_private(edit store, fields) }
  expect store.key_lists().map(list => list.keys) == [["ab"], ["a", "b"], [], [""]]
}
