// Times loads that are unlike the one in load.stet, to show what tuning for that one costs others.
// Each line has a checksum, the time that it took and the memory afterward.

import layouts { Hint, Options, RecordId, Store }
import random
import ./report { time }

fn numbered_keys(prefix: Str, count: Size) -> List<Text> {
  List.filled_by(count, n => "{prefix}{n}")
}

// Adds up one key's values, with and without a hint.
fn total_of(store: Store<Int>, ids: [RecordId], key: Str) -> Int {
  var hint = Hint(key)
  ids.sum(id => (store.get(id, key) else 0) + (store.get_hinted(id, edit hint) else 0))
}

// Many stores with one small record each.
fn tiny_stores() -> Int {
  keys = numbered_keys("key", 3)
  var total = 0
  for n in 0..200_000 {
    var store = Store<Int>.new()
    id = store.create()
    for key in keys { store.set(id, key, n) }
    total += total_of(store, [id], "key1")
  }

  total
}

// Every record gets its first key, then every record its second, and so on.
fn fill_by_columns(keys: [Text], record_count: Size, is_shuffled: Bool) -> Int {
  var store = Store<Int>.new(Options { max_keys: 5000 }), rng = random.new(1)
  var ids = List.filled_by(record_count, _ => store.create())
  if is_shuffled { rng.shuffle(edit ids) }
  for key in keys {
    for n, id in ids { store.set(id, key, n) }
  }

  keys.sum(key => total_of(store, ids, key))
}

// Each record has one of `list_count` lists of ten keys, which are drawn from `keys`.
fn fill_from_lists(keys: [Text], list_count: Size) -> Int {
  var store = Store<Int>.new(), rng = random.new(1)
  lists = List.filled_by(list_count, _ => List.filled_by(10, _ => rng.below(keys.size)))
  ids = List.filled_by(300_000, n => {
    id = store.create()
    for key in lists[rng.below(list_count)] { store.set(id, keys[key], n) }
    id
  })

  lists[0].sum(key => total_of(store, ids, keys[key]))
}

// Records are used as ordinary maps, whose keys keep changing.
fn churn(record_count: Size, key_count: Size) -> Int {
  keys = numbered_keys("key", key_count)
  var store = Store<Int>.new(), rng = random.new(1), total = 0
  ids = List.filled_by(record_count, _ => store.create())
  for n in 0..2_000_000 {
    id = ids[rng.below(record_count)]
    store.set(id, keys[rng.below(key_count)], n)
    total += store.remove(id, keys[rng.below(key_count)]) else 0
  }

  total
}

// Each record is deleted before the next is made.
fn one_at_a_time() -> Int {
  keys = numbered_keys("key", 10)
  var store = Store<Int>.new(), total = 0
  for n in 0..1_000_000 {
    id = store.create()
    for key in keys { store.set(id, key, n) }
    total += store.get(id, "key5") else 0
    store.delete(id)
  }

  total
}

fn main() {
  time("tiny_stores", tiny_stores)
  time("columns", () => fill_by_columns(numbered_keys("key", 12), 300_000, false))
  time("shuffled_columns", () => fill_by_columns(numbered_keys("key", 12), 300_000, true))
  time("wide_records", () => fill_by_columns(numbered_keys("key", 2000), 1000, false))
  time("long_keys", () => fill_from_lists(numbered_keys("org.example.orders.attributes.", 50), 12))
  time("many_keys", () => fill_from_lists(numbered_keys("key", 20_000), 1000))
  time("many_layouts", () => fill_from_lists(numbered_keys("key", 50), 100_000))
  time("small_private", () => churn(1000, 30))
  time("large_private", () => churn(1, 100_000))
  time("one_at_a_time", one_at_a_time)
}
