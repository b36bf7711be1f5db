// Times emptying a store of a million records of 16 fields, and the batches that follow. Each line
// has an answer, the time that it took and the memory afterward.
//
// Usage: batches call|by_hand
//
// `by_hand` has a loop delete the records.

import layouts { Hint, Store }
import ./report { time }

const record_count = 1_000_000

type Way = call | by_hand

fn fill(edit store: Store<Int>) -> Int {
  keys = List.filled_by(16, n => "f{n}")
  for n in 0..record_count {
    id = store.create()
    for key in keys { store.set(id, key, n) }
  }

  store.record_count()
}

// Counts the records that are listed in the place where they were created.
fn count_in_order(store: Store<Int>) -> Int {
  var hint = Hint("f7"), count = 0
  for n, id in store.ids() {
    if store.get_hinted(id, edit hint) == n { count += 1 }
  }

  count
}

fn empty(edit store: Store<Int>, way: Way) -> Int {
  if way is :call { return store.clear() }
  count = store.record_count()
  for id in store.ids() { store.delete(id) }
  store.drop_unused_layouts()
  count
}

// Fills and empties twenty stores, one after another, and keeps them all.
fn keep_stores(edit kept: List<Store<Int>>, way: Way) -> Int {
  var count = 0
  for _ in 0..20 {
    var store = Store<Int>.new()
    _ = fill(edit store)
    count += empty(edit store, way)
    kept.push(store)
  }

  count
}

// Renames a new record's key 100,000 times, and returns the most layouts that the store had.
fn most_layouts(edit store: Store<Int>) -> Int {
  id = store.create()
  store.set(id, "id", 1)
  store.set(id, "k0", 2)
  var most = 0
  for n in 0..100_000 {
    if store.rename(id, "k{n}", "k{n + 1}") is not :done { panic("a rename was refused") }
    most = max(most, store.layout_count())
  }

  most
}

fn usage() -> u8 {
  Log.line("usage: batches call|by_hand")
  2
}

fn main() -> u8 {
  [name] = Env.args() else return usage()
  way = Way.from_name(name) else return usage()

  var store = Store<Int>.new(), kept = List<Store<Int>>()
  for _ in 0..3 {
    time("fill", () => fill(edit store))
    time("in_order", () => count_in_order(store))
    time("empty", () => empty(edit store, way))
  }

  time("most_layouts", () => most_layouts(edit store))
  time("keep_stores", () => keep_stores(edit kept, way))
  time("kept_layouts", () => kept.sum(each_store => each_store.layout_count()))
  0
}
