// Times a clean-up of a million records of 16 fields, which have twelve key lists between them.
// Each line has an answer, the time that it took and the memory afterward.
//
// Usage: cleanup calls|by_hand|private|unique
//
// `by_hand` has loops do the calls' work, and then shares the records again. With `private` the
// records start out private, and with `unique` each has a key of its own.

import layouts { Hint, Store }
import random
import ./report { time }

const record_count = 1_000_000

type Load = calls | by_hand | private | unique

fn fill(edit store: Store<Int>, load: Load) -> Int {
  common_keys = List.filled_by(14, n => "f{n}")
  var rng = random.new(1)
  for n in 0..record_count {
    id = store.create()
    store.set(id, "amt", n)
    for at, key in common_keys { store.set(id, key, at) }
    store.set(id, "own{if load is :unique { n } else { rng.below(12) }}", 0)
    if load is :private { store.make_private(id) }
  }

  store.record_count()
}

fn rename_by_hand(edit store: Store<Int>, key: Str, new_key: Str) -> Int {
  var count = 0
  for id in store.ids() {
    value = store.remove(id, key) else continue
    store.set(id, new_key, value)
    count += 1
  }

  count
}

fn drop_by_hand(edit store: Store<Int>, key: Str) -> Int {
  var count = 0
  for id in store.ids() {
    if store.remove(id, key) is not none { count += 1 }
  }

  count
}

fn share_all(edit store: Store<Int>) -> Int {
  var count = 0
  for id in store.ids() {
    if store.make_shared(id) { count += 1 }
  }

  count
}

fn total(store: Store<Int>, key: Str) -> Int {
  var hint = Hint(key), sum = 0
  for id in store.ids() {
    if store.get_hinted(id, edit hint) is some(value) { sum += value }
  }

  sum
}

fn usage() -> u8 {
  Log.line("usage: cleanup calls|by_hand|private|unique")
  2
}

fn main() -> u8 {
  [name] = Env.args() else return usage()
  load = Load.from_name(name) else return usage()
  by_hand = load is :by_hand

  var store = Store<Int>.new()
  time("fill", () => fill(edit store, load))
  time("total_amt", () => total(store, "amt"))
  time("rename", () => {
    if by_hand { return rename_by_hand(edit store, "amt", "amount") }
    store.rename_everywhere("amt", "amount")
  })

  for key in List.filled_by(6, n => "f{n}") {
    time("drop_{key}", () => {
      if by_hand { drop_by_hand(edit store, key) } else { store.drop_everywhere([key]) }
    })
  }

  time("shared", () => store.ids().count(id => store.layout(id) is not none))
  time("ten_keys", () => store.ids().count(id => store.key_count(id) == 10))
  time("key_lists", () => store.key_lists().size)
  time("share_again", () => share_all(edit store))
  time("total_amount", () => total(store, "amount"))
  time("total_f6", () => total(store, "f6"))
  0
}
