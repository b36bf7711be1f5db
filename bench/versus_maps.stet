// Times a million records in a store, or in a Map each, and prints how much memory they take. Each
// millisecond is a nanosecond for each record.
//
// Usage: versus_maps store|maps dozen|unique
// With `dozen` the records have twelve lists of 6 to 11 keys between them. With `unique` each also
// has a key that no other does, which is the store's worst case.

import layouts { Hint, Store }
import random
import ./report { time }

const record_count = 1_000_000

const fields = [
  "id", "created_at", "kind", "customer", "currency", "country", "status", "description",
  "reference", "channel", "discount", "updated_at", "warehouse", "shipping_address",
]

// Every list has "id" first and "amount" somewhere.
fn key_lists() -> List<List<Text>> {
  var rng = random.new(1)
  List.filled_by(12, n => {
    var others: List<Text> = fields[1..].map(field => "{field}")
    rng.shuffle(edit others)
    others.truncate(4 + n % 6)
    others.insert(rng.below(others.size), "amount")
    others.insert(0, "id")
    others
  })
}

fn run_store(lists: [List<Text>], picks: [u8], has_unique_key: Bool) {
  var store = Store<Int>.new()
  time("build", () => {
    for n, pick in picks {
      id = store.create(lists[pick].size + Int(has_unique_key))
      for at, key in lists[pick] { store.set(id, key, n + at) }
      if has_unique_key { store.set(id, "key {n}", n) }
    }

    store.record_count()
  })

  ids = store.ids()
  var amount = Hint("amount")
  time("get", () => ids.sum(id => store.get(id, "amount") else panic("no amount")))
  time("get_hinted", () => ids.sum(id => store.get_hinted(id, edit amount) else panic("no amount")))
  time("remove", () => ids.sum(id => store.remove(id, "amount") else panic("no amount")))
}

fn run_maps(lists: [List<Text>], picks: [u8], has_unique_key: Bool) {
  var maps = List<Map<Text, Int>>()
  time("build", () => {
    for n, pick in picks {
      var map = Map<Text, Int>()
      map.reserve(lists[pick].size + Int(has_unique_key))
      for at, key in lists[pick] { map[key] = n + at }
      if has_unique_key { map["key {n}"] = n }
      maps.push(map)
    }

    maps.size
  })

  time("get", () => maps.sum(map => map["amount"]))

  // This is a Map's fastest removal, though it loses the keys' order.
  time("remove", () => {
    var total = 0
    for edit map in maps { total += map.swap_remove("amount") else panic("no amount") }
    total
  })
}

fn main() -> u8 {
  lists = key_lists()
  var rng = random.new(2)
  picks = List.filled_by(record_count, _ => u8(rng.below(lists.size)))
  match Env.args() {
    ["store", "dozen"] => run_store(lists, picks, false)
    ["store", "unique"] => run_store(lists, picks, true)
    ["maps", "dozen"] => run_maps(lists, picks, false)
    ["maps", "unique"] => run_maps(lists, picks, true)
    else => {
      Log.line("usage: versus_maps store|maps dozen|unique")
      return 2
    }
  }

  0
}
