// Checks that the store counts its layouts and frees the unused ones, however records come and go.

import layouts { Options, RecordId, Store, key_number }
import ./helpers { add, is_private, numbered_fields, text_of }

test "layouts are counted, and all but the first list's can be dropped" (lists: List<List<u8>>) {
  set_time_limit(120s)
  var store = Store<Int>.new(), seen = Set<List<Text>>(), first_list = List<Text>()
  seen.add([])
  for picks in lists {
    id = store.create()
    for pick in picks {
      store.set(id, "{pick % 5}", 0)
      keys = store.keys(id)
      if keys[..keys.size - 1] == first_list { first_list = keys }
      seen.add(keys)
    }

    expect store.layout_count() == seen.size
  }

  for at, id in store.ids() {
    if at % 2 == 0 { expect store.delete(id) } else { store.make_private(id) }
  }

  store.drop_unused_layouts()
  expect store.layout_count() == 1 + first_list.size
}

// The ways in which a record can stop needing its layout.
type Ending = delete | make_private | outgrow | lose_keys

// Gives an empty record keys that no other has, and then has it leave their layout.
fn pass_through(edit store: Store<Int>, id: RecordId, keys: [Text], ending: Ending) {
  for key in keys { store.set(id, key, 0) }
  expect store.layout(id) is not none
  match ending {
    :delete => expect store.delete(id)
    :make_private => store.make_private(id)
    :outgrow => while store.layout(id) is not none { store.set(id, "{store.key_count(id)}", 0) }
    :lose_keys => for key in reverse keys { store.remove(id, key) }
  }
}

type KeyCount = u16 where 1 <= it <= 3

test "unused layouts never pile up" (key_count: KeyCount, ending: Ending, creates_first: Bool) {
  set_time_limit(120s)
  var store = Store<Int>.new(Options { max_keys: key_count })
  var waiting = List.filled_by(if creates_first { 700 } else { 0 }, _ => store.create())
  for round in 0..700 {
    id = waiting.pop() else store.create()
    pass_through(edit store, id, List.filled_by(key_count, n => "{round}.{n}"), ending)
    expect store.layout_count() < 320 * Int(key_count)
  }
}

// A kind of record, whose keys are all its own. So each key ends one layout.
data Shape { key_count: Size, key_size: Size }

const shapes = [
  Shape { key_count: 1, key_size: 16 },
  Shape { key_count: 64, key_size: 16 },
  Shape { key_count: 1000, key_size: 16 },
  Shape { key_count: 2, key_size: 50_000 },
]

// Roughly the memory that one key and its layout need.
fn Shape.key_bytes(self) -> Int { @key_size + 150 }

fn Shape.records_in(self, bytes: Int) -> Int { bytes / (@key_count * @key_bytes()) }

fn Shape.add_to(self, edit store: Store<Int>, name: Str) -> RecordId {
  id = store.create()
  for n in 0..@key_count { store.set(id, "{name}.{n}".pad_end(@key_size), n) }
  id
}

test "unused layouts take little memory, and sweeping them takes little time" {
  set_time_limit(120s)
  (early, passing) = (each(shapes), each(shapes))
  early_bytes = 1_000_000
  var store = Store<Int>.new(Options { max_keys: 1000 })
  for n in 0..early.records_in(early_bytes) { _ = early.add_to(edit store, "early {n}") }
  needed = store.layout_count()

  var added_bytes = early_bytes, swept_bytes = 0
  for n in 0..min(1500, passing.records_in(8_000_000)) {
    before = store.layout_count()
    store.delete(passing.add_to(edit store, "{n}"))
    added_bytes += passing.key_count * passing.key_bytes()

    // A sweep goes through all the layouts that it keeps.
    after = store.layout_count()
    if after < before + passing.key_count { swept_bytes += early_bytes }
    expect swept_bytes <= 2 * added_bytes
    expect (after - needed) * passing.key_bytes() <= early_bytes + 5_000_000
  }
}

test "a name that's new to the store adds no layouts" (lists: List<List<u8>>, picks: List<u8>) {
  set_time_limit(120s)
  var store = Store<Int>.new(Options { max_keys: 4 }), names = List.filled_by(5, n => "{n}")
  for list in lists {
    id = store.create()
    for pick in list { store.set(id, names[pick % 5], 0) }
  }

  for n, pick in picks {
    before = store.layout_count()
    store.rename_everywhere(replace(edit names[pick % 5], "new {n}"), "new {n}")
    expect store.layout_count() <= before
  }
}

test "layouts don't pile up as records with keys of their own come and go" {
  var store = Store<Int>.new()
  kept = add(edit store, "id=0 name=1")
  layout = store.layout(kept)
  for n in 0..5000 {
    store.delete(add(edit store, "id=0 key{n}=1"))
    expect store.layout_count() < 300
  }

  again = add(edit store, "id=0 name=1")
  expect store.layout(kept) == layout and store.layout(again) == layout
}

test "keys don't pile up as records with keys of their own come and go" {
  var store = Store<Int>.new()
  for n in 0..2000 {
    store.delete(add(edit store, "id=0 key{n}=1"))
    expect key_number(store, "key{n}") is some(number) and number < 300
  }
}

test "layouts don't pile up when all the records were created first" {
  var store = Store<Int>.new()
  ids = List.filled_by(2000, _ => store.create())
  for n, id in ids {
    store.set(id, "key {n}", n)
    store.delete(id)
  }

  expect store.layout_count() < 400
}

fn add_own_keys(edit store: Store<Int>, id: RecordId, owner: Int, count: Size) {
  for n in 0..count { store.set(id, "{owner}.{n}", n) }
}

test "layouts don't pile up as records add to key lists that are already their own" {
  var store = Store<Int>.new()
  ids = List.filled_by(1000, n => add(edit store, "key{n}=0"))
  for n, id in ids {
    add_own_keys(edit store, id, n, 60)
    store.delete(id)
  }

  expect store.layout_count() < 30_000
}

test "a few small records don't make the store sweep many keys again and again" {
  var store = Store<Int>.new(Options { max_keys: 20_000 }), sweeps = 0
  wide = store.create()
  add_own_keys(edit store, wide, 0, 20_000)
  for n in 0..3000 {
    before = store.layout_count()
    store.delete(add(edit store, "key{n}=0"))
    if store.layout_count() <= before { sweeps += 1 }
  }

  expect sweeps <= 1
}

test "layouts don't pile up as one record's keys keep changing" {
  var store = Store<Int>.new(Options { max_removals: 65_535 })
  id = add(edit store, "id=0")
  for n in 0..5000 {
    store.set(id, "key {n}", n)
    expect store.remove(id, "key {n}") == n and store.layout_count() < 300
  }
}

test "layouts don't pile up as one record's key is renamed" {
  var store = Store<Int>.new()
  id = add(edit store, "id=1 k0=2")
  for n in 0..2000 {
    expect store.rename(id, "k{n}", "k{n + 1}") == :done and store.layout_count() < 300
  }
}

test "renaming each of a record's keys leaves few layouts, once the unused ones are freed" {
  var store = Store<Int>.new()
  id = add(edit store, numbered_fields("F", 64))
  for n in 0..64 { expect store.rename(id, "F{n}", "f{n}") == :done }
  layout = store.layout(id)
  store.drop_unused_layouts()
  expect store.layout(id) == layout
  expect store.layout_count() <= 129

  twin = add(edit store, numbered_fields("f", 64))
  expect store.layout(twin) == layout and text_of(store, id) == text_of(store, twin)
}

// The store has each new name already, so each rename builds layouts.
test "layouts don't pile up as keys are renamed everywhere" {
  set_time_limit(120s)
  var store = Store<Int>.new(Options { max_keys: 1000 })
  a = add(edit store, numbered_fields("F", 1000))
  b = add(edit store, numbered_fields("f", 1000))
  for n in 0..1000 {
    expect store.rename_everywhere("F{n}", "f{n}") == 1
    expect store.layout_count() < 150_000  // Without sweeps, there would be 501,501 in the end.
  }

  expect store.layout(a) == store.layout(b) and not is_private(store, a)
  store.drop_unused_layouts()
  expect store.layout_count() == 2001
}

test "layouts don't pile up as keys are dropped" {
  var store = Store<Int>.new(Options { max_keys: 1000 })
  _ = add(edit store, numbered_fields("more", 1000))
  for n in 0..400 {
    expect store.drop_everywhere(["more{n}"]) == 1
    expect store.layout_count() < 150_000  // Without sweeps, there would be 320,000 in the end.
  }
}

test "layouts don't pile up as records are shared again" {
  var store = Store<Int>.new()
  for n in 0..2000 {
    id = store.create()
    store.make_private(id)
    store.set(id, "k{n}", n)
  }

  for id in store.ids() {
    expect store.make_shared(id) and store.delete(id) and store.layout_count() < 400
  }
}
