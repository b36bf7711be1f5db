// Checks that the store counts its layouts and frees the unused ones, however records come and go.

import layouts { Options, RecordId, Store }

test "layouts are counted, and all but the first list's can be dropped" (lists: List<List<u8>>) {
  set_time_limit(120s)
  var store = Store<Int>.new(), seen = Set<List<Text>>(), first_list = List<Text>()
  seen.add([])
  for picks in lists {
    id = store.create()
    for pick in picks {
      store.set(id, "{pick % 5}", 0)
      keys = store.keys(id)
      if keys[..keys.size - 1] == first_list { first_list = keys }
      seen.add(keys)
    }

    expect store.layout_count() == seen.size
  }

  for at, id in store.ids() {
    if at % 2 == 0 { expect store.delete(id) } else { store.make_private(id) }
  }

  store.drop_unused_layouts()
  expect store.layout_count() == 1 + first_list.size
}

// The ways in which a record can stop needing its layout.
type Ending = delete | make_private | outgrow | lose_keys

// Gives an empty record keys that no other has, and then has it leave their layout.
fn pass_through(edit store: Store<Int>, id: RecordId, keys: [Text], ending: Ending) {
  for key in keys { store.set(id, key, 0) }
  expect store.layout(id) is not none
  match ending {
    :delete => expect store.delete(id)
    :make_private => store.make_private(id)
    :outgrow => while store.layout(id) is not none { store.set(id, "{store.key_count(id)}", 0) }
    :lose_keys => for key in reverse keys { store.remove(id, key) }
  }
}

type KeyCount = u16 where 1 <= it <= 3

test "unused layouts never pile up" (key_count: KeyCount, ending: Ending, creates_first: Bool) {
  set_time_limit(120s)
  var store = Store<Int>.new(Options { max_keys: key_count })
  var waiting = List.filled_by(if creates_first { 700 } else { 0 }, _ => store.create())
  for round in 0..700 {
    id = waiting.pop() else store.create()
    pass_through(edit store, id, List.filled_by(key_count, n => "{round}.{n}"), ending)
    expect store.layout_count() < 320 * Int(key_count)
  }
}

// A kind of record, whose keys are all its own. So each key ends one layout.
data Shape { key_count: Size, key_size: Size }

const shapes = [
  Shape { key_count: 1, key_size: 16 },
  Shape { key_count: 64, key_size: 16 },
  Shape { key_count: 1000, key_size: 16 },
  Shape { key_count: 2, key_size: 50_000 },
]

// Roughly the memory that one key and its layout need.
fn Shape.key_bytes(self) -> Int { @key_size + 150 }

fn Shape.records_in(self, bytes: Int) -> Int { bytes / (@key_count * @key_bytes()) }

fn Shape.add_to(self, edit store: Store<Int>, name: Str) -> RecordId {
  id = store.create()
  for n in 0..@key_count { store.set(id, "{name}.{n}".pad_end(@key_size), n) }
  id
}

test "unused layouts take little memory, and sweeping them takes little time" {
  set_time_limit(120s)
  (early, passing) = (each(shapes), each(shapes))
  early_bytes = 1_000_000
  var store = Store<Int>.new(Options { max_keys: 1000 })
  for n in 0..early.records_in(early_bytes) { _ = early.add_to(edit store, "early {n}") }
  needed = store.layout_count()

  var added_bytes = early_bytes, swept_bytes = 0
  for n in 0..min(1500, passing.records_in(8_000_000)) {
    before = store.layout_count()
    store.delete(passing.add_to(edit store, "{n}"))
    added_bytes += passing.key_count * passing.key_bytes()

    // A sweep goes through all the layouts that it keeps.
    after = store.layout_count()
    if after < before + passing.key_count { swept_bytes += early_bytes }
    expect swept_bytes <= 2 * added_bytes
    expect (after - needed) * passing.key_bytes() <= early_bytes + 5_000_000
  }
}

test "a name that's new to the store adds no layouts" (lists: List<List<u8>>, picks: List<u8>) {
  set_time_limit(120s)
  var store = Store<Int>.new(Options { max_keys: 4 }), names = List.filled_by(5, n => "{n}")
  for list in lists {
    id = store.create()
    for pick in list { store.set(id, names[pick % 5], 0) }
  }

  for n, pick in picks {
    before = store.layout_count()
    store.rename_everywhere(replace(edit names[pick % 5], "new {n}"), "new {n}")
    expect store.layout_count() <= before
  }
}
