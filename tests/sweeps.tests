// Checks that the store frees unused layouts by itself, however its records come and go.

import layouts { Options, RecordId, Store }

// The ways in which a record can stop needing its layout.
type Ending = delete | make_private | outgrow | lose_keys

// Gives an empty record keys that no other has, and then has it leave their layout.
fn pass_through(edit store: Store<Int>, id: RecordId, keys: [Text], ending: Ending) {
  for key in keys { store.set(id, key, 0) }
  expect store.layout(id) is not none
  match ending {
    :delete => expect store.delete(id)
    :make_private => store.make_private(id)
    :outgrow => while store.layout(id) is not none { store.set(id, "{store.key_count(id)}", 0) }
    :lose_keys => for key in reverse keys { store.remove(id, key) }
  }
}

type KeyCount = u16 where 1 <= it <= 3

test "unused layouts never pile up" (key_count: KeyCount, ending: Ending, creates_first: Bool) {
  set_time_limit(120s)
  var store = Store<Int>.new(Options { max_keys: key_count })
  var waiting = List.filled_by(if creates_first { 700 } else { 0 }, _ => store.create())
  for round in 0..700 {
    id = waiting.pop() else store.create()
    pass_through(edit store, id, List.filled_by(key_count, n => "{round}.{n}"), ending)
    expect store.layout_count() < 320 * Int(key_count)
  }
}
