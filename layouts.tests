// Adds a record whose values count up from 0.
fn record_of(edit store: Store<Int>, keys: [Str]) -> RecordId {
  id = store.create()
  for at, key in keys { store.set(id, key, at) }
  id
}

fn text_of(store: Store<Int>, id: RecordId) -> Text {
  var entries = List<Text>()
  store.each(id, (key, value) => entries.push("{key}={value}"))
  entries.join(" ")
}

test "records with the same keys in the same order share a layout, and not their values" {
  var store = Store<Int>.new()
  first = record_of(edit store, ["x", "y"])
  second = record_of(edit store, ["x", "y"])
  flipped = record_of(edit store, ["y", "x"])
  expect store.set(second, "x", 7) == 0
  expect store.layout(first) == store.layout(second)
  expect store.layout(first) != store.layout(flipped)
  expect text_of(store, first) == "x=0 y=1" and text_of(store, second) == "x=7 y=1"
}

test "a record doesn't see the keys that a longer one added after its own" {
  var store = Store<Int>.new()
  short = record_of(edit store, ["x"])
  _ = record_of(edit store, ["x", "y", "z"])
  expect not store.has(short, "z") and store.remove(short, "y") is none
  expect store.set(short, "z", 5) is none
  expect text_of(store, short) == "x=0 z=5"
}

test "a record that loses a key shares the layout of those that never had it" {
  var store = Store<Int>.new()
  without = record_of(edit store, ["x", "z"])
  id = record_of(edit store, ["x", "y", "z"])
  expect store.remove(id, "y") == 1
  expect store.layout(id) == store.layout(without) and text_of(store, id) == "x=0 z=2"
  store.set(id, "y", 9)
  expect store.keys(id) == ["x", "z", "y"]
}

test "keys are compared byte for byte, and may be empty" {
  var store = Store<Int>.new()
  id = record_of(edit store, ["", "a", "A", "a ", "\u{e9}", "e\u{301}"])
  expect store.key_count(id) == 6 and store.get(id, "") == 0 and store.get(id, "e\u{301}") == 5
}

unique type Ticket { uses: Int }

test "a value that can't be copied is edited in place, and handed back" {
  var store = Store<Ticket>.new()
  id = store.create(1)
  _ = store.set(id, "bus", Ticket { uses: 0 })
  if edit store.get(id, "bus") is some(ticket) { ticket.uses += 1 }
  expect store.remove(id, "bus")?.uses == 1
}

data Found { key: Text }

test "each stops at its closure's first failure" {
  var store = Store<Int>.new()
  id = record_of(edit store, ["x", "y", "z"])
  expect store.each(id, (key, value) => if value > 0 { fail Found { key } }) fails Found {
    key: "y",
  }
}
