import sim
import tasks
import ./dictionary { Digest }
import ./tests/helpers { add, numbered_fields, text_of }

test "records with the same keys in the same order share a layout, and not their values" {
  var store = Store<Int>.new()
  first = add(edit store, "x=0 y=1")
  second = add(edit store, "x=0 y=1")
  flipped = add(edit store, "y=0 x=1")
  expect store.set(second, "x", 7) == 0
  expect store.layout(first) == store.layout(second)
  expect store.layout(first) != store.layout(flipped)
  expect text_of(store, first) == "x=0 y=1" and text_of(store, second) == "x=7 y=1"
}

test "a record doesn't see the keys that a longer one added after its own" {
  var store = Store<Int>.new()
  short = add(edit store, "x=0")
  _ = add(edit store, "x=0 y=1 z=2")
  expect not store.has(short, "z") and store.remove(short, "y") is none
  expect store.set(short, "z", 5) is none
  expect text_of(store, short) == "x=0 z=5"
}

test "a record that loses a key shares the layout of those that never had it" {
  var store = Store<Int>.new()
  without = add(edit store, "x=0 z=1")
  id = add(edit store, "x=0 y=1 z=2")
  expect store.remove(id, "y") == 1
  expect store.layout(id) == store.layout(without) and text_of(store, id) == "x=0 z=2"
  store.set(id, "y", 9)
  expect store.keys(id) == ["x", "z", "y"]
}

test "keys are compared byte for byte, and may be empty" {
  var store = Store<Int>.new()
  id = store.create()
  for at, key in ["", "a", "A", "a ", "\u{e9}", "e\u{301}"] { store.set(id, key, at) }
  expect store.key_count(id) == 6 and store.get(id, "") == 0 and store.get(id, "e\u{301}") == 5
}

unique type Ticket { uses: Int }

test "a value that can't be copied is edited in place, and handed back" {
  var store = Store<Ticket>.new()
  id = store.create(1)
  _ = store.set(id, "bus", Ticket { uses: 0 })
  if edit store.get(id, "bus") is some(ticket) { ticket.uses += 1 }
  expect store.remove(id, "bus")?.uses == 1
}

data Found { key: Text }

test "each stops at its closure's first failure" {
  var store = Store<Int>.new()
  id = add(edit store, "x=0 y=1 z=2")
  expect store.each(id, (key, value) => if value > 0 { fail Found { key } }) fails Found {
    key: "y",
  }
}

test "each stops at its closure's first failure, in a table or a long row too" {
  (key_count, makes_private) = each((3, true), (200, true), (200, false))
  var store = Store<Int>.new(Options { max_keys: 200 }), visits = 0
  id = add(edit store, numbered_fields("k", key_count))
  if makes_private { store.make_private(id) }
  expect (store.layout(id) is none) == makes_private

  expect store.each(id, (key, value) => {
    visits += 1
    if value > 0 { fail Found { key } }
  }) fails Found { key: "k1" }

  expect visits == 2
}

test "a capacity that's far too large or too small makes no difference" {
  var store = Store<Int>.new()
  a = store.create(1 << 40)
  b = store.create(1)
  expect store.keys(a) == []
  for id in [a, b] {
    for at, key in ["a", "b", "c"] { store.set(id, key, at + 1) }
  }

  expect text_of(store, a) == "a=1 b=2 c=3" and text_of(store, b) == "a=1 b=2 c=3"
  expect store.layout(a) is not none and store.layout(a) == store.layout(b)
}

fn numbered_keys(count: Size) -> List<Text> { List.filled_by(count, n => "key {n}") }

test "a record switches at its 65th key, and keeps its values and their order" {
  var store = Store<Int>.new()
  id = store.create()
  keys = numbered_keys(65)
  for at, key in keys[..64] { store.set(id, key, at) }
  expect store.set(id, "key 3", 3) == 3  // This isn't a new key.
  expect store.layout(id) is not none

  before = text_of(store, id)
  store.set(id, "key 64", 64)
  expect store.layout(id) is none and text_of(store, id) == "{before} key 64=64"
}

test "a record switches at its fifth removal, and a key that isn't there doesn't count" {
  var store = Store<Int>.new()
  id = add(edit store, "a=0 b=1 c=2 d=3 e=4 f=5 g=6 h=7")
  for key in ["b", "b", "h", "d", "nothing", "f", "nothing"] { store.remove(id, key) }
  expect store.layout(id) is not none
  expect store.remove(id, "a") == 0
  expect store.layout(id) is none and text_of(store, id) == "c=2 e=4 g=6"
}

test "a private record keeps its order as keys come and go, and makes no layouts" {
  var store = Store<Int>.new()
  id = store.create()
  store.make_private(id)
  keys = numbered_keys(1000)
  for at, key in keys {
    store.set(id, key, at)
    if at >= 300 { expect store.remove(id, keys[at - 300]) == at - 300 }
  }

  expect store.keys(id) == keys[700..] and store.layout_count() == 1
}

test "a record can share as many keys as the options allow" {
  set_time_limit(120s)
  var store = Store<Int>.new(Options { max_keys: 65_535 })
  id = store.create()
  keys = numbered_keys(65_536)
  for at, key in keys[..65_535] { store.set(id, key, at) }
  expect store.layout(id) is not none and store.get(id, "key 65534") == 65_534
  store.set(id, "key 65535", 65_535)
  expect store.layout(id) is none and store.keys(id) == keys
}

test "a record can lose as many keys as the options allow" {
  var store = Store<Int>.new(Options { max_removals: 65_535 })
  id = store.create()
  for round in 1..=65_536 {
    store.set(id, "x", round)
    store.remove(id, "x")
    expect (store.layout(id) is none) == (round == 65_536)
  }
}

test "a hint follows its key through a removal and a switch, and can edit the value" {
  var store = Store<Int>.new(), hint = Hint("y")
  id = add(edit store, "x=0 y=1 z=2")
  expect store.get_hinted(id, edit hint) == 1
  store.remove(id, "x")
  if edit store.get_hinted(id, edit hint) is some(value) { value += 10 }
  store.make_private(id)
  if edit store.get_hinted(id, edit hint) is some(value) { value += 100 }
  expect text_of(store, id) == "y=111 z=2"
  store.remove(id, "y")
  expect store.get_hinted(id, edit hint) is none
}

test "a hint isn't fooled by a copy of the store, where a layout's number means other keys" {
  var store = Store<Int>.new(), hint = Hint("y")
  id = add(edit store, "x=0")
  var other = copy store
  store.set(id, "y", 1)
  other.set(id, "z", 2)
  expect store.layout(id) == other.layout(id)
  expect store.get_hinted(id, edit hint) == 1 and other.get_hinted(id, edit hint) is none
}

test "a deleted record's id doesn't reach the record that takes its slot" {
  var store = Store<Int>.new()
  deleted = add(edit store, "x=0")
  store.delete(deleted)
  id = add(edit store, "x=0")
  expect not store.delete(deleted) and store.ids() == [id]

  sim.allow_panics(1)
  expect tasks.isolated(() => store.has(deleted, "x")) fails tasks.StopReport { .. }
}

test "each call panics on a deleted record's id, whatever has its slot now" {
  var store = Store<Int>.new()
  deleted = add(edit store, "x=0 y=1")
  if each(false, true) { _ = store.delete(deleted) } else { _ = store.clear() }
  if each(false, true) {
    id = add(edit store, "x=0")
    if each(false, true) { store.make_private(id) }
  }

  call = each(Call.all)
  sim.allow_panics(1)
  expect tasks.isolated(() => call.make(store, deleted)) fails tasks.StopReport { .. }
}

type Call =
  | get
  | get_hinted
  | replace
  | add
  | remove
  | rename
  | make_private
  | make_shared
  | keys
  | key_count
  | layout

fn Call.make(self, take store: Store<Int>, id: RecordId) {
  var hint = Hint("x")
  match self {
    :get => _ = store.get(id, "x")
    :get_hinted => _ = store.get_hinted(id, edit hint)
    :replace => _ = store.set(id, "x", 1)
    :add => _ = store.set(id, "y", 1)
    :remove => _ = store.remove(id, "x")
    :rename => _ = store.rename(id, "x", "x")
    :make_private => store.make_private(id)
    :make_shared => _ = store.make_shared(id)
    :keys => _ = store.keys(id)
    :key_count => _ = store.key_count(id)
    :layout => _ = store.layout(id)
  }
}

// No call shows which keys a store holds, so tests/sweeps.tests uses this too.
pub fn key_number(store: Store<Int>, key: Str) -> u32? {
  store.tree.dictionary.find(key, Digest.of(key))
}

test "a key is freed with the last layout that has it, and not before" {
  var store = Store<Int>.new()
  _ = add(edit store, "id=0")
  first = add(edit store, "both=0 id=1 first=2")
  second = add(edit store, "second=0 both=1")

  store.delete(first)
  store.drop_unused_layouts()
  expect key_number(store, "first") is none and text_of(store, second) == "second=0 both=1"

  store.delete(second)
  store.drop_unused_layouts()
  expect key_number(store, "second") is none and key_number(store, "both") is none
  expect key_number(store, "id") is not none
}

test "a hint isn't fooled when a dropped layout's number goes to other keys" {
  var store = Store<Int>.new(), hint = Hint("x")
  _ = add(edit store, "id=0")
  first = add(edit store, "a=0 x=1")
  layout = store.layout(first)
  expect store.get_hinted(first, edit hint) == 1
  store.delete(first)
  store.drop_unused_layouts()

  second = add(edit store, "x=0 b=1")
  expect store.layout(second) == layout and store.get_hinted(second, edit hint) == 0
}

port Drops {
  note(name: Text)
}

unique type Noisy { name: Text } cleanup Drops.note(name)

type FakeDrops { names: List<Text> = [] }

FakeDrops is Drops {
  fn note(edit self, name: Text) { @names.push(name) }
}

test "a deleted record's values are dropped at once, and no others" with Drops = FakeDrops {} {
  var store = Store<Noisy>.new()
  ids = List.filled_by(3, _ => store.create())
  for key in ["x", "y"] {
    for n, id in ids { _ = store.set(id, key, Noisy { name: "{key}{n}" }) }
  }

  store.make_private(ids[2])
  store.delete(ids[0])
  expect Drops.names == ["x0", "y0"] and store.get(ids[1], "x")?.name == "x1"
  store.delete(ids[2])
  expect Drops.names[2..].sorted() == ["x2", "y2"]
}

test "a dropped key's values are dropped at once, and no others" with Drops = FakeDrops {} {
  // The records are in a page, in a small table, shared but apart, and in a large table.
  var store = Store<Noisy>.new(Options { max_keys: 200 })
  for n, key_count in [3, 3, 200, 200] {
    id = store.create()
    for at, key in numbered_keys(key_count) { _ = store.set(id, key, Noisy { name: "{n}.{at}" }) }
    if n % 2 == 1 { store.make_private(id) }
  }

  expect store.rename_everywhere("key 0", "x") == 4 and Drops.names == []
  expect store.drop_everywhere(["key 2", "x"]) == 4
  expect Drops.names.sorted() == ["0.0", "0.2", "1.0", "1.2", "2.0", "2.2", "3.0", "3.2"]
}

test "emptying a store drops each value at once, and frees the keys" with Drops = FakeDrops {} {
  // The records are in a page, in a small table, shared but apart, and in a large table.
  var store = Store<Noisy>.new(Options { max_keys: 200 }), names = List<Text>()
  for n, key_count in [3, 3, 200, 200] {
    id = store.create()
    for at, key in numbered_keys(key_count) {
      _ = store.set(id, key, Noisy { name: "{n}.{at}" })
      names.push("{n}.{at}")
    }

    if n % 2 == 1 { store.make_private(id) }
  }

  expect Drops.names == [] and store.clear() == 4
  expect Drops.names.sorted() == names.sorted() and store.tree.dictionary.id_limit() == 0
}

test "an id from another store doesn't reach a slot that has no record" {
  var store = Store<Int>.new(), other = Store<Int>.new()
  store.delete(store.create())
  other.delete(other.create())
  ids = List.filled_by(20, _ => other.create())
  expect ids.all(id => not store.has_record(id) and not store.delete(id))
}

test "the key that switches a record isn't kept for the layouts, where nothing would free it" {
  var store = Store<Int>.new(Options { max_keys: 1 })
  _ = add(edit store, "id=0 own=1")
  expect key_number(store, "own") is none
}

test "a private record keeps its values and order as its keys outgrow a small table" {
  set_time_limit(120s)
  for padding_size in [0, 100, 40_000] {
    for switch_at in [0, 1, 30] {
      outgrow_small_table("\u{e9}".repeat(padding_size), switch_at)
    }
  }
}

fn outgrow_small_table(padding: Str, switch_at: Int) {
  var store = Store<Int>.new(), keys = List<Text>()
  id = store.create()
  for n in 0..(if padding.size > 1000 { 32 } else { 140 }) {
    if n == switch_at { store.make_private(id) }
    keys.push("{padding}{n}")
    expect store.set(id, keys[n], 0) is none and store.set(id, keys[n], n) == 0
  }

  expect store.keys(id) == keys
  for n, key in keys { expect store.remove(id, key) == n }
}

test "a hint isn't fooled when a dropped key's number goes to another key" {
  padding = each("", "a_key_that_is_too_long_for_its_digest_")
  var store = Store<Int>.new(), hint = Hint("{padding}x")
  _ = add(edit store, "id=0")
  first = add(edit store, "{padding}x=0")
  expect store.get_hinted(first, edit hint) == 0
  store.delete(first)
  store.drop_unused_layouts()

  second = add(edit store, "{padding}y=0")
  expect store.get_hinted(second, edit hint) is none
  store.set(second, "{padding}x", 7)
  expect store.get_hinted(second, edit hint) == 7
}
