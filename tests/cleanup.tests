// Checks the calls that list, rename and drop keys, and that share a record again.

import layouts { Hint, KeyTaken, Options, RecordId, Store }
import ./helpers { add, add_private, is_private, key_lists_of, numbered_fields, text_of }

// Fields to put after a record's others.
fn more_fields(count: Size) -> Text { " " + numbered_fields("more", count) }

test "key lists count shared and private records together, and the commonest is first" {
  var store = Store<Int>.new()
  expect store.key_lists() == []
  for fields in ["a=1", "b=1 a=1", "a=1 b=1"] { _ = add(edit store, fields) }
  _ = add_private(edit store, "a=1 b=1")
  _ = store.create()
  store.delete(add(edit store, "z=1"))
  expect key_lists_of(store) == ["2 (a b)", "1 (a)", "1 (b a)", "1 ()"]
}

test "a tie between key lists goes by the order of ids, and not by age" {
  var store = Store<Int>.new()
  deleted = add(edit store, "a=1")
  _ = add(edit store, "a=2")
  store.delete(deleted)
  _ = add_private(edit store, "b=3")
  expect key_lists_of(store) == ["1 (b)", "1 (a)"]
}

test "key lists differ even if their keys spell the same text" {
  var store = Store<Int>.new()
  for fields in ["ab=1", "a=1 b=1", "", "=1"] { _ = add_private(edit store, fields) }
  expect store.key_lists().map(list => list.keys) == [["ab"], ["a", "b"], [], [""]]
}

test "a renamed key keeps its place and value, and hints follow the change" {
  var store = Store<Int>.new(), amt = Hint("amt"), amount = Hint("amount")
  a = add(edit store, "id=1 amt=5 note=7")
  b = add(edit store, "id=2 amount=6 note=8")
  expect store.get_hinted(a, edit amt) == 5 and store.get_hinted(b, edit amt) is none
  expect store.get_hinted(a, edit amount) is none and store.get_hinted(b, edit amount) == 6

  expect store.rename(a, "amt", "amount") == :done
  expect text_of(store, a) == "id=1 amount=5 note=7"
  expect store.layout(a) == store.layout(b) and not is_private(store, a)
  expect store.get_hinted(a, edit amt) is none and store.get_hinted(a, edit amount) == 5
}

test "a rename is missing, taken or done, and only done changes anything" {
  (makes_private, more) = each((false, ""), (true, ""), (false, more_fields(200)))
  var store = Store<Int>.new()
  a = add(edit store, "a=1 b=2{more}")
  if makes_private { store.make_private(a) }
  layout = store.layout(a)

  expect store.rename(a, "a", "b") == :taken
  expect store.rename(a, "z", "b") == :missing
  expect store.rename(a, "z", "z") == :missing
  expect store.rename(a, "a", "a") == :done
  expect text_of(store, a) == "a=1 b=2{more}" and store.layout(a) == layout

  expect store.rename(a, "a", "") == :done
  expect text_of(store, a) == "=1 b=2{more}" and store.get(a, "") == 1
  expect is_private(store, a) == (makes_private or more != "")
}

test "a private record's key can get a name of any size, and lose it again" {
  // The first name just fills a small table, and the last is too long for its offsets.
  name = "\u{e9}".repeat(each(2047, 2048, 40_000))
  var store = Store<Int>.new()
  id = add_private(edit store, "a=1 b=2 c=3")
  expect store.rename(id, "b", name) == :done
  expect text_of(store, id) == "a=1 {name}=2 c=3" and store.get(id, name) == 2
  expect store.rename(id, name, "d") == :done and text_of(store, id) == "a=1 d=2 c=3"
}

test "a rename everywhere changes every record that has the key, or else none" {
  var store = Store<Int>.new()
  a = add(edit store, "x=1 k=2")
  b = add(edit store, "y=3 k=4")
  c = add_private(edit store, "k=5 x=6 y=7")
  d = add(edit store, "x=8 y=9")
  layout_of_b = store.layout(b)
  before = store.ids().map(id => (text_of(store, id), store.layout(id)))

  expect store.rename_everywhere("x", "x") == 3
  expect store.rename_everywhere("x", "y") fails KeyTaken { id } and id == c
  expect store.ids().map(id => (text_of(store, id), store.layout(id))) == before

  store.remove(c, "y")
  store.delete(d)
  expect store.rename_everywhere("x", "y") == 2
  expect text_of(store, a) == "y=1 k=2"
  expect store.layout(a) == layout_of_b and store.layout(b) == layout_of_b
  expect text_of(store, c) == "k=5 y=6" and is_private(store, c)
}

test "layouts and hints follow a rename everywhere, whether or not the store has had the name" {
  var store = Store<Int>.new(), for_a = Hint("a"), for_c = Hint("c")
  a = add(edit store, "a=1 b=2")
  b = add_private(edit store, "a=3")
  c = add(edit store, "b=4")
  d = add(edit store, each("c=5 b=6", "b=6"))
  for id in store.ids() {
    expect store.get_hinted(id, edit for_a) == store.get(id, "a")
    expect store.get_hinted(id, edit for_c) == store.get(id, "c")
  }

  layout_of_c = store.layout(c)
  store.delete(d)
  expect store.rename_everywhere("a", "c") == 2
  expect text_of(store, a) == "c=1 b=2" and text_of(store, b) == "c=3" and is_private(store, b)
  expect store.layout(c) == layout_of_c
  expect store.get_hinted(a, edit for_a) is none and store.get_hinted(a, edit for_c) == 1

  e = add(edit store, "c=7 b=8")
  f = add(edit store, "a=9 b=10")
  expect store.layout(e) == store.layout(a) and store.layout(f) != store.layout(a)
  expect store.get_hinted(f, edit for_a) == 9

  store.set(b, "y", 11)
  before = store.ids().map(id => (text_of(store, id), store.layout(id)))
  expect store.rename_everywhere("c", "y") fails KeyTaken { id } and id == b
  expect store.ids().map(id => (text_of(store, id), store.layout(id))) == before
}

test "two keys swap names through a third, with no new layouts" {
  var store = Store<Int>.new(), hint = Hint("x")
  a = add(edit store, "x=1 y=2")
  b = add(edit store, "y=3 x=4")
  c = add_private(edit store, "x=5 y=6")
  expect store.layout_count() == 5 and store.get_hinted(a, edit hint) == 1

  for (key, new_key) in [("x", "t"), ("y", "x"), ("t", "y")] {
    expect store.rename_everywhere(key, new_key) == 3 and store.layout_count() == 5
  }

  expect text_of(store, a) == "y=1 x=2" and text_of(store, b) == "x=3 y=4"
  expect text_of(store, c) == "y=5 x=6" and is_private(store, c)
  expect store.get_hinted(a, edit hint) == 2 and store.get_hinted(b, edit hint) == 3
  expect store.get_hinted(c, edit hint) == 6

  twin = add(edit store, "x=7 y=8")
  expect store.layout(twin) == store.layout(b)
}

test "a rename everywhere in a copy leaves the first store alone, and hints serve both" {
  var first = Store<Int>.new(), for_a = Hint("a"), for_c = Hint("c")
  id = add(edit first, "a=1 b=2")
  var second = copy first
  expect second.rename_everywhere("a", "c") == 1
  expect text_of(first, id) == "a=1 b=2" and text_of(second, id) == "c=1 b=2"

  for _ in 0..2 {
    expect first.get_hinted(id, edit for_a) == 1 and second.get_hinted(id, edit for_a) is none
    expect first.get_hinted(id, edit for_c) is none and second.get_hinted(id, edit for_c) == 1
  }
}

test "a refused rename everywhere gives the record's id, and says why" {
  var store = Store<Int>.new(), message = ""
  a = add(edit store, "a=1 b=2")
  _ = store.rename_everywhere("a", "b") catch taken {
    expect taken.id == a
    message = "{taken}"
  }

  expect message == "can't rename the key, since a record has its new name too"
}

test "a key can be renamed everywhere to one new name after another" {
  set_time_limit(120s)
  var store = Store<Int>.new()
  id = add(edit store, "id=1 k0=2")
  for n in 0..100_000 { expect store.rename_everywhere("k{n}", "k{n + 1}") == 1 }
  expect text_of(store, id) == "id=1 k100000=2" and not is_private(store, id)
  expect store.layout_count() < 2000
}

test "a drop takes the named keys from every record, and isn't a removal" {
  var store = Store<Int>.new(Options { max_removals: 1 })
  a = add(edit store, "a=1 b=2 c=3 d=4")
  b = add(edit store, "a=5 d=6")
  c = add_private(edit store, "c=7")
  expect store.drop_everywhere([]) == 0
  expect store.drop_everywhere(["b", "c", "b", "z"]) == 2
  expect text_of(store, a) == "a=1 d=4" and store.layout(a) == store.layout(b)
  expect text_of(store, c) == "" and is_private(store, c) and store.record_count() == 3

  store.remove(a, "a")
  expect not is_private(store, a)
  store.remove(a, "d")
  expect is_private(store, a)
}

test "a record is shared again when it's asked and within the limit, and its removals start over" {
  var store = Store<Int>.new(Options { max_keys: 3, max_removals: 1 })
  a = add(edit store, "a=1 b=2 c=3 d=4")
  b = add(edit store, "a=5 b=6 c=7")
  expect not store.make_shared(a)
  expect store.drop_everywhere(["d"]) == 1 and is_private(store, a)
  expect store.make_shared(a)
  expect text_of(store, a) == "a=1 b=2 c=3" and store.layout(a) == store.layout(b)

  store.remove(a, "a")
  expect not is_private(store, a)
  expect store.make_shared(a)  // It's already shared, so it keeps its count.
  store.remove(a, "b")
  expect is_private(store, a) and text_of(store, a) == "c=3"
}

test "a large table's keys keep their order when it's shared again" {
  var store = Store<Int>.new(Options { max_keys: 202 })
  id = add_private(edit store, "a=1 b=2 c=3{more_fields(200)}")
  store.remove(id, "a")
  expect store.rename(id, "b", "x") == :done
  kept = each(200, 10)
  store.drop_everywhere(store.keys(id)[2 + kept..])

  fields = "x=2 c=3{more_fields(kept)}"
  expect store.make_shared(id) and text_of(store, id) == fields
  twin = add(edit store, fields)
  expect store.layout(id) == store.layout(twin)
}

test "a record with as many keys as the options allow can be cleaned up" {
  set_time_limit(120s)
  var store = Store<Int>.new(Options { max_keys: 65_535 })
  id = add(edit store, "a=1 b=2{more_fields(65_534)}")
  expect not store.make_shared(id)
  expect store.drop_everywhere(["a"]) == 1 and store.make_shared(id)
  expect store.rename_everywhere("b", "c") == 1
  expect text_of(store, id) == "c=2{more_fields(65_534)}"
  expect store.drop_everywhere(store.key_lists()[0].keys[..65_534]) == 1
  expect text_of(store, id) == "more65533=65533" and not is_private(store, id)
}
