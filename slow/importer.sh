#!/bin/sh
# Releases a program whose own claims rest on the package's, as a user would. That proves the package
# again for the user's type of value, and under stricter rules than its own `stet prove` has.
#
# Run it from the package's folder. It takes a few minutes.
set -e

. test/support.sh
enter_new_program

cat > "$work/claims.stet" <<'END'
import local/layouts { Store, same_keys_share_a_layout }

fn twins_share_a_layout(edit store: Store<Value>, key: Str) -> Bool {
  claim result

  first = store.create()
  second = store.create()
  store.set(first, key, value())
  store.set(second, key, value())
  if store.layout(first) is none or store.layout(second) is none { return true }
  proof same_keys_share_a_layout(store, first, second)
  store.layout(first) == store.layout(second)
}

fn survives_a_switch(edit store: Store<Value>, key: Str) -> Bool {
  claim result

  id = store.create()
  store.set(id, key, value())
  if key != "other" { store.remove(id, "other") }
  store.make_private(id)
  store.drop_unused_layouts()
  store.keys(id) == [key] and store.has(id, key)
}

fn survives_a_clean_up(edit store: Store<Value>) -> Bool {
  claim result

  id = store.create()
  store.set(id, "amt", value())
  store.make_private(id)
  if store.rename(id, "amt", "amount") is not :done { return false }
  store.drop_everywhere(["debug"])
  store.make_shared(id)
  store.keys(id) == ["amount"]
}

fn starts_afresh(edit store: Store<Value>) -> Bool {
  claim result

  first = store.create()
  store.set(first, "old", value())
  store.clear()
  second = store.create()
  not store.has_record(first) and store.keys(second) == [] and store.record_count() == 1
}

fn main() {
  var store = Store<Value>.new()
  Console.print("{twins_share_a_layout(edit store, "x")} {survives_a_switch(edit store, "x")}")
  Console.print("{survives_a_clean_up(edit store)} {starts_afresh(edit store)}")
}
END

# Takes a type of value, and a value.
release_with() {
  cat "$work/claims.stet" - > src/main.stet <<END

type Value = $1

fn value() -> Value { $2 }
END
  stet release
  test "$(out/main | sort -u)" = "true true"
}

release_with Text '"on"'
release_with 'List<Int>' '[1, 2]'
release_with 'number(F64) | text(Text)' ':text("on")'
release_with F64 1.5
stet prove --thorough
stet prove deps
