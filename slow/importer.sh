#!/bin/sh
# Proves a program's own claims from the package's, as a user would. That proves the package again
# for the user's type of value, and under stricter rules than its own `stet prove` has.
#
# Run it from the package's folder. It takes a few minutes.
set -e

package=$(pwd)
work=$(mktemp -d)
trap 'rm -r "$work"' EXIT
stet new "$work/user" tool empty
cd "$work/user"
stet add "$package" local/layouts

cat > src/main.stet <<'END'
import local/layouts { Store, same_keys_share_a_layout }

fn twins_share_a_layout(edit store: Store<F64>, key: Str) -> Bool {
  claim result

  first = store.create()
  second = store.create()
  store.set(first, key, 1.5)
  store.set(second, key, 2.5)
  if store.layout(first) is none or store.layout(second) is none { return true }
  proof same_keys_share_a_layout(store, first, second)
  store.layout(first) == store.layout(second)
}

fn survives_a_switch(edit store: Store<F64>, key: Str) -> Bool {
  claim result

  id = store.create()
  store.set(id, key, 1.5)
  if key != "other" { store.remove(id, "other") }
  store.make_private(id)
  store.drop_unused_layouts()
  store.keys(id) == [key] and store.has(id, key)
}

fn survives_a_clean_up(edit store: Store<F64>) -> Bool {
  claim result

  id = store.create()
  store.set(id, "amt", 1.5)
  store.make_private(id)
  if store.rename(id, "amt", "amount") is not :done { return false }
  store.drop_everywhere(["debug"])
  store.make_shared(id)
  store.keys(id) == ["amount"]
}

fn starts_afresh(edit store: Store<F64>) -> Bool {
  claim result

  first = store.create()
  store.set(first, "old", 1.5)
  store.clear()
  second = store.create()
  not store.has_record(first) and store.keys(second) == [] and store.record_count() == 1
}

fn main() {
  var store = Store<F64>.new()
  Console.print("{twins_share_a_layout(edit store, "x")} {survives_a_switch(edit store, "x")}")
  Console.print("{survives_a_clean_up(edit store)} {starts_afresh(edit store)}")
}
END

stet prove --thorough
stet prove deps
