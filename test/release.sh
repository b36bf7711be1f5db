#!/bin/sh
# Releases programs that add the package, as a user would, and checks what they print.
set -e

. test/support.sh
enter_new_program

# Takes what the program should print, and reads the program.
release() {
  cat > src/main.stet
  stet release -v > "$work/report" 2>&1 || { cat "$work/report"; exit 1; }
  test "$(out/main)" = "$1"

  # A proof that's made again for the user's type may fail for one that isn't tried here.
  grep 'not proved here, because they all belong to packages' "$work/report" || {
    echo "a program with no claims had to prove the package's"
    exit 1
  }
}

# Takes a type of value, and a value.
drop_a_key() {
  release 1 <<END
import local/layouts { Store }

type Value = $1

fn main() {
  var store = Store<Value>.new()
  id = store.create()
  store.set(id, "debug", $2)
  Console.print("{store.drop_everywhere(["debug"])}")
}
END
}

# Takes the declaration of a type named Value, and a value.
make_every_call() {
  release "2 true true true done 1 2 true [\"c\"] 1 1 1 true true false 1 1" <<END
import local/layouts { Hint, Store }

$1

fn value() -> Value { $2 }

fn main() {
  var store = Store<Value>.new(), hint = Hint("a"), visits = 0
  (first, second) = (store.create(), store.create(3))
  for id in store.ids() {
    for key in ["a", "debug", "extra"] { _ = store.set(id, key, value()) }
  }

  store.make_private(second)
  var line = "{store.record_count()} {store.has(first, "a") and store.get(first, "a") is not none}"
  line += " {store.get_hinted(first, edit hint) is not none}"
  line += " {store.remove(first, "extra") is not none}"
  line += " {store.rename(first, "a", "c")} {store.rename_everywhere("a", "c")}"
  line += " {store.drop_everywhere(["debug", "extra"])} {store.make_shared(second)}"
  store.drop_unused_layouts()
  store.each(first, (_, _) => visits += 1)
  line += " {store.keys(first)} {store.key_count(first)} {visits} {store.key_lists().size}"
  line += " {store.layout(first) == store.layout(second)}"
  line += " {store.delete(first)} {store.has_record(first)} {store.clear()} {store.layout_count()}"
  Console.print(line)
}
END
}

make_every_call 'type Value = Int' 1
make_every_call 'type Value = Text' '"on"'
make_every_call 'type Value = Map<Text, F64?>' 'Map()'
make_every_call 'type Value = number(F64) | text(Text) | list(List<Value>)' ':list([:number(1.5)])'
make_every_call 'unique type Value { name: Text }' 'Value { name: "on" }'

drop_a_key Text '"on"'
drop_a_key 'List<Int>' '[1, 2]'
drop_a_key 'number(F64) | text(Text)' ':text("on")'
