#!/bin/sh
# Releases programs that add the package, as a user would, and checks what they print.
set -e

package=$(pwd)
work=$(mktemp -d)
trap 'rm -r "$work"' EXIT
stet new "$work/user" tool empty
cd "$work/user"
stet add "$package" local/layouts

# Takes what the program should print, and reads the program.
release() {
  cat > src/main.stet
  stet release
  test "$(out/main)" = "$1"
}

# Takes a type of value, and a value.
drop_a_key() {
  release 1 <<END
import local/layouts { Store }

type Value = $1

fn main() {
  var store = Store<Value>.new()
  id = store.create()
  store.set(id, "debug", $2)
  Console.print("{store.drop_everywhere(["debug"])}")
}
END
}

drop_a_key Text '"on"'
drop_a_key 'List<Int>' '[1, 2]'
drop_a_key 'number(F64) | text(Text)' ':text("on")'
