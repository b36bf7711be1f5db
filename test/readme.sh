#!/bin/sh
# Runs each of the README's examples in a program that adds the package, and compares what it prints
# with the block of text that follows it.
set -e

. test/support.sh

# Takes a language and a number, and prints that block of the README.
block() {
  awk -v fence="\`\`\`$1" -v wanted="$2" '
    /^```/ { is_inside = $0 == fence && ++count == wanted; next }
    is_inside
  ' "$package/README.md"
}

example_count=$(grep -c '^```stet$' README.md)
enter_new_program

for number in $(seq "$example_count"); do
  block stet "$number" > src/main.stet
  stet build src/main.stet --dev -o "$work/example"
  "$work/example" > "$work/printed"
  block text "$number" | diff - "$work/printed"
done
