#!/bin/sh
# Runs the README's clean-up in a program that imports the package, and compares what it prints with
# what the README shows.
set -e

package=$(pwd)
work=$(mktemp -d)
trap 'rm -r "$work"' EXIT

block() {
  sed -n '/^## Cleaning up/,/^## Limits/p' "$package/README.md" \
    | sed -n "/^\`\`\`$1/,/^\`\`\`\$/p" | sed '1d;$d'
}

stet new "$work/user" tool empty
cd "$work/user"
stet add "$package" local/layouts
block stet > src/main.stet
stet build src/main.stet --dev -o "$work/example"
"$work/example" > "$work/printed"
block text | diff - "$work/printed"
