#!/bin/sh
# Runs a million records through the built package, and compares its answers with those of Maps.
set -e

. test/support.sh
build versus_maps

expect_same() {
  actual=$(figure "$work/store" "$1" answer)
  expected=$(figure "$work/maps" "$2" answer)
  [ "$actual" = "$expected" ] || { echo "$keys: $1 gave $actual, not $expected"; exit 1; }
}

for keys in dozen unique; do
  "$work/versus_maps" store $keys > "$work/store"
  "$work/versus_maps" maps $keys > "$work/maps"
  expect_same build build
  expect_same get get
  expect_same get_hinted get
  expect_same remove remove
done
