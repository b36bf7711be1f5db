#!/bin/sh
# Runs a million records through the built package, and compares its answers with those of Maps.
set -e

work=$(mktemp -d)
trap 'rm -r "$work"' EXIT
stet build bench/main.stet -o "$work/bench"

answer() { awk -v name="$2:" '$1 == name { print $2; found = 1 } END { exit !found }' "$work/$1"; }

expect_same() {
  actual=$(answer store "$1")
  expected=$(answer maps "$2")
  [ "$actual" = "$expected" ] || { echo "$keys: $1 gave $actual, not $expected"; exit 1; }
}

for keys in dozen unique; do
  "$work/bench" store $keys > "$work/store"
  "$work/bench" maps $keys > "$work/maps"
  expect_same build build
  expect_same get get
  expect_same get_hinted get
  expect_same remove remove
done
