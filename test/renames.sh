#!/bin/sh
# Renames every field of large stores with the built package, and checks its answers and its memory.
#
# It takes the number of records for the loads that build new layouts, which slow/renames.sh raises.
set -e

. test/support.sh
build renames

# Takes the load, its number of records, and what should be true of its megabytes and layouts.
check() {
  "$work/renames" "$1" "$2" > "$work/report"
  before=$(figure "$work/report" fill mb)
  most=$(figure "$work/report" rename mb)
  layouts=$(figure "$work/report" sweep answer)
  echo "$1: $before to $most MB, $layouts layouts"
  awk -v before="$before" -v most="$most" -v layouts="$layouts" "BEGIN { exit !($3) }"
}

check forward 100000 'most <= 1.1 * before'
check backward 100000 'most <= 1.1 * before'
check private 100000 'most <= 1.1 * before'
check own_keys 1000000 'most <= 1.1 * before'
check wide 10 'most < 50'

records=${1:-10000}
for load in by_record half_renamed; do
  check $load "$records" "most < 7 * $records / 1000 && layouts <= 1 + ($records + 1) * 64"
done
