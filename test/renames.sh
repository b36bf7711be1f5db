#!/bin/sh
# Renames every field of large stores with the built package, and checks its answers and its memory.
set -e

work=$(mktemp -d)
trap 'rm -r "$work"' EXIT
stet build bench/renames.stet -o "$work/renames"

# Takes the load, its number of records, and what should be true of its megabytes and layouts.
check() {
  "$work/renames" "$1" "$2" > "$work/report"
  awk '{ print; before = $4; most = $6; layouts = $8; exit !('"$3"') }' "$work/report"
}

check forward 100000 'most <= 1.1 * before'
check backward 100000 'most <= 1.1 * before'
check private 100000 'most <= 1.1 * before'
check own_keys 1000000 'most <= 1.1 * before'
check wide 10 'most < 50'

# slow/renames.sh has these at ten times the size.
check by_record 10000 'most < 70 && layouts <= 1 + 10001 * 64'
check half_renamed 10000 'most < 70 && layouts <= 1 + 10001 * 64'
