#!/bin/sh
# Cuts batches of records down with the built package, and checks that the next batch uses their room.
set -e

work=$(mktemp -d)
trap 'rm -r "$work"' EXIT
stet build bench/room.stet -o "$work/room"

# Takes the benchmark's arguments, and prints the most megabytes that it took.
measure() {
  "$work/room" "$@" > "$work/report" && awk '{ print $4 }' "$work/report"
}

# Takes a limit in megabytes, and then the benchmark's arguments.
check() {
  limit=$1
  shift
  taken=$(measure "$@")
  echo "$*: $taken MB, of $limit allowed"
  test "$taken" -lt "$limit"
}

check 250 shared one_drop 100000 60 2
check 800 private one_drop 100000 60 2
