#!/bin/sh
# Cuts batches of records down with the built package, and checks that the next batch uses their room.
set -e

. test/support.sh
build room

# Takes the benchmark's arguments, and prints the most megabytes that it took.
measure() {
  "$work/room" "$@" > "$work/report" && figure "$work/report" batches mb
}

# Takes a limit in megabytes, and then the benchmark's arguments.
check() {
  limit=$1
  shift
  taken=$(measure "$@")
  echo "$*: $taken MB, of $limit allowed"
  test "$taken" -lt "$limit"
}

check 250 shared one_drop 100000 60 2
check 800 private one_drop 100000 60 2

# However its records are kept and cut, a store needs about the memory of one whole batch, and of
# records that only ever had the fields that are left.
for kind in shared private; do
  for shape in "5000 60 0" "5000 60 2" "5000 60 25" "20000 12 3" "1000 200 2" "1000 200 30"; do
    set -- $shape
    batch=$(measure $kind never_set $(($1 / 20)) $2 $2)
    left=$(measure $kind never_set $shape)

    # A hash table stays one, so it may keep its share for each key that's left.
    share=$((20 * batch * $3 / $2))
    if [ $kind = private ] && [ $2 -gt 128 ] && [ $share -gt $left ]; then left=$share; fi
    allowed=$(((batch + left) * 3 / 2))
    check $allowed $kind one_drop $shape

    # Unused layouts may take 4 MB before they're swept.
    check $((allowed + 4)) $kind many_drops $shape
  done

  check 60 $kind short_names 5000 2 2
done
