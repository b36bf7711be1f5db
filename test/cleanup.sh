#!/bin/sh
# Cleans up a million records with the built package, and checks its answers and its memory.
set -e

. test/support.sh
build cleanup

# Takes the load, and how many of its records should be shared after the drops.
check() {
  "$work/cleanup" "$1" > "$work/$1"
  figures "$work/$1" answer > "$work/answers"
  diff - "$work/answers" <<END
fill: 1000000
total_amt: 499999500000
rename: 1000000
drop_f0: 1000000
drop_f1: 1000000
drop_f2: 1000000
drop_f3: 1000000
drop_f4: 1000000
drop_f5: 1000000
shared: $2
ten_keys: 1000000
key_lists: 12
share_again: 1000000
total_amount: 499999500000
total_f6: 6000000
END
}

check calls 1000000
check private 0
expect_steady_memory "$work/calls" total_amt
