#!/bin/sh
# Empties stores of a million records with the built package, and checks its answers and its memory.
set -e

. test/support.sh
build batches
"$work/batches" call > "$work/report"

test "$(figure "$work/report" most_layouts answer)" -lt 2000
figures "$work/report" answer | grep -v '^most_layouts:' > "$work/answers"
diff - "$work/answers" <<END
fill: 1000000
in_order: 1000000
empty: 1000000
fill: 1000000
in_order: 1000000
empty: 1000000
fill: 1000000
in_order: 1000000
empty: 1000000
keep_stores: 20000000
kept_layouts: 20
END

# The first reading that counts has one full store, and a list of its ids.
expect_steady_memory "$work/report" in_order
