#!/bin/sh
# Empties stores of a million records with the built package, and checks its answers and its memory.
set -e

work=$(mktemp -d)
trap 'rm -r "$work"' EXIT
stet build bench/batches.stet -o "$work/batches"
"$work/batches" call > "$work/report"

awk '
  $1 == "most_layouts:" && $2 < 2000 { $2 = "under 2000" }
  { print $1, $2 }
' "$work/report" > "$work/answers"
diff - "$work/answers" <<END
fill: 1000000
in_order: 1000000
empty: 1000000
fill: 1000000
in_order: 1000000
empty: 1000000
fill: 1000000
in_order: 1000000
empty: 1000000
most_layouts: under 2000
keep_stores: 20000000
kept_layouts: 20
END

# The first reading that counts has one full store, and a list of its ids.
awk '
  NR == 2 { full = $6 }
  full && $6 > 1.1 * full { print $1, "memory rose from", full, "to", $6, "MB"; exit 1 }
' "$work/report"
