#!/bin/sh
# Runs the benchmarks' loads through the built package. The answers that they're compared with came
# from the package as it was before it was tuned, apart from those of `change` and `replace`. Those
# count unused layouts too, so they depend on when the store sweeps.
set -e

work=$(mktemp -d)
trap 'rm -r "$work"' EXIT
stet build bench/load.stet -o "$work/load"
stet build bench/unusual.stet -o "$work/unusual"

{ "$work/load" ints 1; "$work/load" texts 1; "$work/unusual"; } > "$work/report"
awk '$3 == "in" { print $1, $2 }' "$work/report" | diff test/load.expected -
