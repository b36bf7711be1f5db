#!/bin/sh
# Runs the benchmarks' loads through the built package. The answers that they're compared with came
# from the package as it was before it was tuned, apart from those of `change` and `replace`. Those
# count unused layouts too, so they depend on when the store sweeps.
set -e

. test/support.sh
build load
build unusual

{ "$work/load" ints 1; "$work/load" texts 1; "$work/unusual"; } > "$work/report"
figures "$work/report" answer | grep -v '^total:' | diff test/load.expected -
