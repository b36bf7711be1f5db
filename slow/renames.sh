#!/bin/sh
# Renames every field of a survey in the ways that have to build new layouts, and checks the answers,
# the memory and the layouts that stay.
#
# Run it from the package's folder. It takes about a minute.
set -e

. test/support.sh
build renames

for load in by_record half_renamed; do
  "$work/renames" $load 100000 > "$work/report"
  awk '{ print; exit !($6 < 700 && $8 <= 6400065) }' "$work/report"
done
