#!/bin/sh
# Runs test/renames.sh with ten times the records in the loads that have to build new layouts.
#
# Run it from the package's folder. It takes about a minute.
exec test/renames.sh 100000
