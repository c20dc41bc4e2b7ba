#!/bin/sh
# Runs a whole flood study, most of whose scenarios are settled by their neighbors, and checks a
# sample of them with the plain solver.
set -eu
. "$(dirname "$0")/common.sh"

make_river 2000 100
check_study

run $sample --plain > plain
run $sample > summary
cmp plain summary
