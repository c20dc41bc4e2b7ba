#!/bin/sh
# Compares the two solvers on sweeps that take several slabs.
set -eu
. "$(dirname "$0")/common.sh"

# The river is short, so that the plain solver can do every scenario.
make_river 3 8

# The first sweep has too many sea levels for one family, and the second too many families for one
# slab.
for sweep in '--flow 2:8200:2 --sea -1:5.4:0.1' '--flow 0.1:6600:0.1 --sea 2:5:1'; do
  for report in summary scenarios; do
    run $sweep --roughness 0.02,0.03 --report $report --plain > plain
    run $sweep --roughness 0.02,0.03 --report $report > fast
    cmp plain fast
  done

  # No scenario loses this clearance, so every slab is searched for the closest.
  sed '2,$s/,.*/,99,99/' dikes.csv > high.csv
  "$PROGRAM" sections.csv high.csv --clearance 0 $sweep --roughness 0.02,0.03 --plain > plain
  "$PROGRAM" sections.csv high.csv --clearance 0 $sweep --roughness 0.02,0.03 | cmp - plain
  grep -q 'comes closest' plain
done
