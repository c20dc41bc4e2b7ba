#!/bin/sh
# Times the summary where no scenario loses the clearance, so that it has to find the one that comes
# closest.
set -eu
. "$(dirname "$0")/common.sh"

time_summary() {
  python3 "$helpers/summary_time.py" "$PROGRAM" sections.csv dikes.csv --clearance 0.5 "$@"
}

large='--flow 400:10000:400 --sea -1:3.9:0.1 --roughness 0.02:0.05:0.01'
few='--flow 20:10000:2495 --sea -1:3.9:0.7 --roughness 0.02,0.05'

# On these steep rivers, even large flows keep the clearance.
for one_in in 50 150; do
  make_river 2000 100 $one_in
  time_summary $large
  run $few --plain > plain
  run $few | cmp - plain
done

# The same goes for any slope, if the flows are small or the low dikes aren't picked.
small='--flow 80:2000:80 --sea -1:3.9:0.1 --roughness 0.02:0.05:0.01'
for one_in in 20 1000 5000; do
  make_river 2000 100 $one_in
  for options in "$small" "$small --banks banks.csv" "$large --stations 0:400"; do
    time_summary $options
  done
done
