#!/bin/sh
# Times the built program's summary where no scenario loses the clearance, so that it has to find the
# one that comes closest.
set -eu

helpers=$(dirname "$0")
river='sections.csv dikes.csv --clearance 0.5'
study='--flow 400:10000:400 --sea -1:3.9:0.1 --roughness 0.02:0.05:0.01'
few='--flow 20:10000:2495 --sea -1:3.9:0.7 --roughness 0.02,0.05'

for run in 50 150; do
  python3 "$helpers/make_river.py" 2000 100 $run
  python3 "$helpers/summary_time.py" "$PROGRAM" $river $study
  "$PROGRAM" $river $few --plain > plain
  "$PROGRAM" $river $few | cmp - plain
done

# The same goes for any slope, if the flows are small or the low dikes aren't picked.
small='--flow 80:2000:80 --sea -1:3.9:0.1 --roughness 0.02:0.05:0.01'
for run in 20 1000 5000; do
  python3 "$helpers/make_river.py" 2000 100 $run
  for options in "$small" "$small --banks banks.csv" "$study --stations 0:400"; do
    python3 "$helpers/summary_time.py" "$PROGRAM" $river $options
  done
done
