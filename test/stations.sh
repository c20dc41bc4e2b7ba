#!/bin/sh
# Runs the built program with --stations, on a river of real size. Its sill is at station 80000.
set -eu

python3 "$(dirname "$0")/make_river.py" 2000 100
run() { "$PROGRAM" sections.csv "$dikes" --clearance 0.5 "$@"; }
study='--flow 20:10000:20 --sea -1:3.9:0.1 --roughness 0.02:0.05:0.002'
many='--flow 100:10000:300 --sea -1:3.75:0.25 --roughness 0.025,0.04'
few='--flow 100:10000:2200 --sea -1,0,1,2,3.75 --roughness 0.03 --banks banks.csv'

for range in 0:400 3190:3210 30001:62345 90000:200000; do
  ends="-v from=${range%:*} -v to=${range#*:}"
  dikes=dikes.csv
  run $study --stations $range | sed 1d > summary
  run $many --report scenarios --stations $range > scenarios

  run $few --report scenarios --stations $range --plain > plain
  run $few --report scenarios --stations $range | cmp - plain

  for report in profiles flows; do
    run $few --report $report | awk -F, $ends 'NR == 1 || (from <= $4 && $4 <= to)' > expected
    run $few --report $report --stations $range | cmp - expected
  done

  # On this river, it's as if the other dikes were a kilometer high. But dikes that high give
  # their sections other mean widths, so that survey is warned about where they start.
  awk -F, $ends 'NR > 1 && ($1 < from || to < $1) { $0 = $1 ",1000,1000" } 1' dikes.csv > raised.csv
  dikes=raised.csv
  run $study > raised
  sed -n 2p raised | grep -q '^Warning: the width changes sharply '
  sed 1,2d raised | cmp - summary
  run $many --report scenarios | cmp - scenarios
done
