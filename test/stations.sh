#!/bin/sh
# Runs the built program with --stations, on a river of real size. Its sill is at station 80000.
set -eu
. "$(dirname "$0")/common.sh"

make_river 2000 100
many='--flow 100:10000:300 --sea -1:3.75:0.25 --roughness 0.025,0.04'
few='--flow 100:10000:2200 --sea -1,0,1,2,3.75 --roughness 0.03 --banks banks.csv'

# A summary's results are all that follows its first line and its warnings.
results_of() { sed -n '/^400,000 scenarios: /,$p' "$1"; }
warnings_of() { grep '^Warning: ' "$1" || true; }

for range in 0:400 3190:3210 30001:62345 90000:200000; do
  ends="-v from=${range%:*} -v to=${range#*:}"
  run $few --report scenarios --stations $range --plain > plain
  run $few --report scenarios --stations $range | cmp - plain

  for report in profiles flows; do
    run $few --report $report | awk -F, $ends 'NR == 1 || (from <= $4 && $4 <= to)' > expected
    run $few --report $report --stations $range | cmp - expected
  done

  # On this river, the results are those of a survey whose other dikes are a kilometer high.
  awk -F, $ends 'NR > 1 && ($1 < from || to < $1) { $0 = $1 ",1000,1000" } 1' dikes.csv > raised.csv
  run $many --report scenarios --stations $range > picked
  run_with_dikes raised.csv $many --report scenarios | cmp - picked

  run $study --stations $range > picked
  run_with_dikes raised.csv $study > raised
  results_of picked > expected
  test -s expected
  results_of raised | cmp - expected

  # Dikes that high give their sections other mean widths, so only that survey gets a warning.
  test -z "$(warnings_of picked)"
  test "$(warnings_of raised | sed 's/ from station .*//')" = 'Warning: the width changes sharply'
done
