#!/bin/sh
# Runs the built program with banks, on a river of real size, and compares its two solvers.
set -eu
. "$(dirname "$0")/common.sh"

make_river 2000 100
banks='--banks banks.csv'
few='--flow 100:10000:1100 --sea -1,0,1,2,3.75 --roughness 0.025,0.04'

run $banks $few --report scenarios --plain > plain
run $banks $few --report scenarios | cmp - plain

# The flows take several pieces. They have the profiles' rows, and each row's three add up.
run $banks $few --report flows --plain > plain
run $banks $few --report flows > flows
cmp plain flows
run $banks $few --report profiles | cut -d, -f1-4,6,9 > profiles
cut -d, -f1-5,9 flows | cmp - profiles
awk -F, 'NR > 1 && ($6 < 0 || $7 < 0 || $8 < 0 || ($6 + $7 + $8 - $1) ^ 2 > 1e-14) { exit 1 }' flows

# Banks at the ends, with channel factors of 1, change nothing.
awk -F, 'NR == FNR { last[$1] = $2; next }
  { print (FNR == 1 ? $0 : $1 ",0," last[$1] ",3,1,0.1") }' sections.csv banks.csv > ends.csv
for report in summary scenarios profiles flows; do
  run $few --report $report > without
  run $few --report $report --banks ends.csv | cmp - without
done
