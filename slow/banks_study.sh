#!/bin/sh
# Runs a flood study of 400,000 scenarios with banks, and checks 225 of them with the plain solver.
# Run it in an empty folder, with the path of a built program in PROGRAM.
set -eu

helpers="$(dirname "$0")/../test"
python3 "$helpers/make_river.py" 2000 100
run() { "$PROGRAM" sections.csv dikes.csv --banks "$banks" --clearance 0.5 "$@"; }
study='--flow 20:10000:20 --sea -1:3.9:0.1 --roughness 0.02:0.05:0.002'
sample='--flow 40:10000:680 --sea -0.8,0.3,1.4,2.7,3.8 --roughness 0.02,0.034,0.05'

# The second has smooth floodplains beside a choked channel.
sed '2,$s/,[^,]*,[^,]*,[^,]*$/,0.1,100,0.1/' banks.csv > extreme.csv
for banks in banks.csv extreme.csv; do
  run $sample --report scenarios --plain > plain
  run $study --report scenarios | python3 "$helpers/sample_rows.py" plain counts > sampled
  cmp plain sampled
  run $study > summary
  grep -qx "400,000 scenarios: $(cat counts)" summary
done
