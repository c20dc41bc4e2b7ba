#!/bin/sh
# Runs a flood study of 400,000 scenarios with banks, and checks 225 of them with the plain solver.
# Run it in an empty folder, with the path of a built program in PROGRAM.
set -eu
. "$(dirname "$0")/../test/common.sh"

make_river 2000 100

# The second has smooth floodplains beside a choked channel.
sed '2,$s/,[^,]*,[^,]*,[^,]*$/,0.1,100,0.1/' banks.csv > extreme.csv
for banks in banks.csv extreme.csv; do check_study --banks $banks; done
