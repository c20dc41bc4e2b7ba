#!/bin/sh
# Runs the built program on a river of real size, and compares its two solvers.
set -eu
. "$(dirname "$0")/common.sh"

make_river 2000 100

# 10,000 scenarios, which is 20 million water levels.
many='--flow 100:10000:100 --sea -1:3.75:0.25 --roughness 0.025:0.045:0.005'
run $many > summary
grep -q '^10,000 scenarios: ' summary
run $many --report scenarios > scenarios
test "$(wc -l < scenarios)" = 10001
for verdict in safe flagged too_close overtopped; do grep -q ",$verdict," scenarios; done

# The plain solver is slow, so it gets 204 of them. They share their lanes with other scenarios here.
few='--flow 100:10000:300 --sea -1,1,3.75 --roughness 0.025,0.04'
run $few --report scenarios --plain > plain
test "$(grep -cvxFf scenarios plain)" = 0
run $few --report profiles --plain > plain
run $few --report profiles > profiles
cmp plain profiles

# No level is below its bed, and no scenario with an overtopped or flagged section is safe.
awk -F, 'NR > 1 && $6 < $5 { exit 1 }' profiles
awk -F, '$4 == "safe" && $8 $9 != "" { exit 1 }' scenarios

check_study

run $sample --plain > plain
run $sample > summary
cmp plain summary

# These sweeps take several slabs. The first has too many sea levels for one family, and the second
# too many families for one slab. The river is short, so that the plain solver can do them all.
make_river 3 8
for sweep in '--flow 2:8200:2 --sea -1:5.4:0.1' '--flow 0.1:6600:0.1 --sea 2:5:1'; do
  for report in summary scenarios; do
    run $sweep --roughness 0.02,0.03 --report $report --plain > plain
    run $sweep --roughness 0.02,0.03 --report $report > fast
    cmp plain fast
  done

  # No scenario loses this clearance, so every slab is searched for the closest.
  sed '2,$s/,.*/,99,99/' dikes.csv > high.csv
  "$PROGRAM" sections.csv high.csv --clearance 0 $sweep --roughness 0.02,0.03 --plain > plain
  "$PROGRAM" sections.csv high.csv --clearance 0 $sweep --roughness 0.02,0.03 | cmp - plain
  grep -q 'comes closest' plain
done

# A survey of 100,000 sections with empty rows between them, where every other reach is coarse.
awk 'BEGIN {
  print "station,offset,elevation" > "sections.csv"
  print "station,left,right" > "dikes.csv"
  printf "Warning: sections may be too far apart from station "
  for (i = 0; i < 100000; i++) {
    bed = int((i + 1) / 2) % 2 * 2 - 4
    printf "%d,0,%d\n%d,60,%d\n,,\n", 200 * i, bed, 200 * i, bed > "sections.csv"
    printf "%d,2,2\n,,\n", 200 * i > "dikes.csv"
    if (i % 2) printf "%s%d to %d", (i > 1 ? ", " : ""), 200 * (i - 1), 200 * i
  }
  print ". Levels there and upstream may be too low."
}' > warning
one='--flow 100 --sea 1 --roughness 0.03'
run $one > summary
sed -n 2p summary | cmp - warning
for report in scenarios profiles flows; do
  run $one --report $report > rows 2> errors
  sed 's/^/backwater: /' warning | cmp - errors
done

# Another, where every other reach is sharp and every other section is split.
awk 'BEGIN {
  print "station,offset,elevation" > "sections.csv"
  print "station,left,right" > "dikes.csv"
  for (i = 0; i < 100000; i++) {
    width = int((i + 1) / 2) % 2 ? 100 : 60
    printf "%d,0,-4\n%d,%d,-4\n%d,%d,2\n", i, i, width, i, width > "sections.csv"
    if (i % 2) printf "%d,%d,1\n", i, width + 1 > "sections.csv"
    printf "%d,2,2\n", i > "dikes.csv"
  }
  printf "Warning: the width changes sharply from station "
  for (i = 1; i < 100000; i += 2) printf "%s%d to %d", (i > 1 ? ", " : ""), i - 1, i
  print ". Levels there and upstream may be too low."
  printf "Warning: land behind a dike may be counted as river at station "
  for (i = 1; i < 100000; i += 2) printf "%s%d", (i > 1 ? ", " : ""), i
  print ". Levels there and upstream may be too low."
}' > warning
run $one > summary
sed -n 2,3p summary | cmp - warning
run $one --report scenarios > rows 2> errors
sed 's/^/backwater: /' warning | cmp - errors
