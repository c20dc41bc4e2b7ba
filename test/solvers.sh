#!/bin/sh
# Runs the built program on a river of real size, and compares its two solvers.
set -eu
. "$(dirname "$0")/common.sh"

make_river 2000 100

# 10,000 scenarios, which is 20 million water levels.
many='--flow 100:10000:100 --sea -1:3.75:0.25 --roughness 0.025:0.045:0.005'
run $many > summary
grep -q '^10,000 scenarios: ' summary
run $many --report scenarios > scenarios
test "$(wc -l < scenarios)" = 10001
for verdict in safe flagged too_close overtopped; do grep -q ",$verdict," scenarios; done

# The plain solver is slow, so it gets 204 of them. They share their lanes with other scenarios here.
few='--flow 100:10000:300 --sea -1,1,3.75 --roughness 0.025,0.04'
run $few --report scenarios --plain > plain
test "$(grep -cvxFf scenarios plain)" = 0
run $few --report profiles --plain > plain
run $few --report profiles > profiles
cmp plain profiles

# No level is below its bed, and no scenario with an overtopped or flagged section is safe.
awk -F, 'NR > 1 && $6 < $5 { exit 1 }' profiles
awk -F, '$4 == "safe" && $8 $9 != "" { exit 1 }' scenarios
