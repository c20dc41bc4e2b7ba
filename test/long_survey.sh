#!/bin/sh
# Checks that every report gives all of the warnings, on surveys of 100,000 sections.
set -eu
. "$(dirname "$0")/common.sh"

one='--flow 100 --sea 1 --roughness 0.03'
for survey in coarse sharp_and_split; do
  python3 "$helpers/make_long_survey.py" $survey > warnings

  # The warnings are all that's between the summary's first line and its count of the scenarios.
  run $one > summary
  sed '1d; /^1 scenario: /,$d' summary | cmp - warnings

  for report in scenarios profiles flows; do
    run $one --report $report > rows 2> errors
    sed 's/^/backwater: /' warnings | cmp - errors
  done
done
