# What the scripts in test/ and slow/ share. Each runs in an empty folder, and tries $PROGRAM.
helpers="$(dirname "$0")/../test"

# A whole flood study, of 400,000 scenarios, and 225 of those that the plain solver has time for.
study=$(cat "$helpers/study.options")
sample='--flow 40:10000:680 --sea -0.8,0.3,1.4,2.7,3.8 --roughness 0.02,0.034,0.05'

# Writes sections.csv, dikes.csv and banks.csv. See make_river.py for the arguments.
make_river() { python3 "$helpers/make_river.py" "$@"; }

# Takes a file of dikes, and then the options.
run_with_dikes() { "$PROGRAM" sections.csv "$@" --clearance 0.5; }

run() { run_with_dikes dikes.csv "$@"; }

# Runs the study with any further options. Its scenarios report is 2 GB, so only the sample's rows
# are kept, to compare with the plain solver's, and the verdicts' counts, to compare with the summary.
check_study() {
  run $sample "$@" --report scenarios --plain > plain
  run $study "$@" --report scenarios | python3 "$helpers/sample_rows.py" plain counts > sampled
  cmp plain sampled
  run $study "$@" > summary
  grep -qx "400,000 scenarios: $(cat counts)" summary
}
