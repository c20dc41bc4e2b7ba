#!/bin/sh
# Tests the output and exit codes of the built program, $PROGRAM. It runs in an empty folder.
set -eu

# Runs a command, saves what it prints in the files out and err, and checks its exit code.
expect_exit() {
  expected_code=$1
  shift
  code=0
  "$@" > out 2> err || code=$?
  if [ "$code" != "$expected_code" ]; then
    echo "$*: expected exit code $expected_code, but got $code: $(cat err)"
    exit 1
  fi
}

expect_text() {
  grep -qF -- "$2" "$1" || { echo "expected '$2' in $1, but got: $(cat "$1")"; exit 1; }
}

printf 'station,offset,elevation\n0,0,-2\n0,10,-2\n' > sections.csv
printf 'station,left,right\n0,2,3\n' > dikes.csv
options='--flow 10 --sea -1,1.75 --roughness 0.03 --clearance 0.5 --report scenarios'

cat > expected <<END
flow,sea,roughness,verdict,first_too_close,weakest,clearance,overtopped,flagged
10,-1,0.03,safe,,0,3.000,,
10,1.75,0.03,too_close,0,0,0.250,,
END
expect_exit 0 "$PROGRAM" sections.csv dikes.csv $options
diff expected out

# The quick reader leaves a quoted cell to the full one, and a pipe can only be read once.
sed 's/,10,/,"10",/' sections.csv > quoted.csv
expect_exit 0 "$PROGRAM" quoted.csv dikes.csv $options
diff expected out
mkfifo pipe
cat quoted.csv > pipe &
expect_exit 0 "$PROGRAM" pipe dikes.csv $options
diff expected out

expect_exit 2 "$PROGRAM" missing.csv dikes.csv $options
expect_text err 'no such file or folder'

# A report that can't be written mustn't look finished.
if [ -w /dev/full ]; then
  expect_exit 3 sh -c '"$@" > /dev/full' sh "$PROGRAM" sections.csv dikes.csv $options
  expect_text err 'the output is incomplete'
fi

# A warning that can't be written doesn't spoil a good run.
printf '2000,0,1\n2000,10,1\n' >> sections.csv
printf '2000,5,5\n' >> dikes.csv
expect_exit 0 "$PROGRAM" sections.csv dikes.csv $options
expect_text err 'backwater: Warning: sections may be too far apart from station 0 to 2000.'
mv out expected
if [ -w /dev/full ]; then
  expect_exit 0 sh -c '"$@" 2> /dev/full' sh "$PROGRAM" sections.csv dikes.csv $options
  diff expected out
fi

# The same goes for a pipe whose reader has left. Descriptor 3 only lets 4 open without waiting.
expect_exit 0 sh -c 'exec 3<> pipe 4> pipe 3<&-; "$@" 2>&4' sh \
  "$PROGRAM" sections.csv dikes.csv $options
diff expected out

expect_exit 0 "$PROGRAM" --help
expect_text out usage
