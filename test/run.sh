#!/bin/sh
# Tests the output and exit codes of the built program, $PROGRAM. It runs in an empty folder.
set -eu

# Runs a command, saves what it prints in the files out and err, and checks its exit code.
expect_exit() {
  expected_code=$1
  shift
  code=0
  "$@" > out 2> err || code=$?
  if [ "$code" != "$expected_code" ]; then
    echo "$*: expected exit code $expected_code, but got $code: $(cat err)"
    exit 1
  fi
}

expect_text() {
  grep -qF -- "$2" "$1" || { echo "expected '$2' in $1, but got: $(cat "$1")"; exit 1; }
}

expect_exit 0 "$PROGRAM" generate sky.fil --pulse 2.5,300,15,4 --pulse 6,0,40,2 --noisy 40-43
"$PROGRAM" generate - --pulse 2.5,300,15,4 --pulse 6,0,40,2 --noisy 40-43 | cmp - sky.fil

# This is README.md's example.
cat > expected <<'END'
Recording  10 s, 256 channels from 1245 to 1500 MHz
Masked     40-43 (noisy)
Searched   662 trial delays, up to DM 1000.37
Found      2 candidates from 487 detections

Rank  Arrival (s)      DM  Width (ms)    S/N  Detections  Label
   1     6.000000    0.00       2.000  40.41         356  local interference
   2     2.500000  300.23       4.000  14.14         131  burst
END
expect_exit 0 "$PROGRAM" search sky.fil
diff expected out
cat sky.fil | "$PROGRAM" search - | diff expected -

# README.md says that each of these removes its spike.
for options in '--blank 5.9-6.1' --zero-dm; do
  expect_exit 0 "$PROGRAM" search sky.fil $options
  expect_text out 'Found      1 candidate '
  grep -Eq '^ +1 +2\.500000 .* burst$' out
done

# The pipe ends exactly one spectrum early.
head -c $(($(wc -c < sky.fil) - 1024)) sky.fil | expect_exit 2 "$PROGRAM" search -
expect_text err 'declares 10000 spectra, but 9999 follow'

expect_exit 0 "$PROGRAM" --help
expect_text out usage

# This pulse runs off the end.
"$PROGRAM" generate - --pulse 9.8,300,500,2 | expect_exit 0 "$PROGRAM" search -
expect_text out 'Found      1 candidate '
