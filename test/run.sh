#!/bin/sh
# Tests the output and exit codes of the built program, $PROGRAM. It runs in an empty folder.
set -eu

# Runs a command, saves what it prints in the files out and err, and checks its exit code.
expect_exit() {
  expected_code=$1
  shift
  code=0
  "$@" > out 2> err || code=$?
  if [ "$code" != "$expected_code" ]; then
    echo "$*: expected exit code $expected_code, but got $code: $(cat err)"
    exit 1
  fi
}

expect_text() {
  grep -qF -- "$2" "$1" || { echo "expected '$2' in $1, but got: $(cat "$1")"; exit 1; }
}

printf 'species,frequency,crest\ncost,,1\nA,1,yes\nB,1,no\n' > chart.csv
expect_exit 0 "$PROGRAM" chart.csv
expect_text out '1a  crest: yes  -> A'
expect_text out 'Every pair of species can be told apart.'

code=0
"$PROGRAM" chart.csv > /dev/full 2> err || code=$?
[ "$code" = 3 ]
expect_text err 'the output is incomplete'

printf 'C,1,maybe\n' >> chart.csv
expect_exit 1 "$PROGRAM" chart.csv
expect_text err 'line 5: crest of C'

expect_exit 2 "$PROGRAM" missing
expect_text err 'no such file or folder'

expect_exit 0 "$PROGRAM" --help
expect_text out usage

# A is yes in 1,000 features, and B is either. A needs them all, and B two on average.
repeat() { yes "$1" | head -n 1000 | tr -d '\n'; }
{
  echo "species,frequency,$(seq -s , 1000)"
  echo "cost,$(repeat ,1)"
  echo "A,1$(repeat ,yes)"
  echo "B,1$(repeat ,either)"
} > wide.csv
expect_exit 0 timeout 15 "$PROGRAM" wide.csv
expect_text out 'expected cost of 501'
