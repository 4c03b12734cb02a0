#!/bin/sh
# Tests the output and exit codes of the built program, $PROGRAM. It runs in an empty folder.
set -eu

# Runs a command, saves what it prints in the files out and err, and checks its exit code.
expect_exit() {
  expected_code=$1
  shift
  code=0
  "$@" > out 2> err || code=$?
  if [ "$code" != "$expected_code" ]; then
    echo "$*: expected exit code $expected_code, but got $code: $(cat err)"
    exit 1
  fi
}

expect_text() {
  grep -qF -- "$2" "$1" || { echo "expected '$2' in $1, but got: $(cat "$1")"; exit 1; }
}

expect_exit 0 "$PROGRAM" encode 'Made by Ann, 2027' --circumference 900 --stamp 3
expect_text out 'Loss allowance: 30 marks'
pattern=$(sed -n 's/^# Pattern \([0-9-]*\).*/\1/p' out)
mv out card

# The card's rows are shards too. Sorting them jumbles their places.
sort card | expect_exit 0 "$PROGRAM" decode "$pattern"
expect_text out 'Made by Ann, 2027'

head -n 6 card | expect_exit 1 "$PROGRAM" decode "$pattern"
expect_text err 'too few marks'

# Where both streams go to one place, unconfirmed words are flagged below the map.
"$PROGRAM" encode 'ANN & TOM' --circumference 450 --stamp 3 --min-shard 32 --loss 0 > unchecked
"$PROGRAM" decode 81-32-0 unchecked 2>&1 | tail -n 1 > last
expect_text last 'rim: these words are unconfirmed'

expect_exit 2 "$PROGRAM" decode "$pattern" missing
expect_text err 'no such file or folder'

expect_exit 1 "$PROGRAM" encode 'Made by Ann, 2027' --circumference 90 --stamp 3
expect_text err 'the pot has room for 30'

expect_exit 0 "$PROGRAM" --help
expect_text out usage
