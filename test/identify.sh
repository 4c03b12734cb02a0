#!/bin/sh
# Identifies the longest bands that are searched, each within the minute that's allowed.
set -eu

words='SALT FIRED AT WOOD LANE BY ANN'

# Saves two turns of a 1,000-mark band in the file rim, and sets `pattern`.
fire() {
  "$PROGRAM" encode "$words" --circumference 1000 --stamp 1 --min-shard "$1" --loss "$2" > card
  pattern="1000-$1-$2"
  grep -qF "Pattern $pattern." card || { echo "expected $pattern: $(head -n 1 card)"; exit 1; }
  sed 's/#.*//' card | tr -d ' \n' | awk '{ print $0 $0 }' > rim
}

expect_sure() {
  start=$(date +%s)
  "$PROGRAM" identify > out
  [ $(($(date +%s) - start)) -lt 60 ] || { echo "$pattern, $1, took over a minute"; exit 1; }
  head -n 1 out | grep -q "^$pattern .* checks  *$words\$" ||
    { echo "$pattern, $1, gave: $(head -n 1 out)"; exit 1; }
}

fire 50 400
cut -c 78-1100 rim | expect_sure whole
cut -c 8-1007 rim | fold -w 50 | sort | expect_sure 'in twenty pieces'
cut -c 8-1007 rim | fold -w 50 | sort | awk '{ print "A" NR ": " $0 }' | expect_sure labelled
[ "$(grep -c '^shard .* A[0-9]' out)" = 20 ] || { echo "the map has lost labels"; exit 1; }

# This shard has just one comb, which suits the grids of dozens of lengths.
fire 500 500
cut -c 901-1400 rim | expect_sure 'half lost'
