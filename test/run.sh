#!/bin/sh
# Tests the built program, $PROGRAM. It runs in an empty folder.
set -e

# Ponds are found by trial, so make sure that the search ends for many numbers.
for level in easy medium hard; do
  for number in $(seq 0 50) 4294967295; do
    "$PROGRAM" --level $level --pond "$number" < /dev/null > out
    grep -qx "Read the Ripples: $level pond $number" out
  done
done
