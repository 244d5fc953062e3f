#!/bin/sh
# Players pass a pond's number on, so it has to hide the same throws in every release. A change to
# the search may alter only a few ponds in a hundred, which is why this tries so many.
set -e

expect_checksum() {
  level=$1
  expected=$2
  actual=$(
    for number in $(seq 1 500); do
      echo giveup | "$PROGRAM" --level "$level" --pond "$number"
    done | grep '^Throw' | cksum
  )
  [ "$actual" = "$expected" ] || { echo "some of $level ponds 1 to 500 have changed"; exit 1; }
}

expect_checksum easy '2806235295 25269'
expect_checksum medium '1777972910 39905'
expect_checksum hard '2354493831 52162'
