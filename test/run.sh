#!/bin/sh
# Tests the built program, $PROGRAM. It runs in an empty folder.
set -e

# For many ponds, the throws that giving up shows have to win when they're typed back in.
for level in easy medium hard; do
  for number in $(seq 0 50) 4294967295; do
    echo giveup | "$PROGRAM" --level $level --pond "$number" > out
    sed -n 's/^Throw [0-9]*:/throw/p' out | "$PROGRAM" --level $level --pond "$number" > replay
    tail -n 1 replay | grep -q '^The pond is flat' || { echo "$level $number wasn't won"; exit 1; }
  done
done

# A line of a megabyte is answered like any other, and the game goes on.
{ printf mark; yes ' a1:3' | head -n 200000 | tr -d '\n'; printf '\ngiveup\n'; } > long
"$PROGRAM" --pond 1 < long > out
grep -qx 'Marks: a1:3' out
grep -q '^These throws made the picture' out

# So is one that follows or adds as many bounces.
{
  echo 'throw a1:3 d1:2 e1:1'
  for start in follow 'add 1'; do
    printf '%s' "$start"; yes ' a1:3' | head -n 200000 | tr -d '\n'; echo
  done
  echo 'split 1'
} > long
"$PROGRAM" --pond 1 < long > out
[ "$(grep '^No single bounce makes a throw with a1:3 ' out | wc -w)" -eq 200007 ]
grep -qx "A stone moves on, so it can't bounce twice at a1." out
grep -qx 'Marks: a1:3 d1:2 e1:1' out

# A long game can be undone to its start, and then looks as it did there.
{
  yes 'mark a1:2' | head -n 20000
  yes 'throw a1:3 d1:2 e1:1' | head -n 300
  yes 'erase 7' | head -n 100
  yes 'split 1' | head -n 100
  yes undo | head -n 20501
} > long
echo look | "$PROGRAM" --pond 1 | tail -n 21 > start
"$PROGRAM" --pond 1 < long | tail -n 23 > out
[ "$(tail -n 1 out)" = "There's nothing to undo." ]
sed '$d' out | grep -vx 'Took back your last mark.' | cmp - start

# Input that can't be read, such as a folder, is reported and exits with 1.
status=0
"$PROGRAM" --pond 1 < . > out 2> errors || status=$?
[ $status -eq 1 ] || { echo "unreadable input exited with $status"; exit 1; }
grep -q '^ripples: ' errors

# So is output that can't be written, which exits with 101.
status=0
echo giveup | "$PROGRAM" --pond 1 >&- 2> errors || status=$?
[ $status -eq 101 ] || { echo "lost output exited with $status"; exit 1; }
grep -q 'standard output' errors

# A reader that goes away ends the game quietly. The answers are far more than a pipe can hold.
yes look | head -n 2000 > looks
{ "$PROGRAM" --pond 1 < looks 2> errors || echo $? > status; } | head -n 1 > out
[ "$(cat status)" = 141 ] || { echo "a closed pipe didn't exit with 141"; exit 1; }
[ ! -s errors ]
