#!/bin/sh
# Runs the built program, $PROGRAM, on the example, with real files and the real clock.
set -eu

cp -R "$(dirname "$0")/../example" town
rm -f town/memory.json

"$PROGRAM" --area town update - < town/monday.csv > out
grep -qx 'Closures: 3' out
grep -qx 'Addresses cut off: 2' out

# Ten people each close a stretch at the same time, and none of their closures is lost.
for stretch in $(tail -n +2 town/stretches.csv | cut -d, -f1); do
  "$PROGRAM" --area town close "$stretch" --by Mari > /dev/null &
done
wait
"$PROGRAM" --area town plan > out
test "$(grep -c 'closed by Mari' out)" = 10
grep -qx 'Rechecks: none' out

"$PROGRAM" --area town reopen soo-1 > out
grep -qx 'Closures: 9' out

# Ten dispatches run at the same time, two for each robot. Each of the three closures is given out
# once, and no robot gets two rounds.
rm town/memory.json
"$PROGRAM" --area town update town/monday.csv > out
for i in 0 1 2 3 4 5 6 7 8 9; do
  printf 'robot,junction,range\nR%s,depot,9000\n' $((i / 2)) |
    "$PROGRAM" --area town --rechecks 1 dispatch - > /dev/null &
done
wait
"$PROGRAM" --area town plan > out
grep -qx 'Rounds: 3' out
test "$(grep -o 'try [^ ]*' out | sort -u | wc -l)" = 3
test "$(grep -o '^  R[0-9]' out | sort -u | wc -l)" = 3
