#!/bin/sh
# Dispatches 100 robots in a grid of 80,000 stretches, where 4,000 closures are due for a look.
set -eu

mkdir city
printf 'name,junction\nMiddle,100-100\nNorth,20-100\nIsland,pier\n' > city/depots.csv
echo 'name,junction' > city/addresses.csv
awk '
function stretch(from, to) {
  print from "_" to "," from "," to "," 20 + int(rand() * 200) > "city/stretches.csv"
  if (++count % 19 == 0 && closed++ < 4000) {
    print "2025-01-13T09:00:00Z," from "_" to ",blocked,scooter" > "reports.csv"
  }
}

BEGIN {
  srand(1)
  print "stretch,from,to,meters\npier_beach,pier,beach,10" > "city/stretches.csv"
  print "time,stretch,outcome,obstacle" > "reports.csv"
  for (row = 0; row < 200; row++) {
    for (column = 0; column <= 200; column++) {
      if (row < 199) stretch(row "-" column, (row + 1) "-" column)
      if (column < 200) stretch(row "-" column, row "-" (column + 1))
    }
  }
}'

"$PROGRAM" --area city --now 2025-01-14T00:00:00Z update reports.csv > out 2> errors
grep -qx 'Closures: 4000' out
cp city/memory.json before.json

# Its arguments are each robot's range, and their junction unless they're scattered.
dispatch() {
  awk -v range="$1" -v junction="${2:-}" 'BEGIN {
    print "robot,junction,range"
    for (i = 0; i < 100; i++) print "R" i "," (junction ? junction : 2 * i "-" 37 * i % 200) "," range
  }' > robots.csv
  cp before.json city/memory.json
  timeout 90 "$PROGRAM" --area city --now 2025-01-14T00:00:00Z -n 4000 dispatch robots.csv > out
}

# Working from the input files alone, drives each round as it's printed, and counts the stops. A
# stretch's name is its two ends.
count_stops() {
  awk '
  function wrong(message) { print message > "/dev/stderr"; is_wrong = 1 }

  FILENAME ~ /csv$/ { if (FNR == 1) next; split($0, cell, ",") }
  FILENAME ~ /reports/ { blocked[cell[2]] }
  FILENAME ~ /depots/ { depot[cell[1]] = cell[2] }
  FILENAME ~ /robots/ { start[cell[1]] = cell[2]; range[cell[1]] = cell[3] }
  FILENAME ~ /stretches/ && !(cell[1] in blocked) { open_meters[cell[1]] = cell[4] }

  FILENAME != "out" || NF == 0 || $1 == "stretch" || $1 == "robot" { next }
  /^[A-Z]/ { section = $1; next }
  section == "Rechecks:" { listed[$1] }
  section == "Rounds:" {
    at = start[$1]; meters = 0
    for (i = 7; i <= NF; i += 2) {
      is_stop = $i == "try"; i += is_stop
      split($i, end, "_")
      if (at != end[1] && at != end[2]) wrong($1 " is not at " $i)
      if (is_stop) {
        if (!($i in blocked) || $i in listed) wrong($1 " should not try " $i)
        listed[$i]; stops++
      } else {
        if (!($i in open_meters)) wrong("no robot can drive " $i)
        at = at == end[1] ? end[2] : end[1]
        meters += open_meters[$i]
      }
    }

    if (at != depot[$2] || meters != $3 || meters > range[$1] + 0) wrong($1 " has a wrong round")
  }

  END { print stops + 0; exit is_wrong }
  ' reports.csv robots.csv city/depots.csv city/stretches.csv out
}

# Nothing fits: first for lack of range, and then because no sidewalk leads off the island.
dispatch 100 0-0
grep -qx 'Rechecks: 4000' out
dispatch 1000000000 beach
grep -qx 'Rechecks: 4000' out

dispatch 20000
stops=$(count_stops)
test "$stops" -gt 100
grep -qx "Rechecks: $((4000 - stops))" out

dispatch 1000000000
stops=$(count_stops)
test "$stops" = 4000
"$PROGRAM" --area city --now 2025-01-14T00:00:00Z plan | cmp - out

# With all of those rounds out, a stop is renamed, and then a stretch that's driven over. Only their
# names change, in the plan and in the rounds. The new ones are as long, so the columns stay put.
for old in $(grep -o 'try [^ ]*' out | awk 'NR == 2000 { print $2 }') \
  $(grep -o '> [0-9][^ ]*' out | awk 'NR == 2000 { print $2 }'); do
  new=$(echo "$old" | tr _ +)
  sed "s/^$old,/$new,/" city/stretches.csv > renamed.csv
  mv renamed.csv city/stretches.csv
  sed -E "s/ $old( |\$)/ $new\1/g" out > expected
  "$PROGRAM" --area city --now 2025-01-14T00:00:00Z rename "$old" "$new" > out
  grep -qF " $new" out
  cmp expected out
done
