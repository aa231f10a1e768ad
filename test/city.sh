#!/bin/sh
# Runs the built program on more than a city: 80,000 stretches in a grid, 40,000 addresses, and a
# million passages. A snowstorm has closed about a third of the stretches, and walled in one corner.
set -eu

mkdir city
printf 'name,junction\nMiddle,100-100\nNorth,20-100\n' > city/depots.csv
awk '
function stretch(from, to,    id, i, is_blocked) {
  id = from "_" to
  print id "," from "," to "," 20 + int(rand() * 200) > "city/stretches.csv"
  for (i = 1; i <= 13; i++) printf "2025-01-%02dT08:00:00Z,%s,passed,\n", i, id > "reports.csv"
  is_blocked = from == "0-0" || rand() < 0.33
  if (is_blocked) print "2025-01-13T09:00:00Z," id ",blocked,snowbank" > "reports.csv"
  closed += is_blocked
}

BEGIN {
  srand(1)
  print "stretch,from,to,meters" > "city/stretches.csv"
  print "name,junction" > "city/addresses.csv"
  print "time,stretch,outcome,obstacle" > "reports.csv"
  for (row = 0; row < 200; row++) {
    for (column = 0; column < 200; column++) {
      here = row "-" column
      print "House " here "," here > "city/addresses.csv"
      if (row < 199) stretch(here, (row + 1) "-" column)
      if (column < 199) stretch(here, row "-" (column + 1))
    }
  }

  print closed > "closed"
}'

"$PROGRAM" --area city --now 2025-01-20T00:00:00Z --rechecks 50 update reports.csv > first
grep -qx "Closures: $(cat closed)" first
grep -qx 'Rechecks: 50' first
grep -qx '  House 0-0' first

# Working from the input files alone, drive each route as it's printed, and find every address
# that's cut off. A stretch's name is its two ends, and a house is named after its junction.
awk '
function root(junction) {
  while (junction in parent) {
    if (parent[junction] in parent) parent[junction] = parent[parent[junction]]
    junction = parent[junction]
  }

  return junction
}

function wrong(message) { print message; is_wrong = 1 }

FILENAME ~ /csv$/ { if (FNR == 1) next; split($0, cell, ",") }
FILENAME ~ /reports/ && cell[3] == "blocked" { blocked[cell[2]] }
FILENAME ~ /depots/ { depot[cell[1]] = cell[2] }
FILENAME ~ /addresses/ { house[cell[2]] }
FILENAME ~ /stretches/ && !(cell[1] in blocked) {
  open_meters[cell[1]] = cell[4]
  from = root(cell[2]); to = root(cell[3])
  if (from != to) parent[from] = to
}

FILENAME != "first" || NF == 0 || $1 == "stretch" { next }
/^[A-Z]/ { section = $1; next }
section == "Closures:" { listed_closure[$1] }
section == "Addresses" { listed_house[$2] }
section == "Rechecks:" {
  at = depot[$2]; meters = 0; rechecks++
  for (i = 5; $3 > 0 && i <= NF; i += 2) {
    split($i, end, "_")
    if (!($i in open_meters) || (at != end[1] && at != end[2])) wrong("no robot can drive " $i)
    at = at == end[1] ? end[2] : end[1]
    meters += open_meters[$i]
  }

  split($1, end, "_")
  if ((at != end[1] && at != end[2]) || meters != $3) wrong("the route to " $1 " is wrong")
}

END {
  if (rechecks != 50) wrong("there are " rechecks " rechecks")
  for (id in blocked) if (!(id in listed_closure)) wrong(id " is missing")
  for (name in depot) served[root(depot[name])]
  for (at in house) if ((root(at) in served) == (at in listed_house)) wrong("House " at " is wrong")
  exit is_wrong
}' reports.csv city/depots.csv city/addresses.csv city/stretches.csv first

# Only the last passage on each stretch is worth keeping, and reading it all again changes nothing.
test "$(wc -c < city/memory.json)" -lt 10000000
"$PROGRAM" --area city --now 2025-01-20T00:00:00Z --rechecks 50 update reports.csv > second
cmp first second

# A person closes one stretch, and then every stretch is renamed. There's no plan until it's
# reopened, and then every blockage is named.
"$PROGRAM" --area city --now 2025-01-20T00:00:00Z close 0-0_1-0 --by Mari > /dev/null
awk 'NR > 1 { printf "new-" } { print }' city/stretches.csv > renamed.csv
mv renamed.csv city/stretches.csv
status=0
"$PROGRAM" --area city plan > out 2> errors || status=$?
test "$status" = 1
test ! -s out
grep -q 'Mari closed 0-0_1-0' errors
"$PROGRAM" --area city reopen 0-0_1-0 > out 2> errors
grep -qx 'Closures: none' out
test "$(grep -c 'robots found' errors)" = "$(($(cat closed) - 1))"

# One stretch's memory is carried over, among all the others that are still off the map.
"$PROGRAM" --area city rename 0-0_0-1 new-0-0_0-1 > out 2> errors
grep -qx 'Closures: 1' out
grep -q '^  new-0-0_0-1  *snowbank  *2025-01-13 09:00Z' out
test "$(grep -c 'robots found' errors)" = "$(($(cat closed) - 2))"
test "$(grep -c '"0-0_0-1"' city/memory.json)" = 0
