#!/bin/sh
# Runs the built program on more than a city: 80,000 stretches in a grid, 40,000 addresses, and a
# million passages. A snowstorm has closed about a third of the stretches, and walled in one corner.
set -eu

mkdir city
printf 'name,junction\nMiddle,100-100\nNorth,20-100\n' > city/depots.csv
awk '
function stretch(from, to,    id, i, is_blocked) {
  id = from "_" to
  print id "," from "," to "," 20 + int(rand() * 200) > "city/stretches.csv"
  for (i = 1; i <= 13; i++) printf "2025-01-%02dT08:00:00Z,%s,passed,\n", i, id > "reports.csv"
  is_blocked = from == "0-0" || rand() < 0.33
  if (is_blocked) print "2025-01-13T09:00:00Z," id ",blocked,snowbank" > "reports.csv"
  closed += is_blocked
}

BEGIN {
  srand(1)
  print "stretch,from,to,meters" > "city/stretches.csv"
  print "name,junction" > "city/addresses.csv"
  print "time,stretch,outcome,obstacle" > "reports.csv"
  for (row = 0; row < 200; row++) {
    for (column = 0; column < 200; column++) {
      here = row "-" column
      print "House " here "," here > "city/addresses.csv"
      if (row < 199) stretch(here, (row + 1) "-" column)
      if (column < 199) stretch(here, row "-" (column + 1))
    }
  }

  print closed > "closed"
}'

"$PROGRAM" --area city --now 2025-01-20T00:00:00Z --rechecks 50 update reports.csv > first
grep -qx "Closures: $(cat closed)" first
grep -qx 'Rechecks: 50' first
grep -qx '  House 0-0' first

# Only the last passage on each stretch is worth keeping, and reading it all again changes nothing.
test "$(wc -c < city/memory.json)" -lt 10000000
"$PROGRAM" --area city --now 2025-01-20T00:00:00Z --rechecks 50 update reports.csv > second
cmp first second
