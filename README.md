# Sidewalks Worth Trying Again

`sidewalks` turns delivery robots' reports into a remembered map of closed sidewalks. It learns how
long each kind of obstacle lasts, picks the closures that deserve another look, and lists the
addresses that are cut off.

## Try it

    stet build -o tmp/sidewalks
    tmp/sidewalks --area example --now 2025-01-13T11:00:00+02:00 update example/monday.csv

    Closures: 3
      stretch      why       since              effect                clear by now  next look
      vabriku-2    scooter   2025-01-13 06:40Z  570 m detour          74%           2025-01-13 08:01Z
      soo-1        snowbank  2025-01-13 07:15Z  1150 m detour         0%            2025-01-16 07:15Z
      kalaranna-1  scooter   2025-01-13 06:20Z  cuts off 2 addresses  79%           2025-01-13 07:01Z

    Rechecks: 2
      stretch      depot       distance  route
      kalaranna-1  Telliskivi  980 m     telliskivi-1 > kopli-2 > malmi-1 > volta-1
      vabriku-2    Telliskivi  530 m     telliskivi-1 > kopli-1 > vabriku-1

    Addresses cut off: 2
      Kalaranna 8
      Kalaranna 21

    Kinds of obstacle: 2
      kind      typically lasts  seen  cleared
      scooter   1.4 hours        3     1
      snowbank  3.0 days         1     0

    tmp/sidewalks --area example close volta-1 --by Mari --note "street fair"
    tmp/sidewalks --area example plan --rechecks 5 --json
    tmp/sidewalks --area example reopen volta-1

Every command prints the plan, with times in UTC. `plan` changes nothing, and with a `--now` in the
future it's a forecast. The exit code is 1 for refused input, 2 for a wrong command line or a file
that can't be read or saved, and 3 if the plan couldn't be printed.

## Files
An area is a folder. You write its map, and the program keeps `memory.json` beside it.

| File | Columns |
|-|-|
| `stretches.csv` | `stretch`, the junctions `from` and `to`, and whole `meters`. A stretch runs both ways. |
| `addresses.csv`, `depots.csv` | `name`, `junction` |
| reports, for `update` | `time` (RFC 3339), `stretch`, `outcome` (`passed` or `blocked`), `obstacle` (any name, or blank) |

Other columns are ignored. Reports may come in any order, and more than once. A robot's recheck
comes back as an ordinary report.

## How rechecks are chosen
- Each kind of obstacle has a typical lifetime. It starts as a guess (2 hours for a `scooter`, 3 days
  for a `snowbank`, 14 for `roadworks` and 1 for anything else), and is then fitted to the reports.
- A closure is due for a look once it's 50% likely to be clear, or 20% if it cuts off addresses. A
  failed look puts off the next one.
- Of those that are due, closures that cut off addresses come first, then those with no way around,
  and then the longest detours. Addresses and meters are weighed by the chance that it's clear.

## What's proved, and what's tested
**Proved:**
- No command but `reopen`, for that stretch, saves a memory that has lost a person's closure. Such a
  stretch counts as closed, and is never chosen for a recheck.
- After an update, a blockage stands exactly if no strictly newer passage or reopening is known,
  whichever run brought each. Forgetting old passages never changes that.
- The plan lists every closed stretch on the map, and no other.

**Checked on every run:** the search for routes isn't proved, so its answer is checked, and the
program stops if it's wrong. It's proved that once this check passes:
- Each recheck's route runs from a depot, over open stretches alone, to an end of the closed one.
- An address is listed as cut off exactly if no such route leads to it.

**Only tested:** reading the files, the saved memory reading back, and printing the plan; the
lifetimes, chances and detours; which rechecks are chosen, and that their routes are the shortest;
that a repeated report counts once; and that a crash or a second run can't spoil a change. The tests
include a slow model of the whole plan, and a city of 80,000 stretches with a million reports, which
takes about a second and 200 MB.
