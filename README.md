# Sidewalks Worth Trying Again

`sidewalks` is a command for people who run a fleet of delivery robots. It turns the robots' reports
into a remembered map of closed sidewalks, and learns how long each kind of obstacle lasts. Robots
avoid a closed sidewalk, so it picks the closures that deserve another look, and can send robots on
rounds to try them. It also lists the addresses that are cut off.

## Try it
The main job is `update`, which reads new reports and prints a plan. The examples on this page run
in order, from the project's folder, on a copy of the small area in `example/`. Its reports are from
a Monday in 2025, so `--now` acts as if it were that morning.

    stet build -o tmp/sidewalks
    rm -rf tmp/town && mkdir tmp/town && cp example/*.csv tmp/town
    tmp/sidewalks --area tmp/town --now 2025-01-13T11:00:00+02:00 update example/monday.csv

    Closures: 3
      stretch      why       since              effect                clear by now  next look
      vabriku-2    scooter   2025-01-13 06:40Z  570 m detour          74%           2025-01-13 08:01Z
      soo-1        snowbank  2025-01-13 07:15Z  1150 m detour         0%            2025-01-16 07:15Z
      kalaranna-1  scooter   2025-01-13 06:20Z  cuts off 2 addresses  79%           2025-01-13 07:01Z

    Rechecks: 2
      stretch      depot       distance  route
      kalaranna-1  Telliskivi  980 m     telliskivi-1 > kopli-2 > malmi-1 > volta-1
      vabriku-2    Telliskivi  530 m     telliskivi-1 > kopli-1 > vabriku-1

    Addresses cut off: 2
      Kalaranna 8
      Kalaranna 21

    Kinds of obstacle: 2
      kind      typically lasts  seen  cleared
      scooter   1.4 hours        3     1
      snowbank  3.0 days         1     0

A *stretch* is a sidewalk between two junctions. A robot's report is a *passage* if it got through,
and a *blockage* if it didn't. A *recheck* is a closed stretch that's worth trying now, and comes
with a route from a depot. `--rechecks` says how many to list, which is otherwise 3.

`plan` prints the plan and changes nothing, and with a `--now` in the future it's a forecast. Any
command prints JSON with `--json`.

    tmp/sidewalks --area tmp/town plan --rechecks 5 --json

Every command prints the plan, with times in UTC, unless a person's closure has left the map (see
"Renaming a stretch"). The exit code is 1 for refused input, 2 for a wrong command line or a file
that can't be read or saved, and 3 if the plan couldn't be printed.

## Files
An area is a folder. You write its map, and the program keeps `memory.json` beside it. A run that
finds no `memory.json` starts with nothing closed, and says so on standard error. Unless the area is
new, that means that its memory has been lost.

| File | Columns |
|-|-|
| `stretches.csv` | `stretch`, the junctions `from` and `to`, and whole `meters`. A stretch runs both ways. |
| `addresses.csv`, `depots.csv` | `name`, `junction` |
| idle robots, for `dispatch` | `robot`, `junction`, and `range`, the whole meters that it can still drive (0 or more) |
| reports, for `update` | `time` (RFC 3339), `stretch`, `outcome` (`passed` or `blocked`), `obstacle` (any name, or blank) |

Other columns are ignored. Reports may come in any order, and more than once. A robot's recheck
comes back as an ordinary report.

A report is refused if it's dated before 2020-01-01T00:00:00Z, or after now. A wrong date between
then and now is believed.

While this computer's clock is fast, a closure or a report can be saved with a date in the future.
`reopen` lifts a person's closure with such a date, but not a robot's blockage, since an older
passage never overrides a newer blockage. That stretch stays closed until a passage or a reopening
that's dated later still.

A passage or reopening with such a date would hide real blockages. So when `update` takes a new
blockage, it forgets that stretch's passages and reopenings that are dated later than the computer's
clock (not `--now`), and names the stretch on standard error. The limit is that once the clock
reaches such a date, it's believed. Only `update` forgets such a passage, so it can still hide a
blockage that a `rename` merges in, until robots report another.

Give reports that are over three days old to one `update`, or oldest day first. Old passages are
forgotten, so blockages that follow them in a later run can teach wrong lifetimes. That run warns
you, and says which passages to read again. What's closed doesn't depend on this, unless that
run also forgets a passage from the future, which can leave the stretch closed until you do.

## Closing a stretch by hand
A person can close a stretch, whatever the robots report. Here two people close the same one, and it
opens only after the last line.

    tmp/sidewalks --area tmp/town close volta-1 --by Jaan --note "gas leak"
    tmp/sidewalks --area tmp/town close volta-1 --by Mari --note "street fair"
    tmp/sidewalks --area tmp/town reopen volta-1 --by Mari
    tmp/sidewalks --area tmp/town reopen volta-1 --by Jaan

Each person's closure is kept, and the stretch stays closed until all of them have been lifted.
Closing it again replaces only your own, and names have to match exactly. Its row shows them all,
oldest first and then by name, since the oldest. In JSON, `person` is the last of those, and
`earlier` has the rest in that order, if there are any.

`reopen --by NAME` lifts that person's closure, and exits with 1 if they have none. Without `--by`,
it exits with 1 and names the people if there are several. Only a reopening that leaves no closure
counts as a passage, which clears older blockages and can answer a round's stop.

## Sending robots on rounds
`dispatch` takes a list of idle robots, and adds their rounds to the plan.

    tmp/sidewalks --area tmp/town --now 2025-01-13T11:00:00+02:00 dispatch example/idle.csv

    Rounds: 1
      robot  depot       distance  until              route
      R12    Telliskivi  1960 m    2025-01-13 10:10Z  telliskivi-1 > kopli-2 > malmi-1 > volta-1 > try kalaranna-1 > volta-1 > try vabriku-2 > malmi-1 > kopli-2 > telliskivi-1

`recall` ends a robot's round.

    tmp/sidewalks --area tmp/town --now 2025-01-13T11:25:00+02:00 recall R12

`dispatch` gives out the rechecks that are due, best first, up to `--rechecks`. Each becomes the last
stop of the new round that it lengthens least, among those that stay within their robot's range. A
round ends at the depot that's nearest its last stop, and never counts on crossing a closure.

Every plan shows the rounds that are out, each with its whole length but only what's still ahead. A
stop is answered by any report of its stretch that's dated later than the dispatch, or such a
reopening that leaves no closure. It stays ahead until the stops before it have been answered too,
and until then it isn't listed under Rechecks or dispatched again.

A round is over when no stop is ahead, or at its `until`, which is 30 minutes after its dispatch,
plus a minute for each 50 m or part of it. `recall` ends it sooner, and exits with 1 if that robot
has no round out.

A round is called back while a stretch that it would drive ahead is closed or off the map, or a stop
ahead is closed by a person or off the map. It then shows `call back: ` and those stretches in place
of its route. In JSON they're in `call_back`, and its `route`s and `home` are empty. It's never
rerouted, and stays out until it's over or recalled.

## Renaming a stretch
A stretch is known by its name. So after you rename `volta-1` to `volta-2` in `stretches.csv`, carry
its memory over:

    sed 's/^volta-1,/volta-2,/' example/stretches.csv > tmp/town/stretches.csv
    tmp/sidewalks --area tmp/town rename volta-1 volta-2

That moves the robots' reports, each person's closure with its name, time and note, and the
stretch's places in the rounds that are out. The plan is then what it would have been had the
sidewalk always been called `volta-2`. A rename isn't a passage, so it answers no stop and teaches
no lifetime. Reports that still say `volta-1` are refused.

It exits with 1 and saves nothing if the old name is still on the map, if the new one isn't, or if
nothing is remembered under the old one. Otherwise it takes your word that they're the same
sidewalk.

If the new name has been reported or closed in the meantime, the two memories are merged. The newest
report counts, and each person's later closure of either name holds. If that would leave the stretch
ahead as a stop in two rounds, the rename is refused until you `recall` one of them.

While a stretch that a person closed is missing from the map, no plan is printed, and standard error
names each such stretch and who closed it. `plan`, `update` and `dispatch` exit with 1 and save
nothing. `rename`, `close`, `reopen` and `recall` are still saved, and exit with 0, so you can
rename several in turn. Putting the old name back ends it too, as does closing the new name and
reopening the old, which loses the closure's date. If the sidewalk is really gone, just reopen it.
Then give `update` any reports that it refused.

A stretch that only robots had found blocked doesn't stop the plan. It's open under its new name,
until you `rename` it, or it's closed or reported there. Every run that prints a plan warns of it on
standard error, until you `rename` or `reopen` the old name. The latter counts as a passage at that
time.

A merge gives the warning of late blockages if either name has a blockage that's over three days
old, cleared or not, and the other has a later passage. It gives the earliest such blockage's time.
This warning may be needless, since the program can't tell whether a passage that matters was
forgotten.

A run goes by the map that it read when it began. If one of that map's stretches has lost its name
or its junctions by the time that the run reads the memory, it exits with 1 and saves nothing, so
run it again. That way, a run that overlaps a rename can't mix the old map with the new memory.

## How rechecks are chosen
- Each kind of obstacle has a typical lifetime. It starts as a guess (2 hours for a `scooter`, 3 days
  for a `snowbank`, 14 for `roadworks` and 1 for anything else), and is then fitted to the reports.
- A closure is due for a look once it's 50% likely to be clear. One that cuts off addresses is due
  at 20%, or 24 hours after its newest blockage if that's sooner. A failed look puts off the next.
- Of those that are due, closures that cut off addresses come first, then those with no way around,
  and then the longest detours. Addresses and meters are weighed by the chance that it's clear.

## Limits
- A forgotten reopening can't be read again, since no file of reports has it. So heeding the warning
  of late blockages can't always restore the lifetimes.
- A name that's moved to another sidewalk can't be noticed. The closure goes with the name, and the
  sidewalk that was closed is open. So renumber a street with one edit and one `rename` at a time.
- A mistyped rename can't be renamed back, so close and reopen the stretches by hand.
- After a rename, an earlier reopening of the old name counts as a passage of the new one.
- Lifting the last person's closure also clears robots' older blockages, which its row didn't show.
- Recall the rounds over a stretch before you split it, since they know only its old name.
- No robot is called back from the way to a stop that's been answered, or from its way home after
  its last answer.
- A last row that's cut short in its obstacle's name is believed.
- A file that links out of the area's folder is refused.

## What's proved, and what's tested
The proofs cover a run that doesn't panic, from its input once that's been read, to the memory that
it saves and the JSON that it prints. They know a sidewalk only by its name, on the map that the run
read when it began, and they believe every saved date that the clock has reached.

SPEC.md has three rules:
1. **A stretch closed by a person reopens only on a person's word.** This is proved. A person's
   closure lasts until a `reopen` lifts it, and until then no robot is sent to try that stretch.
2. **An older passage never overrides a newer blockage, whichever report arrives first.** This is
   proved. A blockage stands until its own stretch has a passage or a reopening with a later date.
3. **Every recheck is reachable over open sidewalks, and every cut-off address is listed.** This is
   checked on every run. The search for routes isn't proved, so the program checks its answers, and
   stops if one is wrong. It's proved that the rule holds once that check passes.

These are proved too:
- A command that succeeds has saved the change that it asks for, and a refused one saves nothing.
  The plan is made from the memory as it was saved, and a damaged memory isn't taken for a new one.
- No blockage is lost or made up, no report from before 2020 is added, and a saved passage that's
  later than the clock can't hide a newly reported blockage.
- A rename carries over the blockages, the latest passage, each person's later closure and the
  stretch's places in the rounds, and leaves nothing under the old name.
- While a person's closure is off the map, no plan is made, and no update or dispatch is saved.
- The plan lists each closed stretch on the map once, and no other. One that it shows as blocked and
  cutting off addresses is due for a look within 24 hours of its newest blockage.
- The rechecks are the best closures that are due, in reach and not ahead in a round. Working out
  each closure's effect, chance and next look, which decide that, is only tested.
- No run gives a robot two rounds, or makes a stretch a stop in two, unless the memory that it read
  already did. A round is called back for exactly the stretches in its way.

Every dispatch also checks that each new round can be driven over open sidewalks, within its robot's
range. A run stops too if a chance isn't between 0 and 1, or if a stretch's closures would be out of
order or have a person twice. `stet prove --list-claims` prints every claim.

The rest is only tested:
- Tests cover reading the command line and the CSV files, the plan's text and the warnings. They
  check that good commands aren't refused, and that an older `memory.json` still opens.
- Slow models check each closure's effect, chance and next look, that routes are the shortest, and
  which robot gets which stops. The lifetimes have tests of their own.
- Random histories check that neither splitting reports among runs nor renaming a stretch changes
  the plan, once you've done what any warning of late blockages says.
- Simulations check that a crash or a second run can't spoil a change, and that a run which overlaps
  a rename acts as if it ran before or after, or else is refused.
- Scripts check the plans for a city of 80,000 stretches.

## How long it takes
In that city, an update with a million reports takes about a second and 200 MB. Each detour takes
its own search, so a city that's contrived to have 40,000 very long ones takes about 20 seconds.

With 100 robots and 4,000 closures due, `dispatch` takes about a second for ranges of 20 km, and
about 12 seconds to give out all 4,000. Each robot's search takes up to about 1 MB.
