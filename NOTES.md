# Notes

## Rules that must always hold
1. A stretch stays closed until every person's closure of it has been lifted, which takes a person's
   word. Until then, no robot is sent to try it, and no printed route tries it.
2. An older passage never overrides a newer blockage, whichever report arrives first.
3. No printed route drives over a closed stretch. A recheck's route leads to it from a depot. A
   round, as dispatched, takes its robot to its stops and then a depot, within its range.
4. Every address that robots can't reach is listed, and no other.
5. A run is remembered completely or not at all, even if it crashes or another runs beside it. A
   refused run saves nothing.
6. A report that's read twice counts once, though it may bring back a passage that was forgotten.
7. No plan is printed while a stretch that a person closed is missing from the map. Whatever has
   left the map, `close` and `reopen` can get back to a plan, with no edit to `memory.json`.
8. No report dated before 2020 is ever added to the memory.
9. No stretch is ahead as a stop in two rounds at once, and no robot has two rounds out, even if
   dispatches run side by side.
10. A rename leaves nothing under the old name, and changes nothing about any third stretch, apart
    from forgetting what's over of the rounds. Rules 1 and 3 hold even for a run that overlaps one.
11. A robots' closure that cuts off addresses is due within 24 hours of its newest blockage.

## Other rules
### Input
- A report of a stretch that isn't on the map is a bad row. So is a repeated robot or an unknown
  junction, even for a robot that's already out. One bad row refuses its whole batch.
- Obstacles' names are the same if they differ only in case, in spaces at the ends, or in how an
  accent is encoded, and a blank one is `unknown`. Stretches, junctions and robots have to match
  exactly.
- A map that's itself wrong, such as one with an address that no stretch leads to, is refused by
  every command until it's mended.
- A `memory.json` that's damaged, or a broken link, is refused. A run that finds none says so just
  before it saves, so it does even if the save then fails, but not if it's refused.

### Time
- Only `plan` takes a `--now` that's later than the clock.
- Times are kept to the microsecond, and all of a leap second counts as the last microsecond of its
  minute.
- `--now` doesn't rewind the memory. A plan uses every report that's known, a person's closure holds
  as soon as it's made, and a rename moves what's dated later too. A round is out, and can be
  recalled, even at a `--now` before its dispatch, and one that's been forgotten doesn't come back.

### Robots' reports
- A robot's closure never lapses, however likely the obstacle is to have gone. It takes a later
  passage or reopening, so a blockage wins a tie.
- An obstacle's lifetime runs from its first report. Reports of one kind with no passage between
  them are taken for one obstacle.
- The memory mustn't grow with every passage. Those more than three days old are forgotten, except
  the latest on each stretch and those on either side of a blockage. Blockages are never forgotten.
- A new blockage is late if it's over three days old and a later passage is known. Its age is
  counted from that run's `--now`, so turning `--now` back can hide the warning, as it can a
  rename's.
- A blockage is new unless one of that kind is saved for that stretch at that time, so reading a
  report again forgets no passage from the future. A stretch is named only if it loses one. The
  older blockages that only such a passage cleared then stand again.

### People's closures
- Anyone may lift anyone's closure, but not with a date before that closure's, unless it's dated
  later than the computer's clock.
- Closing a stretch again with an earlier date leaves your later closure.
- Names that tie are ordered by their bytes, so `Mari` is before `jaan`.

### Changes to the map
- An `update` or `dispatch` that's refused because a person's closure is off the map says so in
  place of any fault in its input.
- If one person closed both names of a renamed stretch at the same time, the new name's closure is
  kept. A reopening from before the rename lifts no closure of the other name. A report under either
  name can answer a stop under the other, and so can a reopening that counted as a passage.
- A name isn't remembered for being in a round that's over, or in the part that's behind its robot.
- A run is refused if `stretches.csv` can no longer be read when it reads the memory. It takes no
  notice of a new length, stretch or address. So if its map had neither name of a rename, it may
  call the new one off the map.
- A round keeps the length, depot and junctions that it was dispatched with.

### Rechecks
- A recheck goes to the nearest depot. The best come first on every run, so a small detour waits for
  as long as larger ones fill the list.
- A recheck is listed until a report answers it, a better one takes its place, or it's dispatched.
  A round that's called back still keeps its stops from the list.
- A dead end ranks as a detour of 0 m. Of two rechecks that rank the same, the one that's likelier
  to be clear comes first, and then the one that's earlier in `stretches.csv`.
- A detour is how much longer the shortest open way between the stretch's ends is than the stretch.
- The addresses that a closure cuts off include those behind further blockages, but not those behind
  a person's closure. If there are none, its detour supposes that those further blockages clear.
- A closure that's out of reach doesn't count as cutting off addresses, so the 24 hours apply to it
  only once a robot can get to it.

### Rounds
- A round goes by shortest open ways, and its way home counts in how much a stop lengthens it. A
  recheck that fits nobody is skipped, and doesn't count against `--rechecks`.
- A robot with no stops counts from 0 m. Ties go to the robot that's listed first, and then to the
  `from` end. A robot that's already out, or can't reach a depot, gets nothing.
- A run that saves forgets the rounds that are over by its `--now`, or else by the clock. A
  `dispatch` saves even if it makes no round.
- Rounds are shown in the order they were saved, and within a dispatch in the robots' order. What a
  round is called back for is listed once each, in driving order.
