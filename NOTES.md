# Notes

## Open questions
- **Should a merging `rename` forget passages from the future too?** If one name has such a passage
  and the other a real blockage, the merged stretch is open until robots report a new blockage
  there. Only `update` was asked to forget them, and merging was to stay as it is, so it doesn't.

## Rules that must always hold
1. A stretch stays closed until every person's closure of it has been lifted, which takes a person's
   word. Until then, no robot is sent to try it.
2. An older passage never overrides a newer blockage, whichever report arrives first.
3. A robot can get to every recheck from a depot, over open sidewalks alone.
4. Every address that robots can't reach is listed, and no other.
5. A run is remembered completely or not at all, even if it crashes or another runs beside it.
6. A report that's read twice counts once, though it may bring back a passage that was forgotten.
7. No plan is ever printed while a stretch that a person closed is missing from the map.
8. Whatever has left the map, `close` and `reopen` can get back to a plan, with no edit to
   `memory.json`.
9. No report dated before 2020 is ever added to the memory, and a refused run saves nothing.
10. No stretch is ahead as a stop in two rounds at once, and no robot has two rounds out, even if
    dispatches run side by side.
11. Every round, as dispatched, takes its robot to its stops and then a depot, over open sidewalks
    and within its range.
12. No printed route drives over a closed stretch or tries one that a person closed, even if its run
    overlaps a rename.
13. After a rename, nothing is remembered under the old name.
14. A rename changes nothing that's remembered about any third stretch, apart from forgetting what's
    over of the rounds.
15. A robots' closure that cuts off addresses is due within 24 hours of its newest blockage.

## Other rules
- A report is refused if it names a stretch that isn't on the map. Only `plan` takes a `--now`
  that's later than the clock.
- `--now` may be before 2020, and a report from before then that's already saved still counts. A
  time that's before the year 0 in UTC is refused as malformed, and not as before 2020.
- Times are kept to the microsecond, and all of a leap second counts as the last microsecond of its
  minute.
- `--now` doesn't rewind the memory. A plan uses every report that's known, and a person's closure
  holds as soon as it's made. A round is out, and can be recalled, even at a `--now` before its
  dispatch, and one that's been forgotten doesn't come back.
- One bad row refuses its whole batch.
- A robot's closure never lapses, however likely the obstacle is to have gone. It takes a later
  passage or reopening, so a blockage wins a tie.
- Anyone may lift anyone's closure, but not with a date before it, unless it's dated later than the
  computer's clock. Other people's dates don't matter. Closing a stretch again with an earlier date
  leaves your later closure. Names that tie are ordered by their bytes, so `Mari` is before `jaan`.
- A blockage is new unless one of that kind is saved for that stretch at that time, so reading a
  report again forgets no passage from the future. A stretch is named only if it loses one. The
  older blockages that only such a passage cleared then stand again.
- A stretch that leaves the map is still remembered. An `update` or `dispatch` that's refused
  because a person had closed it says so in place of any fault in its input. A map that's itself
  wrong, such as one with an address that no stretch leads to, is refused by every command until
  it's mended.
- If one person closed both names of a renamed stretch at the same time, the new name's closure is
  kept. A reopening from before the rename lifts no closure of the other name, though it can count
  as a passage. A report or such a reopening under either name can answer a stop under the other.
- A name isn't remembered for being in a round that's over, or in the part that's behind its robot.
  A rename moves all that's remembered, even what's dated later than its `--now`.
- A run is refused if one of its stretches is renamed, removed or given other ends meanwhile, even
  if `rename` hasn't been run yet, or if `stretches.csv` can no longer be read. It takes no notice
  of other edits, such as a new length, stretch or address. So if its map had neither name of a
  rename, it may call the new one off the map.
- A recheck goes to the nearest depot. The best come first on every run, so a small detour waits for
  as long as larger ones fill the list.
- A recheck is listed until a report answers it, a better one takes its place, or it's dispatched.
  A round that's called back still keeps its stops from the list.
- A dead end ranks as a detour of 0 m. Of two rechecks that rank the same, the one that's likelier
  to be clear comes first, and then the one that's earlier in `stretches.csv`.
- A detour is how much longer the shortest open way between the stretch's ends is than the stretch.
- The addresses that a closure cuts off include those behind further blockages, but not those behind
  a person's closure. If there are none, its detour supposes that those further blockages clear.
- A closure that's out of reach doesn't count as cutting off addresses, so the 24 hours apply to it
  only once a robot can get to it.
- An address that the map never joins to a depot is listed as cut off.
- Obstacles' names are the same if they differ only in case, in spaces at the ends, or in how an
  accent is encoded, and a blank one is `unknown`. Stretches, junctions and robots have to match
  exactly.
- An obstacle's lifetime runs from its first report. Reports of one kind with no passage between
  them are taken for one obstacle.
- The memory mustn't grow with every passage. Those more than three days old are forgotten, except
  the latest on each stretch and those on either side of a blockage. Blockages are never forgotten.
  If a new one is older than that, and a later passage is known, the run warns on standard error and
  says which passages to read again. Its age is counted from that run's `--now`, so turning `--now`
  back can hide the warning. The same goes for a rename's warning.
- A `memory.json` that's damaged, or a broken link, is refused. A run that finds none says so just
  before it saves, so it does even if the save then fails, but not if it's refused.
- A repeated robot or an unknown junction is a bad row, even for a robot that's already out. A
  `dispatch` saves even if it makes no round.
- A round goes by shortest open ways, and its way home counts in how much a stop lengthens it. A
  recheck that fits nobody is skipped, and doesn't count against `--rechecks`.
- A robot with no stops counts from 0 m. Ties go to the robot that's listed first, and then to the
  `from` end. A robot that's already out, or can't reach a depot, gets nothing.
- A run that saves forgets the rounds that are over by its `--now`, or else by the clock.
- A robot whose last stop is answered is no longer out, so its way home isn't shown or called back.
- Rounds are shown in the order they were saved, and within a dispatch in the robots' order. What a
  round is called back for is listed once each, in driving order.
- A round keeps the length, depot and junctions that it was dispatched with, even if the map
  changes.
