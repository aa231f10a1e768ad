# Reviews

## 2027-01-09, of 559eee6
Two bugs, both in how `rename` meets other runs, and six gaps for the owner to decide.

Each case starts from a fresh copy of example/ in `a`, with these:

    s() { tmp/sidewalks --area a --now 2025-01-13T09:00:00Z "$@"; }
    edit_map() { sed -i "s/^$1,/$2,/" a/stretches.csv; }
    H=time,stretch,outcome,obstacle

### Bug 1: a dispatch that overlaps a rename sends a robot through a blockage
    s update a/monday.csv
    printf "$H\n2025-01-13T08:50:00Z,volta-1,blocked,snowbank\n" | s update -
    (sleep 2; cat a/idle.csv) | s dispatch - &
    sleep 0.5; edit_map volta-1 volta-2; s rename volta-1 volta-2; wait

**Right:** no round drives over that sidewalk (rules 11 and 12 in NOTES.md). It's blocked as
`volta-1` before the rename and as `volta-2` after it, and nobody passed or reopened it. Run before
the map's edit, the dispatch sends R07 to `vabriku-2`, and nobody else. Refusing it would be safe too.

**Did:** both exit with 0. The dispatch leaves the snowbank out of its closures, and prints and saves
a round that crosses it twice: `R12 … malmi-1 > volta-1 > try kalaranna-1 > volta-1 > …`. It does
warn on standard error, but that `volta-2` is "no longer on the map", and to run the rename that was
just run. Later plans call the round back. NOTES.md says that a run goes by the map as it was when
it began, but that sidewalk was closed on that map too. If a person had closed it, the dispatch is
refused, which is safe.

An `update` that overlaps a rename goes wrong too:

    s update a/monday.csv
    (sleep 2; printf "$H\n2025-01-13T08:50:00Z,kopli-1,blocked,snowbank\n") | s update - &
    sleep 0.5; edit_map kopli-1 kopli-9; s rename kopli-1 kopli-9; wait
    s plan

**Right:** the report is refused, since it still says the old name, or else `kopli-9` is closed.
After a rename, nothing is remembered under the old name (rule 13).

**Did:** the update exits with 0, and saves the snowbank under `kopli-1`. Plans route the recheck of
`vabriku-2` over `kopli-9`, with the off-map warning, until the rename is run a second time.

### Bug 2: late blockages under the new name teach a wrong lifetime, with no warning
    passed() { echo $H; for d in $(seq -w 12); do echo 2025-01-${d}T09:00:00Z,$1,passed,; done; }
    passed soo-1 | s update -
    edit_map soo-1 soo-2
    (echo $H; for d in 2 4 6 8; do echo 2025-01-0${d}T08:00:00Z,soo-2,blocked,scooter; done) | s update -
    s rename soo-1 soo-2

**Right:** the update or the rename warns that passages have to be read again. README.md promises
that of blockages that follow forgotten passages, and a town where it was always `soo-2` gets the
warning. After `passed soo-2 | s update -`, scooters last 47 minutes, with 4 seen.

**Did:** neither prints anything on standard error. Scooters last 3.5 hours, with 1 seen, which puts
off every scooter's next look. What's closed is right.

### For the owner to decide
These follow README.md or NOTES.md, but could hurt. The worst is first.
1. **Should a passage from the future hide real blockages?** One that's saved while the clock is
   fast, as by a `reopen`, outranks every blockage until its date. With a passage of `volta-1` in
   2028, written into `memory.json` by hand, a new snowbank there was taken with no warning, and a
   recheck was routed over it. No command removes the passage, so only `close` keeps robots out.
2. **Should `rename` cope with renumbering a street?** Mari closes `kopli-2`, and the map's `kopli-2`
   becomes `kopli-3`, and `kopli-1` becomes `kopli-2`. `rename kopli-2 kopli-3` is refused, since the
   old name is still on the map. `rename kopli-1 kopli-2` merges two sidewalks' memories, and
   rechecks are routed over the one that Mari closed, with no warning.
3. **Should a mistyped rename be undoable?** Mari closes `volta-1`, which becomes `volta-2`.
   `rename volta-1 kopli-2` moves her closure to the wrong street, and `volta-2` is open.
   `rename kopli-2 volta-2` is then refused.
4. **Should reopening an old name clear the new one's blockage?** After monday.csv, `soo-1` becomes
   `soo-2`, where a snowbank is reported at 08:50. `reopen soo-1` ends the off-map warning and
   leaves `soo-2` closed, but `rename soo-1 soo-2` then opens it, though no robot has passed. The
   reopening also teaches a lifetime: it brought that snowbank's next look forward by 30 hours.
5. **Should a round be called back if a stretch of it is split?** With R12 out, `malmi-1` is split
   into `malmi-1` and `malmi-2`, and Mari closes `malmi-2`. R12's route is still printed as
   `malmi-1 > volta-1`, which crosses her closure.
6. **Should one wrong date be able to cut addresses off for months?** A scooter on `kalaranna-1` at
   2020-01-01T00:03:00Z, as from a clock that resets to that day, and again at 2025-01-13T08:00:00Z
   puts the next look in August 2025.

### Also tried, with no bug found
- 1,500 random towns of 30 commands each, against a model written for this review: closures, cut-off
  addresses, routes' lengths, detours, who gets which stops, and the plan before and after a rename.
  They had ties, loops, parallel stretches, several depots, and the largest lengths and ranges.
- 23 spellings of a time, and the years 0 and 9999. CSV with a BOM, CRLF, bare CRs, stray quotes,
  short and long rows, and repeated headings. Control characters and other alphabets in names.
- A memory that's cut short or empty, a full disk for the output, pipes, the plan piped into
  `update`, and 80 updates and dispatches at once.
- Links. The area's folder may be one. A file in it that links out of it is refused with exit code
  2, which README.md doesn't mention.
- Cities of 80,000 stretches with 5% to 100% closed, up to two million reports, and 1,000 robots.
  No run took over three seconds.

## 2027-01-09, a second look, of 4eebbac
The code is as it was in the review above, so its bugs and gaps still stand. This one looked
elsewhere, and found two small bugs, both in the lifetimes, and four more gaps for the owner. In
neither bug is anything wrongly open or closed.

Each case starts from a fresh copy of example/ in `a`, with the helpers above and these:

    day() { n=$1; shift; tmp/sidewalks --area a --now 2025-01-${n}T09:00:00Z "$@"; }
    at() { t=$1; shift; tmp/sidewalks --area a --now 2025-01-13T$t:00Z "$@"; }

### Bug 3: a stretch that's renamed twice teaches a wrong lifetime, with no warning
    printf "$H\n2025-01-01T08:00:00Z,soo-1,blocked,scooter\n" | day 01 update -
    edit_map soo-1 soo-2
    for d in $(seq -w 12); do printf "$H\n2025-01-${d}T08:20:00Z,soo-2,passed,\n" | day $d update -; done
    edit_map soo-2 soo-3
    s rename soo-1 soo-3; s rename soo-2 soo-3

**Right:** scooters last 1.2 hours, as in a town where it was always `soo-3`, or else a rename warns
that passages have to be read again. It does warn if the two renames are run in the other order.

**Did:** scooters last 2.0 hours, and no run warns of late blockages. It's the same if the map goes
back to `soo-1`, followed by `rename soo-2 soo-1`. This is like bug 2, but every report came on time,
so the exception that README.md makes for late ones doesn't cover it.

### Bug 4: doing what the warning of late blockages says can't bring back a reopening
    passed() { printf "$H\n2025-01-12T08:00:00Z,soo-1,passed,\n"; }
    blocked() { echo $H; for d in 2 4; do echo 2025-01-0${d}T08:00:00Z,soo-1,blocked,scooter; done; }
    day 02 reopen soo-1; day 04 reopen soo-1
    passed | s update -; blocked | s update -
    s update <(passed) <(blocked)

**Right:** scooters last 1.1 hours, with 2 seen, as they do without the fourth line. README.md says
that splitting reports among runs doesn't change the lifetimes, once you've done what the warning
says, and the last line reads every report again.

**Did:** the fourth line warns. After the last, scooters still last 3.5 hours, with 1 seen. The two
reopenings are gone from `memory.json`, and no file of reports has them.

### For the owner to decide
These follow README.md or NOTES.md, but could hurt. The worst is first, and each starts with
`s update a/monday.csv`.

7. **Should one person's reopening lift a closure that they can't see?** Jaan closes `volta-1` for a
   gas leak, and then Mari closes it for a street fair. Jaan's name and note are gone from the plan
   and the memory. When Mari reopens it, a recheck is routed over it, with no warning. Likewise, if
   robots report roadworks there while it's closed, its row shows only Mari's closure, and her
   reopening clears the roadworks too.
8. **Should a robot be called back from a leg that it may still be driving?** At 09:00, R40 is
   dispatched from `station` with 9000 m, by `kopli-1`, to try `kalaranna-1` and then `vabriku-2`.
   `at 09:01 reopen kalaranna-1` answers its first stop, when it's had a minute to go 1030 m. After
   `at 09:02 close kopli-1 --by Mari` it isn't called back. Nor is any robot on its way home: once R12
   has reported both its stops, closing `kopli-2`, which is ahead of it, doesn't mention R12.
9. **Should one wrongly named obstacle put off a look for a week?** `kalaranna-1` cuts off two
   addresses. A scooter that's reported there again at 08:30 puts its next look at 08:55. If a robot
   had called it `roadworks` at 08:10, the next look is on January 20, though the newer report says
   `scooter`. No command takes a report back, and only `reopen` or a passage clears it.
10. **Should a last row with no line ending be believed?** A log that's read while it's being written
    may end in `2025-01-13T08:30:00Z,kalaranna-1,blocked,scoo`. That's saved as a new kind of obstacle.
    Reading the whole row later leaves both, and the next look is at 20:48, not 08:55.

### Also tried, with no bug found
- 600 random histories of 60 commands each, over months, against a model that forgets nothing: the
  fitted lifetimes, chances, next looks, and when 4,611 rounds' stops were answered and they ended.
  They had mixed time zones, blockages up to three days late, older passages, and prompt renames.
- 200 runs of `close` that were killed at random moments. Each left the old memory or the new one,
  and no stray file outlasted the next save. A failed save, and a signal while waiting for input.
- The area's folder replaced, or its link repointed, under a waiting run. One area inside another,
  odd folder names, a memory that's a link within the folder, and the file's mode after a save.
- Closed standard streams, a non-blocking pipe, 5,000 files in one `update`, values that look like
  options, and times with no zone, which are refused.
- In a city of 80,000 stretches: five million reports over five years (5 s, 850 MB), 30,000 kinds of
  obstacle, 200,000 blockages of one stretch, 2,000 depots, no addresses, and one robot that's given
  about 4,000 stops (6 s).
- Two oddities on unlikely input. 1,000 differently named obstacles on one stretch, among 25,000
  closures, pad the plan's text to 477 MB. A round that ends after the year 9999 shows `9999-12-31`.
