# Notes

## Open questions
SPEC.md is a brief, so these were decided without the owner.

- **Should a robot's closure ever lapse by itself?** It doesn't. However likely the obstacle is to
  have gone, the stretch stays closed until a robot passes or a person reopens it.
- **What if a passage and a blockage have the same time?** The blockage wins.
- **Does a person's reopening also clear what robots reported?** Yes, if they reported it earlier. A
  blockage from that moment or later keeps the stretch closed.
- **Who is a recheck assigned to?** To the nearest depot, since nothing says where the robots are.
- **What happens to a batch with one bad row?** All of it is refused. Skipping the row could drop a
  blockage and keep the older passage beside it.

## Rules that must always hold
1. A stretch that a person closed reopens only on a person's word, and no robot is sent to try it.
2. An older passage never overrides a newer blockage, whichever report arrives first.
3. A robot can get to every recheck from a depot, over open sidewalks alone.
4. Every address that robots can't reach is listed, and no other.
5. A run is remembered completely or not at all, even if it crashes or another runs beside it.
6. A report that's read twice counts once.
