// Chooses when each closure deserves another look, and which to send a robot to now.
import ./history { Spell }
import ./impact { Impact }
import ./lifetimes { Lifetimes }
import ./reach { Reach, Route }

// What's thought of a stretch where robots were blocked.
pub data Belief { spells: List<Spell>, chance_clear: F64, next_look: Moment }

pub data Candidate { stretch: Size, belief: Belief, impact: Impact }

// The route ends at `junction`, which is one end of the stretch to try.
pub data Recheck { stretch: Size, junction: Size, route: Route }

// How likely a stretch has to be clear before it's worth a trip.
table chance_needed(impact: Impact) -> F64 {
  :cuts_off(_) => 0.2
  :no_way_around or :detour(_) or :dead_end or :out_of_reach => 0.5
}

pub fn Belief.new(
  take spells: List<Spell>,
  impact: Impact,
  lifetimes: Lifetimes,
  now: Moment,
) -> Belief {
  chance_clear = lifetimes.chance_clear(spells, now)
  next_look = lifetimes.time_of_chance(spells, chance_needed(impact))
  Belief { spells, chance_clear, next_look }
}

pub fn Belief.since(self) -> Moment { @spells[0].first_seen }

// The lowest comes first. Addresses outrank any detour, and within each class, what's at stake is
// weighed by the chance of winning it back.
fn Candidate.rank(self) -> (Int, F64, F64) {
  (class, stake) = match @impact {
    :cuts_off(addresses) => (0, Int(addresses))
    :no_way_around => (1, 1)
    :detour(extra_meters) => (2, Int(extra_meters))
    :dead_end | :out_of_reach => (2, 0)
  }

  (class, -F64(stake) * @belief.chance_clear, -@belief.chance_clear)
}

pub spec fn Recheck.is_reachable(self, reach: Reach) -> Bool {
  @stretch < reach.area.stretches.size
    and reach.area.stretches[@stretch].ends_at(@junction)
    and @route.leads_to(reach.area, reach.is_open, @junction)
}

pub fn choose(candidates: [Candidate], reach: Reach, now: Moment, limit: Size) -> List<Recheck> {
  claim result.size <= limit
  claim every recheck in result {
    recheck.is_reachable(reach)
      and any candidate in candidates { candidate.stretch == recheck.stretch }
  }

  due = candidates.filter(candidate => candidate.belief.next_look <= now)
  var rechecks = List<Recheck>()
  for candidate in due.sorted_by(each => each.rank()) {
    if rechecks.size == limit { break }
    if approach(candidate.stretch, reach) is some(recheck) { rechecks.push(recheck) }
  }

  rechecks
}

// Goes to the end that's nearer to a depot.
fn approach(closed: Size, reach: Reach) -> Recheck? {
  claim if result is some(recheck) { recheck.stretch == closed and recheck.is_reachable(reach) }

  stretch = reach.area.stretches[closed]
  ways = [stretch.from, stretch.to].filter_map(junction => {
    some(Recheck { stretch: closed, junction, route: try reach.route_to(junction) })
  })

  ways.min_by(way => way.route.meters)
}
