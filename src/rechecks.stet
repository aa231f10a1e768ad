// Chooses which closures to send a robot to now.
import ./area { Area }
import ./closure { Belief }
import ./impact { Impact }
import ./reach { Reach, Route, can_reach }

pub data Candidate { stretch: Size, belief: Belief, impact: Impact }

// The route ends at `junction`, which is one end of the stretch to try.
pub data Recheck { stretch: Size, junction: Size, route: Route }

// The lowest comes first. Addresses outrank any detour, and within each class, what's at stake is
// weighed by the chance of winning it back.
fn Candidate.rank(self) -> (Int, F64, F64) {
  // A sort's order is only known for keys that aren't NaN.
  claim not result.1.is_nan() and not result.2.is_nan()

  (class, stake) = match @impact {
    :cuts_off(addresses) => (0, Int(addresses))
    :no_way_around => (1, 1)
    :detour(extra_meters) => (2, Int(extra_meters))
    :dead_end | :out_of_reach => (2, 0)
  }

  (class, -(F64(stake) * @belief.chance_clear), -@belief.chance_clear)
}

pub spec fn Recheck.is_reachable(self, reach: Reach) -> Bool {
  @stretch < reach.area.stretches.size
    and reach.area.stretches[@stretch].ends_at(@junction)
    and @route.leads_to(reach.area, reach.is_open, @junction)
}

// It's due for a look, and a robot can get to one of its ends.
pub spec fn Candidate.is_eligible(self, area: Area, is_open: [Bool], now: Moment) -> Bool {
  @belief.next_look <= now
    and area.stretches.get(@stretch) is some(stretch)
    and (can_reach(area, is_open, stretch.from) or can_reach(area, is_open, stretch.to))
}

// The order that README.md gives. It's written apart from `rank`, which it checks.
pub spec fn Candidate.outranks(self, other: Candidate) -> Bool {
  (mine, theirs) = (@belief.chance_clear, other.belief.chance_clear)
  match (@impact, other.impact) {
    (:cuts_off(a), :cuts_off(b)) => F64(a) * mine > F64(b) * theirs
    (:cuts_off(_), _) => true
    (_, :cuts_off(_)) => false
    (:no_way_around, :no_way_around) => mine > theirs
    (:no_way_around, _) => true
    (_, :no_way_around) => false
    (a, b) => F64(meters_saved(a)) * mine > F64(meters_saved(b)) * theirs
  }
}

spec fn meters_saved(impact: Impact) -> Size {
  if impact is :detour(meters) { meters } else { 0 }
}

pub spec fn has_stretch(rechecks: [Recheck], stretch: Size) -> Bool {
  any recheck in rechecks { recheck.stretch == stretch }
}

// Each recheck is due, and every eligible closure that outranks it is earlier in the list.
pub spec fn is_best_first(
  rechecks: [Recheck],
  candidates: [Candidate],
  area: Area,
  is_open: [Bool],
  now: Moment,
) -> Bool {
  every i, recheck in rechecks {
    any chosen in candidates {
      chosen.stretch == recheck.stretch
        and chosen.belief.next_look <= now
        and every rival in candidates {
          if rival.is_eligible(area, is_open, now) and rival.outranks(chosen) {
            has_stretch(rechecks[..i], rival.stretch)
          }
        }
    }
  }
}

pub fn choose(candidates: [Candidate], reach: Reach, now: Moment, limit: Size) -> List<Recheck> {
  claim result.size <= limit
  claim every recheck in result {
    recheck.is_reachable(reach)
      and any candidate in candidates { candidate.stretch == recheck.stretch }
  }

  // No stretch is tried twice, and none is left out while there's room.
  claim if candidates.all_distinct(each => each.stretch) {
    result.all_distinct(each => each.stretch)
  }

  claim result.size == limit or every candidate in candidates {
    has_stretch(result, candidate.stretch)
      or not candidate.is_eligible(reach.area, reach.is_open, now)
  }

  claim is_best_first(result, candidates, reach.area, reach.is_open, now)

  best = shortlist(candidates, reach, now).first_items(limit)
  best.map(candidate => approach(candidate.stretch, reach) else panic("one end can be reached"))
}

// The eligible candidates, with the best first.
pub fn shortlist(candidates: [Candidate], reach: Reach, now: Moment) -> List<Candidate> {
  claim every candidate in result {
    candidate.is_eligible(reach.area, reach.is_open, now)
      and any each in candidates { identical(each, candidate) }
  }

  claim every candidate in candidates {
    if candidate.is_eligible(reach.area, reach.is_open, now) {
      any each in result { identical(each, candidate) }
    }
  }

  claim if candidates.all_distinct(each => each.stretch) {
    result.all_distinct(each => each.stretch)
  }

  claim result.sorted((a, b) => a.outranks(b))

  eligible = candidates.filter(candidate => {
    stretch = reach.area.stretches[candidate.stretch]
    candidate.belief.next_look <= now and (reach.has(stretch.from) or reach.has(stretch.to))
  })

  ranked = eligible.sorted_by(each => each.rank())
  prove every i in 0..ranked.size {
    every j in 0..i { not (ranked[i].rank() < ranked[j].rank()) }
  }

  prove every i in 0..ranked.size {
    every j in 0..i { not ranked[i].outranks(ranked[j]) }
  } by {
    rank_follows_the_order(ranked[i], ranked[j])
  }

  ranked
}

// Goes to the end that's nearer to a depot.
fn approach(closed: Size, reach: Reach) -> Recheck? {
  claim if result is some(recheck) { recheck.stretch == closed and recheck.is_reachable(reach) }
  claim reach.area.stretches.get(closed) is some(stretch)
    and (result is not none) == (reach.has(stretch.from) or reach.has(stretch.to))

  stretch = reach.area.stretches[closed]
  ways = [stretch.from, stretch.to].filter_map(junction => {
    some(Recheck { stretch: closed, junction, route: try reach.route_to(junction) })
  })

  ways.min_by(way => way.route.meters)
}

proof fn rank_follows_the_order(a: Candidate, b: Candidate) {
  claim if a.outranks(b) { a.rank() < b.rank() }
}
