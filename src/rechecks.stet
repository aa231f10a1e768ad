// Chooses which closures to send a robot to now.
import ./area { Area }
import ./closure { Closure }
import ./impact { Impact }
import ./reach { Reach, Route, can_reach }
import ./round { Round, has_stop_at, stretches_to_try }

// The route ends at `junction`, which is one end of the stretch to try.
pub data Recheck { stretch: Size, junction: Size, route: Route }

// The lowest comes first. Addresses outrank any detour, and within each class, what's at stake is
// weighed by the chance of winning it back.
fn rank(closure: Closure) -> (Int, F64, F64) {
  // A sort's order is only known for keys that aren't NaN.
  claim not result.1.is_nan() and not result.2.is_nan()

  :robots(belief) = closure.cause else panic("only a robots' closure is rechecked")
  (class, stake) = match closure.impact {
    :cuts_off(addresses) => (0, Int(addresses))
    :no_way_around => (1, 1)
    :detour(extra_meters) => (2, Int(extra_meters))
    :dead_end | :out_of_reach => (2, 0)
  }

  (class, -(F64(stake) * belief.chance_clear), -belief.chance_clear)
}

pub spec fn Recheck.is_reachable(self, reach: Reach) -> Bool {
  @stretch < reach.area.stretches.size
    and reach.area.stretches[@stretch].ends_at(@junction)
    and @route.leads_to(reach.area, reach.is_open, @junction)
}

// It isn't a person's, it's due for a look, no robot is on its way there, and one can get to an
// end.
spec fn is_eligible(
  closure: Closure,
  rounds: [Round],
  area: Area,
  is_open: [Bool],
  now: Moment,
) -> Bool {
  closure.cause is :robots(belief)
    and belief.next_look <= now
    and area.stretches.get(closure.stretch) is some(stretch)
    and not has_stop_at(rounds, stretch.id)
    and (can_reach(area, is_open, stretch.from) or can_reach(area, is_open, stretch.to))
}

// The order that README.md gives to robots' closures. It's written apart from `rank`, which it
// checks.
spec fn outranks(one: Closure, other: Closure) -> Bool {
  (:robots(my_belief), :robots(their_belief)) = (one.cause, other.cause) else return false
  (mine, theirs) = (my_belief.chance_clear, their_belief.chance_clear)
  match (one.impact, other.impact) {
    (:cuts_off(a), :cuts_off(b)) => F64(a) * mine > F64(b) * theirs
    (:cuts_off(_), _) => true
    (_, :cuts_off(_)) => false
    (:no_way_around, :no_way_around) => mine > theirs
    (:no_way_around, _) => true
    (_, :no_way_around) => false
    (a, b) => F64(meters_saved(a)) * mine > F64(meters_saved(b)) * theirs
  }
}

spec fn meters_saved(impact: Impact) -> Size {
  if impact is :detour(meters) { meters } else { 0 }
}

pub spec fn has_stretch(rechecks: [Recheck], stretch: Size) -> Bool {
  any recheck in rechecks { recheck.stretch == stretch }
}

// Each recheck is eligible, and every eligible closure that outranks it is earlier in the list.
pub spec fn is_best_first(
  rechecks: [Recheck],
  closures: [Closure],
  rounds: [Round],
  area: Area,
  is_open: [Bool],
  now: Moment,
) -> Bool {
  every i, recheck in rechecks {
    any chosen in closures {
      chosen.stretch == recheck.stretch
        and is_eligible(chosen, rounds, area, is_open, now)
        and every rival in closures {
          if is_eligible(rival, rounds, area, is_open, now) and outranks(rival, chosen) {
            has_stretch(rechecks[..i], rival.stretch)
          }
        }
    }
  }
}

pub fn choose(
  closures: [Closure],
  rounds: [Round],
  reach: Reach,
  now: Moment,
  limit: Size,
) -> List<Recheck> {
  claim result.size <= limit
  claim every recheck in result {
    recheck.is_reachable(reach) and any closure in closures {
      closure.stretch == recheck.stretch
        and is_eligible(closure, rounds, reach.area, reach.is_open, now)
    }
  }

  // No stretch is tried twice, and none is left out while there's room.
  claim if closures.all_distinct(each => each.stretch) { result.all_distinct(each => each.stretch) }
  claim result.size == limit or every closure in closures {
    has_stretch(result, closure.stretch)
      or not is_eligible(closure, rounds, reach.area, reach.is_open, now)
  }

  claim is_best_first(result, closures, rounds, reach.area, reach.is_open, now)

  ranked = shortlist(closures, rounds, reach, now)
  best = ranked.first_items(limit)
  chosen =
    best.map(closure => approach(closure.stretch, reach) else panic("one end can be reached"))

  // A rival that outranks one of the best is earlier in the shortlist, so it was chosen too.
  prove every i, recheck in chosen { recheck.stretch == ranked[i].stretch }
  prove every i in 0..chosen.size {
    every j, rival in ranked {
      if outranks(rival, ranked[i]) { j < i and has_stretch(chosen[..i], rival.stretch) }
    }
  }

  prove every i in 0..chosen.size {
    every rival in closures {
      if is_eligible(rival, rounds, reach.area, reach.is_open, now) and outranks(rival, ranked[i]) {
        has_stretch(chosen[..i], rival.stretch)
      }
    }
  }

  chosen
}

// The eligible closures, with the best first.
pub fn shortlist(closures: [Closure], rounds: [Round], reach: Reach, now: Moment) -> List<Closure> {
  claim every closure in result {
    is_eligible(closure, rounds, reach.area, reach.is_open, now)
      and any each in closures { identical(each, closure) }
  }

  claim every closure in closures {
    if is_eligible(closure, rounds, reach.area, reach.is_open, now) {
      any each in result { identical(each, closure) }
    }
  }

  claim if closures.all_distinct(each => each.stretch) { result.all_distinct(each => each.stretch) }
  claim result.sorted((a, b) => outranks(a, b))

  taken = stretches_to_try(rounds)
  eligible = closures.filter(closure => {
    stretch = reach.area.stretches[closure.stretch]
    closure.cause is :robots(belief)
      and belief.next_look <= now
      and not taken.has(stretch.id)
      and (reach.has(stretch.from) or reach.has(stretch.to))
  })

  ranked = eligible.sorted_by(each => rank(each))
  prove every i in 0..ranked.size {
    every j in 0..i { not (rank(ranked[i]) < rank(ranked[j])) }
  }

  prove every i in 0..ranked.size {
    every j in 0..i { not outranks(ranked[i], ranked[j]) }
  } by {
    rank_follows_the_order(ranked[i], ranked[j])
  }

  ranked
}

// Goes to the end that's nearer to a depot.
fn approach(closed: Size, reach: Reach) -> Recheck? {
  claim if result is some(recheck) { recheck.stretch == closed and recheck.is_reachable(reach) }
  claim reach.area.stretches.get(closed) is some(stretch)
    and (result is not none) == (reach.has(stretch.from) or reach.has(stretch.to))

  stretch = reach.area.stretches[closed]
  ways = [stretch.from, stretch.to].filter_map(junction => {
    some(Recheck { stretch: closed, junction, route: try reach.route_to(junction) })
  })

  ways.min_by(way => way.route.meters)
}

proof fn rank_follows_the_order(a: Closure, b: Closure) {
  claim if outranks(a, b) { rank(a) < rank(b) }
}
