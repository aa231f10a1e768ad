// Shares out rechecks among idle robots. Stretches, junctions and depots are given by their
// positions in the Area, until a round is made.
import ./area { Area }
import ./memory { Memory }
import ./plan { due_stretches, open_flags }
import ./reach { Reach }
import ./robots { Robots }
import ./round { Round, are_apart }
import ./scout { Scout, Terrain }
import ./tour { Leg, Tour, can_complete }

data Assignment { robot: Text, leg: Leg }

// A round that may yet get more stops.
type Draft {
  robot: Text,
  range: Int,
  scout: Scout,      // from the last stop
  driven: Size = 0,  // meters to the last stop
  meters: Size = 0,  // with the way home
}

// What a draft's length would be, with a stop at `junction`, and how much it would have grown.
data Offer { draft: Size, junction: Size, meters: Size, growth: Int }

// The rounds to add to those in the memory, which have to be the ones that are still out.
pub fn new_rounds(
  area: Area,
  memory: Memory,
  robots: Robots,
  limit: Size,
  now: Moment,
) -> List<Round> {
  claim every round in result {
    robots.get(round.robot) is some(robot)
      and can_complete(robot, round, area, open_flags(area, memory))
      and round.sent_at == now
  }

  claim every round in result {
    every stop in round.stops { not memory.holds.has(stop.stretch) }
  }

  claim are_apart(result)
  claim every round in result {
    every other in memory.rounds { not round.clashes_with(other) }
  }

  reach = Reach(area, open_flags(area, memory))
  idle = robots.filter((name, _) => not memory.rounds.any(round => round.robot == name))
  make_rounds(reach, idle, due_stretches(reach, memory, memory.rounds, now), limit, now)
}

// Gives out up to `limit` of the `wanted` stretches, in order. The rounds are in the robots' order.
fn make_rounds(
  reach: Reach,
  robots: Robots,
  wanted: [Size],
  limit: Size,
  now: Moment,
) -> List<Round> {
  claim every round in result {
    robots.get(round.robot) is some(robot)
      and can_complete(robot, round, reach.area, reach.is_open)
      and round.sent_at == now
  }

  claim every round in result {
    every stop in round.stops {
      any i in wanted { reach.area.stretches.get(i)?.id == stop.stretch }
    }
  }

  claim if wanted.all_distinct(stretch => stretch) { are_apart(result) }

  assignments = share_out(reach, robots, wanted, limit)
  var rounds = List<Round>()
  for name, robot in robots {
    invariant every round in rounds {
      not _rest.has(round.robot) and is_made_of(round, assignments, reach.area)
    }

    invariant if wanted.all_distinct(stretch => stretch) { are_apart(rounds) }

    legs = assignments.filter(each => each.robot == name).map(each => each.leg)
    if not legs.is_empty() {
      rounds.push(tour_of(legs, reach).to_round(name, robot, reach, now))
    }
  }

  rounds
}

// Each of its stops was assigned to its own robot.
spec fn is_made_of(round: Round, assignments: [Assignment], area: Area) -> Bool {
  every stop in round.stops {
    any each in assignments {
      each.robot == round.robot and area.stretches.get(each.leg.stretch)?.id == stop.stretch
    }
  }
}

fn share_out(reach: Reach, robots: Robots, wanted: [Size], limit: Size) -> List<Assignment> {
  claim result.size <= limit
  claim every each in result { wanted.has(each.leg.stretch) }
  claim if wanted.all_distinct(stretch => stretch) { result.all_distinct(each => each.leg.stretch) }

  terrain = Terrain(reach)
  var assignments = List<Assignment>()
  var drafts = robots.map((name, robot) => {
    Draft { robot: name, range: robot.range, scout: Scout(terrain, robot.junction) }
  })

  for i, stretch in wanted {
    invariant every each in assignments { wanted[..i].has(each.leg.stretch) }

    if assignments.size == limit { break }
    offer = best_offer(edit drafts, terrain, stretch) else continue
    edit draft = drafts[offer.draft]
    way = draft.scout.way_to(offer.junction)
    draft.scout = Scout(terrain, offer.junction)
    draft.driven += way.meters
    draft.meters = offer.meters
    leg = Leg { stretch, junction: offer.junction, way: way.stretches }
    assignments.push(Assignment { robot: draft.robot, leg })
  }

  assignments
}

// Only a strictly better offer replaces one, so ties go to the first robot and the `from` end.
fn best_offer(edit drafts: [Draft], terrain: Terrain, closed: Size) -> Offer? {
  stretch = terrain.reach.area.stretches[closed]
  var best: Offer? = none
  for i, edit draft in drafts {
    for junction in [stretch.from, stretch.to] {
      longest =
        best.map(offer => min(draft.range, draft.meters + offer.growth - 1)) else draft.range
      trip = draft.scout.trip_by(terrain, junction, longest - draft.driven) else continue
      meters = draft.driven + trip
      best = Offer { draft: i, junction, meters, growth: meters - draft.meters }
    }
  }

  best
}

fn tour_of(take legs: List<Leg>, reach: Reach) -> Tour {
  home = reach.route_to(legs[legs.size - 1].junction) else panic("a stop is in reach of a depot")
  Tour { legs, home: home.stretches.reversed(), depot: home.depot }
}
