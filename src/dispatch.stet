// Shares out rechecks among idle robots. Stretches, junctions and depots are given by their
// positions in the Area, until a round is made.
import ./area { Area }
import ./memory { Memory }
import ./plan { due_stretches, open_flags }
import ./reach { Reach }
import ./robots { Robots }
import ./round { Round, Stop }
import ./scout { Scout, Terrain, Way }

// A robot's way from its last stop to `junction`, where it tries `stretch`.
data Leg { robot: Text, stretch: Size, junction: Size, way: Way }

// A round that may yet get more stops.
type Draft {
  robot: Text,
  range: Int,
  scout: Scout,      // from the last stop
  driven: Size = 0,  // meters to the last stop
  meters: Size = 0,  // with the way home
}

// What a draft's length would be, with a stop at `junction`, and how much it would have grown.
data Offer { draft: Size, junction: Size, meters: Size, growth: Int }

// The rounds to add to those in the memory, which have to be the ones that are still out.
pub fn new_rounds(
  area: Area,
  memory: Memory,
  robots: Robots,
  limit: Size,
  now: Moment,
) -> List<Round> {
  reach = Reach(area, open_flags(area, memory))
  idle = robots.filter((name, _) => not memory.rounds.any(round => round.robot == name))
  make_rounds(reach, idle, due_stretches(reach, memory, memory.rounds, now), limit, now)
}

// Gives out up to `limit` of the `wanted` stretches, in order. The rounds are in the robots' order.
fn make_rounds(
  reach: Reach,
  robots: Robots,
  wanted: [Size],
  limit: Size,
  now: Moment,
) -> List<Round> {
  legs = share_out(reach, robots, wanted, limit)
  var rounds = List<Round>()
  for name, _ in robots {
    own = legs.filter(leg => leg.robot == name)
    if not own.is_empty() { rounds.push(round_of(name, own, reach, now)) }
  }

  rounds
}

fn share_out(reach: Reach, robots: Robots, wanted: [Size], limit: Size) -> List<Leg> {
  terrain = Terrain(reach)
  var legs = List<Leg>()
  var drafts = robots.map((name, robot) => {
    Draft { robot: name, range: robot.range, scout: Scout(terrain, robot.junction) }
  })

  for stretch in wanted {
    if legs.size == limit { break }
    offer = best_offer(edit drafts, terrain, stretch) else continue
    edit draft = drafts[offer.draft]
    way = draft.scout.way_to(offer.junction)
    draft.scout = Scout(terrain, offer.junction)
    draft.driven += way.meters
    draft.meters = offer.meters
    legs.push(Leg { robot: draft.robot, stretch, junction: offer.junction, way })
  }

  legs
}

// Only a strictly better offer replaces one, so ties go to the first robot and the `from` end.
fn best_offer(edit drafts: [Draft], terrain: Terrain, closed: Size) -> Offer? {
  stretch = terrain.reach.area.stretches[closed]
  var best: Offer? = none
  for i, edit draft in drafts {
    for junction in [stretch.from, stretch.to] {
      longest =
        best.map(offer => min(draft.range, draft.meters + offer.growth - 1)) else draft.range
      trip = draft.scout.trip_by(terrain, junction, longest - draft.driven) else continue
      meters = draft.driven + trip
      best = Offer { draft: i, junction, meters, growth: meters - draft.meters }
    }
  }

  best
}

fn round_of(robot: Text, legs: [Leg], reach: Reach, now: Moment) -> Round {
  area = reach.area
  home = reach.route_to(legs[legs.size - 1].junction) else panic("a stop is in reach of a depot")
  Round {
    robot,
    sent_at: now,
    stops: legs.map(leg => Stop {
      stretch: area.stretches[leg.stretch].id,
      junction: area.junctions[leg.junction],
      route: ids_of(leg.way.stretches, area),
    }),
    home: ids_of(home.stretches.reversed(), area),
    depot: area.depots[home.depot].name,
    meters: legs.sum(leg => leg.way.meters) + home.meters,
  }
}

fn ids_of(stretches: [Size], area: Area) -> List<Text> { stretches.map(i => area.stretches[i].id) }
