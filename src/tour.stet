// A round by positions in the Area, where it can be checked before it's given to a robot.
import ./area { Area }
import ./reach { Reach, drive }
import ./robots { Robot }
import ./round { Round, Stop }

// The way from the stop before to `junction`, where the robot tries `stretch`.
pub data Leg { stretch: Size, junction: Size, way: List<Size> }

pub data Tour { legs: List<Leg>, home: List<Size>, depot: Size }

// The round takes this robot to its stops and then a depot, over open sidewalks and within range.
pub spec fn can_complete(robot: Robot, round: Round, area: Area, is_open: [Bool]) -> Bool {
  round.meters <= robot.range and any tour: Tour {
    tour.is_drivable(robot.junction, area, is_open) and tour.is_written_as(round, area)
  }
}

spec fn Tour.is_drivable(self, start: Size, area: Area, is_open: [Bool]) -> Bool {
  (every i, leg in @legs {
    drive(area, is_open, @junction_before(i, start), leg.way) == leg.junction
      and area.stretches.get(leg.stretch) is some(stretch)
      and (leg.junction == stretch.from or leg.junction == stretch.to)
  })
    and area.depots.get(@depot) is some(depot)
    and drive(area, is_open, @junction_before(@legs.size, start), @home) == depot.junction
}

spec fn Tour.junction_before(self, leg: Int, start: Size) -> Size {
  @legs.get(leg - 1)?.junction else start
}

spec fn Tour.is_written_as(self, round: Round, area: Area) -> Bool {
  round.stops.size == @legs.size
    and (every i, stop in round.stops {
      area.stretches.get(@legs[i].stretch)?.id == stop.stretch
        and area.junctions.get(@legs[i].junction) == stop.junction
        and are_names_of(stop.route, @legs[i].way, area)
    })
    and are_names_of(round.home, @home, area)
    and area.depots.get(@depot)?.name == round.depot
    and round.meters == meters_of(@legs.flat_map(leg => leg.way) + @home, area)
}

spec fn are_names_of(ids: [Text], way: [Size], area: Area) -> Bool {
  ids.size == way.size and every i, id in ids { area.stretches.get(way[i])?.id == id }
}

spec fn meters_of(way: [Size], area: Area) -> Int {
  way.sum(i => Int(area.stretches.get(i)?.meters else 0))
}

// The search for a tour isn't proved. Its answer is checked, and the proofs start from that check.
pub fn Tour.to_round(self, name: Text, robot: Robot, reach: Reach, now: Moment) -> Round {
  claim can_complete(robot, result, reach.area, reach.is_open)
  claim result.robot == name and result.sent_at == now
  claim result.stops.size == @legs.size
  claim every i, stop in result.stops {
    reach.area.stretches.get(@legs[i].stretch)?.id == stop.stretch
  }

  area = reach.area
  if not @can_be_driven(robot.junction, reach) { panic("a round can't be driven") }
  meters = length_of(@legs.flat_map(leg => leg.way) + @home, area)
  if meters > robot.range { panic("a round is beyond its robot's range") }

  Round {
    robot: name,
    sent_at: now,
    stops: @legs.map(leg => Stop {
      stretch: area.stretches[leg.stretch].id,
      junction: area.junctions[leg.junction],
      route: ids_of(leg.way, area),
    }),
    home: ids_of(@home, area),
    depot: area.depots[@depot].name,
    meters,
  }
}

fn Tour.can_be_driven(self, start: Size, reach: Reach) -> Bool {
  claim result == @is_drivable(start, reach.area, reach.is_open)

  var at = start
  for i, leg in @legs {
    invariant at == @junction_before(i, start)

    stretch = reach.area.stretches.get(leg.stretch) else return false
    if reach.follow(at, leg.way) != leg.junction or not stretch.ends_at(leg.junction) {
      return false
    }

    at = leg.junction
  }

  reach.area.depots.get(@depot) is some(depot) and reach.follow(at, @home) == depot.junction
}

fn length_of(way: [Size], area: Area) -> Size {
  claim result == meters_of(way, area)

  var meters: Size = 0
  for i in way { meters += area.stretches[i].meters }

  meters
}

fn ids_of(way: [Size], area: Area) -> List<Text> {
  claim are_names_of(result, way, area)

  way.map(i => area.stretches[i].id)
}
