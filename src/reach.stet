// Where robots can get to from the depots, and by what routes. Junctions, stretches and depots are
// given by their positions in the Area.
import graph
import ./area { Area }

// The last step of the shortest route to a junction.
type Step = start_at(depot: Size) | come_by(stretch: Size)
data Arrival { meters: Size, step: Step }

pub data Route { depot: Size, stretches: List<Size>, meters: Size }

pub type Reach {
  pub readonly area: read Area,
  pub readonly is_open: List<Bool>,  // for each stretch
  arrivals: List<Arrival?>,          // for each junction
}
  claim is_complete(@area, @is_open, @arrivals) and is_grounded(@area, @is_open, @arrivals)

// Where a robot ends up if it drives these stretches in turn. It's none if one of them is closed,
// or doesn't begin where the robot is.
pub spec fn drive(area: Area, is_open: [Bool], start: Int, stretches: [Size]) -> Int? {
  if stretches.size == 0 { return start }
  next = stretches[0]
  if next >= area.stretches.size or next >= is_open.size or not is_open[next] { return none }
  stretch = area.stretches[next]
  if stretch.from == start { return drive(area, is_open, stretch.to, stretches[1..]) }
  if stretch.to == start { return drive(area, is_open, stretch.from, stretches[1..]) }
  none
}

// Stretches to drive in turn, however many.
pub spec data Trip { stretches: List<Size> }

pub spec fn can_reach(area: Area, is_open: [Bool], goal: Int) -> Bool {
  any depot in area.depots {
    any trip: Trip { drive(area, is_open, depot.junction, trip.stretches) == goal }
  }
}

pub spec fn Route.leads_to(self, area: Area, is_open: [Bool], goal: Int) -> Bool {
  @depot < area.depots.size
    and drive(area, is_open, area.depots[@depot].junction, @stretches) == goal
}

// The search isn't proved. Its answer is checked, and the proofs below start from that check.
pub fn Reach.new(area: Area, take is_open: List<Bool>) -> Reach {
  claim identical(result.area, area) and result.is_open == old is_open

  arrivals = search(area, is_open)
  if not (is_complete(area, is_open, arrivals) and is_grounded(area, is_open, arrivals)) {
    panic("the search for routes gave a wrong answer")
  }

  Reach { area, is_open, arrivals }
}

pub fn Reach.has(self, junction: Size) -> Bool {
  claim result == can_reach(@area, @is_open, junction) by {
    if result {
      every_arrival_has_a_route(self, junction, Trip { stretches: [] }, junction)
    } else {
      no_route_without_arrival(self, junction)
    }
  }

  is_reached(@arrivals, junction)
}

// Where a robot ends up if it drives these stretches in turn, or none if it can't.
pub fn Reach.follow(self, start: Size, stretches: [Size]) -> Size? {
  claim result == drive(@area, @is_open, start, stretches)

  var at = start
  for done, i in stretches {
    invariant drive(@area, @is_open, at, stretches[done..])
      == drive(@area, @is_open, start, stretches)

    stretch = try @area.stretches.get(i)
    if not @is_open[i] or not stretch.ends_at(at) { return none }
    at = stretch.other_end(at)
  }

  at
}

// How far it is from the nearest depot.
pub fn Reach.meters_to(self, junction: Size) -> Size? { @arrivals[junction]?.meters }

// The shortest route from any depot.
pub fn Reach.route_to(self, goal: Size) -> Route? {
  claim (result is not none) == @has(goal)
  claim if result is some(route) { route.leads_to(@area, @is_open, goal) }

  if not is_reached(@arrivals, goal) { return none }
  meters = (try @arrivals[goal]).meters
  var backward = List<Size>(), at = goal
  loop {
    invariant is_reached(@arrivals, at) and drive(@area, @is_open, at, backward.reversed()) == goal

    match (try @arrivals[at]).step {
      :start_at(depot) => return Route { depot, stretches: backward.reversed(), meters }
      :come_by(stretch) => {
        prove (backward + [stretch]).reversed()[1..] == backward.reversed()
        backward.push(stretch)
        at = @area.stretches[stretch].other_end(at)
      }
    }
  }
}

// The open sidewalks, with an edge for each stretch. A closed one becomes a loop that leads
// nowhere, so that edges and stretches have the same numbers.
pub fn open_network(area: Area, is_open: [Bool]) -> graph.Network {
  edges = List.filled_by(area.stretches.size, i => {
    stretch = area.stretches[i]
    (Int(stretch.from), Int(if is_open[i] { stretch.to } else { stretch.from }))
  })

  graph.Network.undirected(area.junctions.size, edges) else panic("a stretch ends at junctions")
}

fn search(area: Area, is_open: [Bool]) -> List<Arrival?> {
  starts = area.depots.map(depot => Int(depot.junction))

  // allow(slow-guard): it looks at each depot once, and there is one search in a run
  paths = open_network(area, is_open).shortest_paths(starts, area.lengths())
  List.filled_by(area.junctions.size, junction => {
    meters = try paths.cost(junction)
    step: Step = match paths.last_step(junction) {
      some((_, stretch)) => :come_by(stretch)
      none => :start_at(starts.find(junction) else panic("a route begins at a depot"))
    }

    some(Arrival { meters, step })
  })
}

fn is_reached(arrivals: [Arrival?], junction: Size) -> Bool {
  junction < arrivals.size and arrivals[junction] is not none
}

// Nothing was missed: the depots are reached, and no open stretch leads out of what's reached.
fn is_complete(area: Area, is_open: [Bool], arrivals: [Arrival?]) -> Bool {
  is_open.size == area.stretches.size
    and area.depots.all(depot => is_reached(arrivals, depot.junction))
    and every i, stretch in area.stretches {
      not is_open[i] or is_reached(arrivals, stretch.from) == is_reached(arrivals, stretch.to)
    }
}

// Nothing was made up: each arrival is at a depot, or by an open stretch from a nearer junction.
fn is_grounded(area: Area, is_open: [Bool], arrivals: [Arrival?]) -> Bool {
  every junction in 0..arrivals.size { has_valid_step(area, is_open, arrivals, junction) }
}

fn has_valid_step(area: Area, is_open: [Bool], arrivals: [Arrival?], junction: Size) -> Bool {
  some(some(arrival)) = arrivals.get(junction) else return true
  match arrival.step {
    :start_at(depot) => depot < area.depots.size and area.depots[depot].junction == junction
    :come_by(i) => {
      stretch = area.stretches.get(i) else return false
      some(some(before)) = arrivals.get(stretch.other_end(junction)) else return false
      is_open.get(i) == true and stretch.ends_at(junction) and before.meters < arrival.meters
    }
  }
}

proof fn every_arrival_has_a_route(reach: Reach, at: Size, rest: Trip, goal: Size) {
  require is_reached(reach.arrivals, at),
    drive(reach.area, reach.is_open, at, rest.stretches) == goal
  claim can_reach(reach.area, reach.is_open, goal)
  decreases reach.arrivals[at]?.meters else 0

  if reach.arrivals[at] is some(arrival) and arrival.step is :come_by(stretch) {
    before = reach.area.stretches[stretch].other_end(at)
    every_arrival_has_a_route(reach, before, Trip { stretches: [stretch] + rest.stretches }, goal)
  }
}

proof fn no_route_without_arrival(reach: Reach, goal: Size) {
  require not is_reached(reach.arrivals, goal)
  claim not can_reach(reach.area, reach.is_open, goal)

  prove every depot in reach.area.depots {
    every trip: Trip {
      drive(reach.area, reach.is_open, depot.junction, trip.stretches) != goal
    }
  } by {
    driving_stays_within_reach(reach, depot.junction, trip.stretches, goal)
  }
}

proof fn driving_stays_within_reach(reach: Reach, start: Size, stretches: [Size], goal: Size) {
  claim if is_reached(reach.arrivals, start)
      and drive(reach.area, reach.is_open, start, stretches) == goal {
    is_reached(reach.arrivals, goal)
  }

  if stretches.size > 0 and reach.area.stretches.get(stretches[0]) is some(stretch) {
    driving_stays_within_reach(reach, stretch.other_end(start), stretches[1..], goal)
  }
}
