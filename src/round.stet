// A robot's round of rechecks. It knows the map by names, so it outlasts changes to the map.
import json { Json }

const time_to_spare = 30m
const meters_a_minute = 50

// The route leads from the stop before to `junction`, which is one end of the stretch to try.
pub data Stop { stretch: Text, junction: Text, route: List<Text> }

pub data Round {
  robot: Text,
  sent_at: Moment,
  stops: List<Stop>,  // those that were still ahead when it was saved
  home: List<Text>,   // from the last stop to the depot
  depot: Text,
  meters: Size,  // of the whole round, as it was dispatched
}

pub Round is Json

// When to stop waiting for the robot.
pub fn Round.until(self) -> Moment {
  @sent_at + time_to_spare + 1m * @meters.ceil_div(meters_a_minute)
}

// Whether it stops at that stretch, or drives over it.
pub fn Round.mentions(self, stretch: Text) -> Bool {
  claim result
    == (@stops_at(stretch) or @home.has(stretch) or any stop in @stops { stop.route.has(stretch) })

  @home.has(stretch) or @stops.any(stop => stop.stretch == stretch or stop.route.has(stretch))
}

// They're the same stretches in the same order, with `to` wherever `from` was.
spec fn is_renamed(now: [Text], was: [Text], from: Text, to: Text) -> Bool {
  now.size == was.size and every i, id in was {
    now[i] == if id == from { to } else { id }
  }
}

pub fn Round.renamed(self, from: Text, to: Text) -> Round {
  claim Round { ..result, stops: @stops, home: @home } == self
  claim is_renamed(result.home, @home, from, to)
  claim result.stops.size == @stops.size and every i, stop in @stops {
    result.stops[i].stretch == (if stop.stretch == from { to } else { stop.stretch })
      and result.stops[i].junction == stop.junction
      and is_renamed(result.stops[i].route, stop.route, from, to)
  }

  claim from == to or not result.mentions(from)

  stops = @stops.map(stop => Stop {
    ..stop,
    stretch: new_name(stop.stretch, from, to),
    route: stop.route.map(id => new_name(id, from, to)),
  })

  Round { ..self, stops, home: @home.map(id => new_name(id, from, to)) }
}

fn new_name(stretch: Text, from: Text, to: Text) -> Text {
  if stretch == from { to } else { stretch }
}

pub spec fn Round.stops_at(self, stretch: Text) -> Bool {
  any stop in @stops { stop.stretch == stretch }
}

pub spec fn has_stop_at(rounds: [Round], stretch: Text) -> Bool {
  any round in rounds { round.stops_at(stretch) }
}

pub spec fn Round.clashes_with(self, other: Round) -> Bool {
  @robot == other.robot or any stop in @stops { other.stops_at(stop.stretch) }
}

// No two have the same robot, or a stop at the same stretch.
pub spec fn are_apart(rounds: [Round]) -> Bool {
  every i in 0..rounds.size {
    every j in 0..i { not rounds[i].clashes_with(rounds[j]) }
  }
}

pub fn stretches_to_try(rounds: [Round]) -> Set<Text> {
  claim every stretch: Text { result.has(stretch) == has_stop_at(rounds, stretch) }

  var stretches = Set<Text>()
  for round in rounds {
    for stop in round.stops { stretches.add(stop.stretch) }
  }

  stretches
}
