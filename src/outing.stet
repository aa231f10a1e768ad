// A round that's out, as it stands with today's map and closures.
import ./area { Area }
import ./memory { Memory }
import ./round { Round, Stop }

// While there's anything in `call_back`, the round has no routes, so none can be printed.
pub data Outing { round: Round, call_back: List<Text> }

// `round` has only the stops that are ahead.
pub fn Outing.new(take round: Round, area: Area, memory: Memory) -> Outing {
  call_back = stretches_in_the_way(round, area, memory)
  if call_back.is_empty() { return Outing { round, call_back } }

  stops = round.stops.map(stop => Stop { ..stop, route: [] })
  Outing { round: Round { ..round, stops, home: [] }, call_back }
}

// Once each, in driving order.
fn stretches_in_the_way(round: Round, area: Area, memory: Memory) -> List<Text> {
  var found = Set<Text>()
  for stop in round.stops {
    found.extend(stop.route.filter(id => not can_drive(id, area, memory)))
    if not can_try(stop.stretch, area, memory) { found.add(stop.stretch) }
  }

  found.extend(round.home.filter(id => not can_drive(id, area, memory)))
  found.keys()
}

fn can_drive(stretch: Text, area: Area, memory: Memory) -> Bool {
  area.has_stretch(stretch) and not memory.is_closed(stretch)
}

fn can_try(stretch: Text, area: Area, memory: Memory) -> Bool {
  area.has_stretch(stretch) and not memory.holds.has(stretch)
}
