// A round that's out, as it stands with today's map and closures.
import ./area { Area }
import ./memory { Memory }
import ./round { Round, Stop }

// While there's anything in `call_back`, the round has no routes, so none can be printed.
pub data Outing { round: Round, call_back: List<Text> }

spec fn drives_over(round: Round, id: Text) -> Bool {
  round.home.has(id) or any stop in round.stops { stop.route.has(id) }
}

spec fn is_in_the_way(id: Text, round: Round, area: Area, memory: Memory) -> Bool {
  is_off_map = not any stretch in area.stretches { stretch.id == id }
  (drives_over(round, id) and (is_off_map or memory.is_closed(id)))
    or (round.stops_at(id) and (is_off_map or memory.holds.has(id)))
}

// It's that round, called back for exactly what's in its way, and otherwise with all its routes.
pub spec fn Outing.is_of(self, round: Round, area: Area, memory: Memory) -> Bool {
  (every id: Text { @call_back.has(id) == is_in_the_way(id, round, area, memory) })
    and @round.robot == round.robot
    and (@round == round or not @call_back.is_empty())
}

// The harm that must never happen: a route leads over a closure, or to one of a person's.
pub spec fn Outing.is_safe(self, memory: Memory) -> Bool {
  every id: Text {
    not (drives_over(@round, id) and memory.is_closed(id))
      and not (@call_back.is_empty() and @round.stops_at(id) and memory.holds.has(id))
  }
}

// `round` has only the stops that are ahead.
pub fn Outing.new(round: Round, area: Area, memory: Memory) -> Outing {
  claim result.is_of(round, area, memory)
  claim result.is_safe(memory)

  call_back = stretches_in_the_way(round, area, memory)
  if call_back.is_empty() { return Outing { round, call_back } }

  stops = round.stops.map(stop => Stop { ..stop, route: [] })
  Outing { round: Round { ..round, stops, home: [] }, call_back }
}

// Once each, in driving order.
fn stretches_in_the_way(round: Round, area: Area, memory: Memory) -> List<Text> {
  claim every id: Text { result.has(id) == is_in_the_way(id, round, area, memory) }

  var found = Set<Text>()
  for i, stop in round.stops {
    invariant every id: Text {
      found.has(id) == any earlier in round.stops[..i] {
        (earlier.route.has(id) and not can_drive(id, area, memory))
          or (earlier.stretch == id and not can_try(id, area, memory))
      }
    }

    found.extend(stop.route.filter(id => not can_drive(id, area, memory)))
    if not can_try(stop.stretch, area, memory) { found.add(stop.stretch) }
  }

  found.extend(round.home.filter(id => not can_drive(id, area, memory)))
  found.keys()
}

fn can_drive(stretch: Text, area: Area, memory: Memory) -> Bool {
  area.has_stretch(stretch) and not memory.is_closed(stretch)
}

fn can_try(stretch: Text, area: Area, memory: Memory) -> Bool {
  area.has_stretch(stretch) and not memory.holds.has(stretch)
}
