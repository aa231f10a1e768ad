import ./samples { area_of, blocked, clock, closed_by_mari, hour, memory_of, passed }

const street = "de:1 cd:1 bc:1 ab:1 cx:1 dy:1 ea:1"

// It drives ab > bc > try cx > cd > try dy > cd > bc > ab.
fn sample_round() -> Round {
  stops: List<Stop> = [
    Stop { stretch: "cx", junction: "c", route: ["ab", "bc"] },
    Stop { stretch: "dy", junction: "d", route: ["cd"] },
  ]
  Round { robot: "R1", sent_at: hour(1), stops, home: ["cd", "bc", "ab"], depot: "a", meters: 6 }
}

test "a round isn't called back for its stops' blockages, or for closures elsewhere" {
  var memory = memory_of(["cx", "dy", "de", "bc"].map(id => blocked(id, 0)) + [passed("bc", 1)])
  memory.apply(closed_by_mari("ea", 2), clock)
  expect Outing(sample_round(), area_of(street), memory)
    == Outing { round: sample_round(), call_back: [] }
}

test "a round is called back for each stretch in its way, once and in driving order" {
  var memory = memory_of([blocked("cd", 2), blocked("ab", 0)])
  for id in ["dy", "cx", "bc"] { memory.apply(closed_by_mari(id, 2), clock) }
  outing = Outing(sample_round(), area_of(street), memory)
  expect outing.call_back == ["ab", "bc", "cx", "cd", "dy"]
  expect outing.round.stops.map(stop => (stop.stretch, stop.route.size)) == [("cx", 0), ("dy", 0)]
  expect outing.round.home == []
}

test "a way or a stop that leaves the map calls a round back" {
  gone = each("bc", "dy")
  expect Outing(sample_round(), area_of(street.replace(gone, "pq")), Memory()).call_back == [gone]
}

test "the way home counts too" {
  round = Round { ..sample_round(), home: ["de", "ea"] }
  expect Outing(round, area_of(street), memory_of([blocked("ea", 2)])).call_back == ["ea"]
}
