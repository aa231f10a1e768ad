import ./area { Area }
import ./plan { Plan }
import ./samples { area_of, blocked, clock, closed_by_mari, hour, memory_of }

fn impacts(area: Area, blocked_ids: Str, held_ids: Str = "") -> List<Impact> {
  var memory = memory_of(blocked_ids.words().map(id => blocked(id, 0)))
  for id in held_ids.words() { memory.apply(closed_by_mari(id, 0), clock) }
  Plan(area, memory, hour(0), 9).closures.map(closure => closure.impact)
}

test "a detour is how much longer the shortest open way around is" {
  area = area_of("ab:100 ac:70 cb:80 ad:500 db:500 cd:900")
  expect impacts(area, "ab") == [:detour(50)]
  expect impacts(area, "ab cb") == [:detour(900), :detour(990)]
  expect impacts(area, "cd") == [:detour(0)]
  expect impacts(area_of("ab:10 bb:10"), "bb") == [:detour(0)]
}

test "the first of two closures in a row answers for the addresses behind both" {
  area = area_of("ab:10 bc:10 cd:10", addresses: "a c d")
  expect impacts(area, "ab bc") == [:cuts_off(2), :out_of_reach]
  expect impacts(area, "ab", held_ids: "bc") == [:dead_end, :out_of_reach]
}

test "two closures along one street each force its detour" {
  area = area_of("ab:10 bc:10 ac:500")
  expect impacts(area, "ab bc") == [:detour(500), :detour(500)]
  expect impacts(area, "ab", held_ids: "bc") == [:dead_end, :detour(500)]
}

test "there's no way around a closure between two depots" {
  area = area_of("ab:10 bc:10", depots: "a c")
  expect impacts(area, "ab") == [:no_way_around]
  expect impacts(area, "ab bc") == [:no_way_around, :no_way_around]
}
