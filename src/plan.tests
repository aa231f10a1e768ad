import ./samples { area_of, blocked, closed_by_mari, hour, memory_of }

test "an address is cut off once every way to it is closed, by robots or by people" {
  area = area_of("ab:10 bc:10 ac:10 cd:10", addresses: "a b c d")
  var memory = memory_of([blocked("bc", 0)])
  expect Plan(area, memory, hour(0), 9).cut_off == []

  memory.apply(closed_by_mari("ac", 0))
  plan = Plan(area, memory, hour(0), 9)
  expect plan.cut_off == ["c", "d"]
  expect plan.closures.map(closure => closure.stretch) == [1, 2]
}

test "an address that the map never joins to a depot is cut off" {
  expect Plan(area_of("ab:10 cd:10", addresses: "b d"), Memory(), hour(0), 9).cut_off == ["d"]
}

test "a stretch that has left the map isn't listed" {
  expect Plan(area_of("ab:10"), memory_of([blocked("zz", 0)]), hour(0), 9).closures == []
}
