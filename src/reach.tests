import ./samples { area_of }

test "a route is the shortest over open stretches" {
  area = area_of("ab:10 cb:10 ac:50 cd:5")
  expect Reach(area, [true, true, true, true]).route_to(3)
    == Route { depot: 0, stretches: [0, 1, 3], meters: 25 }
  expect Reach(area, [true, false, true, true]).route_to(3)
    == Route { depot: 0, stretches: [2, 3], meters: 55 }
  expect Reach(area, [true, false, false, true]).route_to(3) is none
}

test "a route begins at the nearest depot, and may be empty" {
  area = area_of("ab:10 bc:9", depots: "a c")
  reach = Reach(area, [true, true])
  expect reach.route_to(1) == Route { depot: 1, stretches: [1], meters: 9 }
  expect reach.route_to(0) == Route { depot: 0, stretches: [], meters: 0 }
}

test "the check rejects a search that misses a junction or makes one up" {
  area = area_of("ab:10")
  start = some(Arrival { meters: 0, step: :start_at(0) })
  end = some(Arrival { meters: 10, step: :come_by(0) })
  expect is_complete(area, [true], [start, end]) and is_grounded(area, [true], [start, end])
  expect not is_complete(area, [true], [start, none])
  expect not is_grounded(area, [false], [start, end])
  expect not is_grounded(area, [true], [end, end])
}
