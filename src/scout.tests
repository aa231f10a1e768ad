import ./samples { area_of }

test "a trip takes the shortest open way to its stop, and then to the nearest depot" {
  area = area_of("ab:10 bc:10 cd:10 bd:5 de:7 ce:1", depots: "a e")
  reach = Reach(area, [true, true, true, true, true, false])
  terrain = Terrain(reach)
  var scout = Scout(terrain, 1)
  expect scout.trip_by(terrain, 2, 26) is none
  expect scout.trip_by(terrain, 2, 27) == 27
  expect scout.way_to(2) == Way { stretches: [1], meters: 10 }
  expect scout.trip_by(terrain, 1, 99) == 10
  expect scout.way_to(1) == Way { stretches: [], meters: 0 }
  expect scout.trip_by(terrain, 4, 11) is none
  expect scout.trip_by(terrain, 4, 12) == 12
}

test "there's no trip to or from where a robot is cut off, or to another depot's sidewalks" {
  area = area_of("ab:1 bc:1 cd:1 de:1", depots: "a e")
  reach = Reach(area, [true, false, false, true])
  terrain = Terrain(reach)
  (start, stop) = each((1, 2), (2, 1), (2, 2), (1, 3))
  var scout = Scout(terrain, start)
  expect scout.trip_by(terrain, stop, Int.max_value()) is none
}

test "a trip may be longer than any estimate" {
  area = area_of("ab:4000000000 bc:4000000000 cd:9 ce:2 ed:2")
  reach = Reach(area, [true, true, true, true, true])
  terrain = Terrain(reach)
  var scout = Scout(terrain, 2)
  expect scout.trip_by(terrain, 3, Int.max_value()) == 8_000_000_008
  expect scout.way_to(3) == Way { stretches: [3, 4], meters: 4 }
}
