import ./samples { area_of }

test "the check rejects a tour that's broken, closed, or misses its stop or its depot" {
  area = area_of("ab:10 bc:10 cd:10 ac:10")
  reach = Reach(area, [true, true, false, false])
  leg = Leg { stretch: 2, junction: 2, way: [0, 1] }
  tour = Tour { legs: [leg], home: [1, 0], depot: 0 }
  expect tour.can_be_driven(0, reach)
  expect not tour.can_be_driven(1, reach)
  expect not Tour { ..tour, legs: [Leg { ..leg, way: [3] }] }.can_be_driven(0, reach)
  expect not Tour { ..tour, legs: [Leg { ..leg, stretch: 0 }] }.can_be_driven(0, reach)
  expect not Tour { ..tour, home: [1] }.can_be_driven(0, reach)
}
