import ./samples { area_of, blocked, clock, closed_by_mari, hour, memory_of, passed }

test "the JSON has every part of the plan, by name" {
  area = area_of("ab:10 bc:20 ad:5", addresses: "c")
  var memory = memory_of([blocked("bc", 0)])
  memory.apply(closed_by_mari("ad", 1), clock)
  expected = [
    `{"closures":[{"stretch":"bc","effect":{"cuts_off":1},"robots":{"obstacles":["scooter"],`,
    `"since":"2025-01-13T00:00:00.000Z","chance_clear":0.5,`,
    `"next_look":"2025-01-13T01:00:00.000Z"}},`,
    `{"stretch":"ad","effect":"dead_end","person":{"by":"Mari","at":"2025-01-13T01:00:00.000Z"}}],`,
    `"rechecks":[{"stretch":"bc","depot":"a","route":["ab"],"junction":"b","meters":10}],`,
    `"rounds":[],"cut_off":["c"],`,
    `"obstacles":[{"kind":"scooter","typical_minutes":120,"seen":1,"cleared":0}]}`,
  ]
  expect text(Plan(area, memory, hour(2), 3), area) == "{expected.join("")}\n"
}

test "each recheck names the depot that its route starts from" {
  area = area_of("ab:10 bc:20 cd:30 de:40", depots: "a e")
  plan = Plan(area, memory_of([blocked("bc", 0), blocked("cd", 0)]), hour(2), 3)
  expected = [
    `"rechecks":[{"stretch":"bc","depot":"a","route":["ab"],"junction":"b","meters":10},`,
    `{"stretch":"cd","depot":"e","route":["de"],"junction":"d","meters":40}]`,
  ]
  expect text(plan, area).contains(expected.join(""))
}

test "a closure lists only the obstacles that are still there" {
  area = area_of("ab:10")
  memory = memory_of([
    blocked("ab", 0, "ice"),
    passed("ab", 1),
    blocked("ab", 2),
    blocked("ab", 3),
    blocked("ab", 3, "moose"),
  ])
  printed = text(Plan(area, memory, hour(3), 3), area)
  expect printed.contains(`"obstacles":["scooter","moose"],"since":"2025-01-13T02:00:00.000Z"`)
  expect printed.contains(`"seen":1,"cleared":1},{"kind":"moose"`)
}
