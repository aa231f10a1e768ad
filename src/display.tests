import ./samples { area_of, blocked, clock, closed_by_mari, hour, memory_of, passed }

test "the text has every part of the plan, and each recheck's own depot" {
  area = area_of(
    "ab:10 bc:20 cd:30 de:40 ef:50 fg:60 eh:5 hi:6 ie:7 aj:1",
    addresses: "f g",
    depots: "a d",
  )
  var memory = memory_of([
    blocked("bc", 0),
    blocked("ef", 0),
    blocked("fg", 0, "ice"),
    blocked("fg", 1, "moose"),
    blocked("hi", 1),
    blocked("aj", 1),
    blocked("de", 0, "snowbank"),
    passed("de", 1),
  ])
  memory.apply(closed_by_mari("ie", 2), clock)
  expect text(Plan(area, memory, hour(6), 9), area) == """
    Closures: 6
      stretch  why             since              effect                clear by now  next look
      bc       scooter         2025-01-13 00:00Z  no way around         90%           2025-01-13 02:00Z
      ef       scooter         2025-01-13 00:00Z  cuts off 2 addresses  90%           2025-01-13 01:00Z
      fg       ice, moose      2025-01-13 00:00Z  out of reach          0%            2025-01-14 13:48Z
      hi       scooter         2025-01-13 01:00Z  dead end              86%           2025-01-13 03:00Z
      ie       closed by Mari  2025-01-13 02:00Z  4 m detour            -             -
      aj       scooter         2025-01-13 01:00Z  dead end              86%           2025-01-13 03:00Z

    Rechecks: 4
      stretch  depot  distance  route
      ef       d      40 m      de
      bc       a      10 m      ab
      hi       d      45 m      de > eh
      aj       a      0 m       at the depot

    Addresses cut off: 2
      f
      g

    Kinds of obstacle: 4
      kind      typically lasts  seen  cleared
      ice       24.0 hours       1     0
      moose     24.0 hours       1     0
      scooter   2.0 hours        4     0
      snowbank  41.6 hours       1     1

    """
}

test "a name can't forge a line of the plan" {
  area = area_of("ab:10")
  printed = text(Plan(area, memory_of([blocked("ab", 0, "ice\nRechecks: 9")]), hour(0), 9), area)
  expect printed.lines().filter(line => line.starts_with("Rechecks")) == ["Rechecks: none"]
}
