import ./samples { area_of, blocked, hour, passed }

fn parse_rows(rows: Str) -> List<Report> {
  area = Area.parse("stretch,from,to,meters\nab,a,b,9", "name,junction", "name,junction\nD,a")
  parse("day.csv", "time,stretch,outcome,obstacle\n{rows}", area, hour(12))
}

fn problem_with(rows: Str) -> Text {
  _ = parse_rows(rows) catch e { return e.message }
  "none"
}

test "a time may be in any zone, and as late as now" {
  expect parse_rows("2025-01-13T03:00:00+02:00,ab,passed,") == [passed("ab", 1)]
  expect parse_rows("2025-01-13T12:00:00Z,ab,passed,") == [passed("ab", 12)]
}

test "a time may be spelled as other programs export it" {
  time = each("2025-01-13T01:00Z", "2025-01-13 01:00:00 UTC", "2025-01-13 03:00:00 +0200")
  expect parse_rows("{time},ab,passed,") == [passed("ab", 1)]
}

test "an obstacle may be of any kind, in any case, or not given" {
  expect parse_rows("2025-01-13T01:00:00Z,ab,blocked,JÄÄ") == [blocked("ab", 1, "jää")]
  expect parse_rows("2025-01-13T01:00:00Z,ab,blocked, ") == [blocked("ab", 1, "unknown")]
}

test "an obstacle's kind doesn't depend on how its accents and spaces were typed" {
  (typed, kind) = each(
    ("ja\u{308}a\u{308}", "jää"),
    ("snowbank\u{a0}", "snowbank"),
    ("\u{a0}", "unknown"),
    ("\u{200b}", "unknown"),
  )
  expect parse_rows("2025-01-13T01:00:00Z,ab,blocked,{typed}") == [blocked("ab", 1, kind)]
}

test "other columns are ignored, even if two have the same name" {
  text = "id,time,stretch,id,outcome,obstacle,ID\n1,2025-01-13T01:00:00Z,ab,2,blocked,scooter,3\n"
  expect parse("day.csv", text, area_of("ab:1"), hour(1)) == [blocked("ab", 1)]
}

test "a report is refused if it's from the future, off the map or malformed" {
  expect problem_with("2025-01-13T12:00:01Z,ab,passed,")
    == "day.csv: 2025-01-13T12:00:01.000Z is in the future, on line 2"
  expect problem_with("2025-01-13T01:00:00Z,zz,passed,")
    == "day.csv: the map has no stretch named zz, on line 2"
  expect problem_with("2025-01-13T01:00:00,ab,passed,").starts_with("day.csv: time: ")
  expect problem_with("2025-01-13T01:00:00Z,ab,reopened,").starts_with("day.csv: outcome: ")
}

test "a report may be from the first moment of 2020, and no earlier" {
  outcome = each("passed", "blocked")
  first = each("2020-01-01T00:00:00Z", "2020-01-01T02:00:00+02:00", "2019-12-31T19:00:00-05:00")
  expect problem_with("{first},ab,{outcome},") == "none"

  earlier =
    each("2019-12-31T23:59:59.9999999Z", "2019-12-31T23:59:60Z", "2020-01-01T01:59:59.999999+02:00")
  expect problem_with("{earlier},ab,{outcome},")
    == "day.csv: 2019-12-31T23:59:59.999999Z is before 2020, on line 2"
}

type Second = Int where 0 <= it < 4
type Tenth = Int where 0 <= it <= 9

data Tick { second: Second, tenth: Tenth, is_local: Bool }

// The seconds around a leap second at the end of 2024 are in order, in UTC or in Estonia.
fn Tick.read_as(self) -> Moment {
  utc = ["2024-12-31T23:59:58", "2024-12-31T23:59:59", "2024-12-31T23:59:60", "2025-01-01T00:00:00"]
  local = ["01:59:58", "01:59:59", "01:59:60", "02:00:00"].map(time => "2025-01-01T{time}")
  time = if @is_local { "{local[@second]}.{@tenth}+02:00" } else { "{utc[@second]}.{@tenth}Z" }
  parse_rows("{time},ab,passed,")[0].at
}

test "times keep their order, though those within a leap second may tie" (a: Tick, b: Tick) {
  if (a.second, a.tenth) <= (b.second, b.tenth) { expect a.read_as() <= b.read_as() }
  if a.second < b.second { expect a.read_as() < b.read_as() }
}

test "a time that couldn't be printed is refused" {
  expect problem_with("0000-01-01T00:00:00+02:00,ab,blocked,").starts_with("day.csv: time: ")
}

// With so few values, rows often repeat, tie, or differ by only a microsecond.
type Micros = Int where 0 <= it <= 2

data Sighting {
  is_on_ab: Bool,
  is_a_minute_on: Bool,
  micros: Micros,
  is_blocked: Bool,
  is_ice: Bool,
}

test "every row becomes one report, with its exact time" (sightings: List<Sighting>) {
  var text = "time,stretch,outcome,obstacle\n", expected = List<Report>()
  for each in sightings {
    stretch = if each.is_on_ab { "ab" } else { "bc" }
    minutes = if each.is_a_minute_on { 1 } else { 0 }
    verb = if each.is_blocked { "blocked" } else { "passed" }
    obstacle = if each.is_ice { "ice" } else { "scooter" }
    text.add("2025-01-13T00:0{minutes}:00.00000{each.micros}Z,{stretch},{verb},{obstacle}\n")

    outcome: Outcome = if each.is_blocked { :blocked(obstacle) } else { :passed }
    expected.push(Report { stretch, at: hour(0) + 1m * minutes + 1us * each.micros, outcome })
  }

  expect parse("day.csv", text, area_of("ab:1 bc:1"), hour(1)) == expected
}
