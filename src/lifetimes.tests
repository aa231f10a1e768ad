import random
import ./memory { Report }
import ./samples { blocked, hour, memory_of, passed }

fn typical(obstacle: Text, reports: [Report]) -> Duration {
  Lifetimes.learn(memory_of(reports)).by_obstacle[obstacle].typical
}

// Obstacles on `count` stretches, which were each last seen and then passed after these hours.
fn spells_of(obstacle: Str, count: Int, last_seen: Int, cleared: Int) -> List<Report> {
  var reports = List<Report>()
  for i in 0..count {
    stretch = "{obstacle} {cleared} {i}"
    reports.extend([
      blocked(stretch, 0, obstacle),
      blocked(stretch, last_seen, obstacle),
      passed(stretch, cleared),
    ])
  }

  reports
}

test "a single report leaves the starting guess" {
  expect typical("scooter", [blocked("a", 0)]) == 2h
  expect typical("snowbank", [blocked("a", 0, "snowbank")]) == 72h
  expect typical("roadworks", [blocked("a", 0, "roadworks")]) == 24h * 14
  expect typical("moose", [blocked("a", 0, "moose")]) == 24h
}

test "each kind learns from its own spells, upward or downward" {
  reports = spells_of("scooter", 50, 9, 11) + spells_of("snowbank", 50, 19, 21)
  expect 9h < typical("scooter", reports) < 11h
  expect 19h < typical("snowbank", reports) < 21h
}

test "an obstacle that's still there counts too" {
  expect typical("scooter", [blocked("a", 0), blocked("a", 10)]) > 2h
}

test "neither a late look nor one abandoned scooter misleads it" {
  usual = spells_of("scooter", 20, 1, 3)
  expect (
    typical("scooter", usual + spells_of("scooter", 20, 0, 500)) - typical("scooter", usual)
  ).abs() <= 1m
  expect typical("scooter", usual + spells_of("scooter", 1, 9000, 9001)) < 2h
}

test "it finds the true lifetime from looks that are far apart" {
  var rng = random.new(1), reports = List<Report>()
  for i in 0..1000 {
    share = rng.float()
    hours = 30.0 * (share / (1.0 - share)).sqrt()
    for look in [0, 10, 40, 160] {
      reports.push(if F64(look) <= hours { blocked("{i}", look) } else { passed("{i}", look) })
    }
  }

  expect 27h < typical("scooter", reports) < 33h
}

type Hours = Int where 0 <= it <= 100
type Wait = Int where 1 <= it <= 100

data Stay { seen_for: Hours, passed_after: Wait? }

// How the log of m² + t² grows, for an age t, when the typical lifetime m is 0.01 minutes longer.
fn growth(minutes: F64, age_in_hours: Int) -> F64 {
  (0.01 * (2.0 * minutes + 0.01) / (minutes.powi(2) + F64(60 * age_in_hours).powi(2))).log1p()
}

// It's written from the distribution, and shares nothing with the fit. To outlast a has a
// likelihood of m² / (m² + a²), and to have gone by b too, a constant times that over m² + b².
fn is_longer_likelier(minutes: F64, stays: [Stay]) -> Bool {
  // The starting guess is two scooters that each lasted exactly 2 hours.
  var gain = 2.0 * (growth(minutes, 0) - 2.0 * growth(minutes, 2))
  for stay in stays {
    gain += growth(minutes, 0) - growth(minutes, stay.seen_for)
    if stay.passed_after is some(wait) { gain -= growth(minutes, stay.seen_for + wait) }
  }

  gain > 0.0
}

fn expect_likeliest_lifetime(stays: [Stay]) {
  var reports = List<Report>()
  for i, stay in stays {
    reports.extend([blocked("{i}", 0), blocked("{i}", stay.seen_for)])
    if stay.passed_after is some(wait) { reports.push(passed("{i}", stay.seen_for + wait)) }
  }

  // The likelihood has one peak. It's still rising a minute earlier, and is falling by now.
  minutes = F64(typical("scooter", reports) / 1m)
  expect is_longer_likelier(minutes - 1.01, stays) and not is_longer_likelier(minutes, stays)
}

test "the typical lifetime is the likeliest one, rounded up to a minute" (
  first: Stay,
  others: List<Stay>,
) {
  expect_likeliest_lifetime([first] + others)
}

test "the likeliest lifetime is found where the peak is very flat" {
  staying = List.filled(210, Stay { seen_for: 93, passed_after: none })
  expect_likeliest_lifetime([Stay { seen_for: 56, passed_after: 2 }] + staying)
}

test "the chance grows from the last report, and needs every obstacle to have gone" {
  memory = memory_of([blocked("a", 0), blocked("a", 0, "moose")])
  lifetimes = Lifetimes.learn(memory)
  [moose, scooter] = memory.histories["a"].spells() else panic("there are two")
  expect lifetimes.chance_clear([scooter], hour(each(-1, 0))) == 0.0
  expect lifetimes.chance_clear([scooter], hour(2)) == 0.5
  expect lifetimes.chance_clear([scooter], hour(6)) == 0.9
  expect lifetimes.chance_clear([moose, scooter], hour(2))
    == 0.5 * lifetimes.chance_clear([moose], hour(2))
}

test "a chance is between 0 and 1, whatever the times" (reports: List<Report>, now: Moment) {
  memory = memory_of(reports)
  lifetimes = Lifetimes.learn(memory)
  for _, history in memory.histories {
    expect 0.0 <= lifetimes.chance_clear(history.spells(), now) <= 1.0
  }
}
