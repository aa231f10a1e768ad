import random
import ./memory { Report }
import ./samples { blocked, hour, memory_of, passed }

fn typical(obstacle: Text, reports: [Report]) -> Duration {
  Lifetimes.learn(memory_of(reports)).by_obstacle[obstacle].typical
}

// Obstacles on `count` stretches, which were each last seen and then passed after these hours.
fn spells_of(obstacle: Str, count: Int, last_seen: Int, cleared: Int) -> List<Report> {
  var reports = List<Report>()
  for i in 0..count {
    stretch = "{obstacle} {cleared} {i}"
    reports.extend([
      blocked(stretch, 0, obstacle),
      blocked(stretch, last_seen, obstacle),
      passed(stretch, cleared),
    ])
  }

  reports
}

test "a single report leaves the starting guess" {
  expect typical("scooter", [blocked("a", 0)]) == 2h
  expect typical("snowbank", [blocked("a", 0, "snowbank")]) == 72h
  expect typical("roadworks", [blocked("a", 0, "roadworks")]) == 24h * 14
  expect typical("moose", [blocked("a", 0, "moose")]) == 24h
}

test "each kind learns from its own spells, upward or downward" {
  reports = spells_of("scooter", 50, 9, 11) + spells_of("snowbank", 50, 19, 21)
  expect 9h < typical("scooter", reports) < 11h
  expect 19h < typical("snowbank", reports) < 21h
}

test "an obstacle that's still there counts too" {
  expect typical("scooter", [blocked("a", 0), blocked("a", 10)]) > 2h
}

test "neither a late look nor one abandoned scooter misleads it" {
  usual = spells_of("scooter", 20, 1, 3)
  expect (
    typical("scooter", usual + spells_of("scooter", 20, 0, 500)) - typical("scooter", usual)
  ).abs() <= 1m
  expect typical("scooter", usual + spells_of("scooter", 1, 9000, 9001)) < 2h
}

test "it finds the true lifetime from looks that are far apart" {
  var rng = random.new(1), reports = List<Report>()
  for i in 0..1000 {
    share = rng.float()
    hours = 30.0 * (share / (1.0 - share)).sqrt()
    for look in [0, 10, 40, 160] {
      reports.push(if F64(look) <= hours { blocked("{i}", look) } else { passed("{i}", look) })
    }
  }

  expect 27h < typical("scooter", reports) < 33h
}

// It's written from the distribution, and shares nothing with the fit, which follows its slope.
fn log_likelihood(minutes: F64, stays: [Stay]) -> F64 {
  // The starting guess is two scooters that each lasted exactly 2 hours.
  var total = 2.0 * (minutes.powi(2) / (minutes.powi(2) + 120.0 * 120.0).powi(2)).ln()
  for stay in stays {
    [seen, gone] = [stay.seen_for, stay.seen_for + (stay.passed_after else 0)].map(hours => {
      minutes.powi(2) / (minutes.powi(2) + F64(60 * hours).powi(2))
    }) else panic("there are two")

    total += (if stay.passed_after is none { seen } else { seen - gone }).ln()
  }

  total
}

type Hours = Int where 0 <= it <= 100
type Wait = Int where 1 <= it <= 100

data Stay { seen_for: Hours, passed_after: Wait? }

test "the typical lifetime is the likeliest one, rounded up to a minute" (
  first: Stay,
  others: List<Stay>,
) {
  stays = [first] + others
  var reports = List<Report>()
  for i, stay in stays {
    reports.extend([blocked("{i}", 0), blocked("{i}", stay.seen_for)])
    if stay.passed_after is some(wait) { reports.push(passed("{i}", stay.seen_for + wait)) }
  }

  // The likelihood has one peak. It's still rising a minute earlier, and is falling by now.
  minutes = F64(typical("scooter", reports) / 1m)
  expect log_likelihood(minutes - 1.01, stays) < log_likelihood(minutes - 1.0, stays)
  expect log_likelihood(minutes, stays) > log_likelihood(minutes + 0.01, stays)
}

test "the chance grows from the last report, and needs every obstacle to have gone" {
  memory = memory_of([blocked("a", 0), blocked("a", 0, "moose")])
  lifetimes = Lifetimes.learn(memory)
  [moose, scooter] = memory.histories["a"].spells() else panic("there are two")
  expect lifetimes.chance_clear([scooter], hour(each(-1, 0))) == 0.0
  expect lifetimes.chance_clear([scooter], hour(2)) == 0.5
  expect lifetimes.chance_clear([scooter], hour(6)) == 0.9
  expect lifetimes.chance_clear([moose, scooter], hour(2))
    == 0.5 * lifetimes.chance_clear([moose], hour(2))
}

test "a chance is between 0 and 1, whatever the times" (reports: List<Report>, now: Moment) {
  memory = memory_of(reports)
  lifetimes = Lifetimes.learn(memory)
  for _, history in memory.histories {
    expect 0.0 <= lifetimes.chance_clear(history.spells(), now) <= 1.0
  }
}
