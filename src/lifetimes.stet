// Learns how long each kind of obstacle lasts, and from that, the chance that one has gone.
//
// Of the obstacles whose typical (median) lifetime is m, a share of t² / (t² + m²) have gone by
// time t after their first report. That's a log-logistic distribution. Its long tail means that one
// abandoned scooter barely moves the estimate, and that an obstacle which has outstayed its kind is
// expected to stay longer still.
import ./history { Obstacle, Spell, last_seen_of }
import ./memory { Memory }

// A starting guess counts for as much as this many obstacles that were timed exactly.
const weight_of_guess = 2.0

// A chance that's this close to the one that's needed has only missed it by rounding.
const rounding = 1e-12

table starting_guess(obstacle: Str) -> Duration {
  "scooter"   => 2h
  "snowbank"  => 72h
  "roadworks" => 336h
  else        => 24h
}

pub data Lifetime { typical: Duration, seen: Size, cleared: Size }

// It has each kind of obstacle that has ever been reported, in order of their names.
pub type Lifetimes { pub readonly by_obstacle: Map<Obstacle, Lifetime> }

pub fn Lifetimes.learn(memory: Memory) -> Lifetimes {
  // A sum of floats depends on its order, which mustn't be the order in which reports arrived.
  var spells = Map<Obstacle, List<Spell>>()
  for stretch in memory.histories.keys().sorted() {
    for spell in memory.histories[stretch].spells() {
      spells.get_or_insert(spell.obstacle, []).push(spell)
    }
  }

  obstacles = spells.keys().sorted()
  Lifetimes { by_obstacle: Map.of(obstacles, name => (name, estimate(name, spells[name]))) }
}

// Finds the likeliest lifetime. Nobody sees an obstacle leave, so each spell only says that it
// outlasted its last report, and had gone by the next passage, if there was one.
fn estimate(obstacle: Obstacle, spells: [Spell]) -> Lifetime {
  guess = starting_guess(obstacle)
  typical = fewest_minutes(candidate => {
    var slope = weight_of_guess * slope_of_likelihood(candidate, guess, guess)
    for spell in spells {
      at_most = spell.cleared_by.map(passage => passage - spell.first_seen)
      slope += slope_of_likelihood(candidate, spell.last_seen - spell.first_seen, at_most)
    }

    slope <= 0.0
  })

  Lifetime {
    typical,
    seen: spells.size,
    cleared: spells.count(spell => spell.cleared_by is not none),
  }
}

// How the log-likelihood of a lifetime between these bounds changes with the log of `typical`, up
// to a constant factor. It falls as `typical` grows, so a sum of these has one zero.
fn slope_of_likelihood(typical: Duration, at_least: Duration, at_most: Duration?) -> F64 {
  left_at_most = at_most.map(age => share_left(typical, age)) else 0.0
  1.0 - share_left(typical, at_least) - left_at_most
}

fn share_left(typical: Duration, age: Duration) -> F64 {
  ratio = age.float_seconds() / typical.float_seconds()
  1.0 / (1.0 + ratio * ratio)
}

// The chance that all of these obstacles have gone, given that each was there at its last report.
pub fn Lifetimes.chance_clear(self, spells: [Spell], now: Moment) -> F64 {
  var chance = 1.0
  for spell in spells {
    if now <= spell.last_seen { return 0.0 }
    typical = @by_obstacle[spell.obstacle].typical
    left_then = share_left(typical, spell.last_seen - spell.first_seen)
    chance *= 1.0 - share_left(typical, now - spell.first_seen) / left_then
  }

  chance
}

// When `chance_clear` will have grown to `chance`, if there's no more news.
pub fn Lifetimes.time_of_chance(self, spells: [Spell], chance: F64) -> Moment {
  last_seen = last_seen_of(spells)
  last_seen + fewest_minutes(wait => @chance_clear(spells, last_seen + wait) >= chance - rounding)
}

// The least whole number of minutes, from one up, that's enough. Any longer has to be enough too.
// It looks as far as a Duration goes.
fn fewest_minutes(is_enough: fn(Duration) -> Bool) -> Duration {
  var too_few = 0, enough = 1 << 34
  while enough - too_few > 1 {
    middle = too_few + (enough - too_few) / 2
    if is_enough(1m * middle) { enough = middle } else { too_few = middle }
  }

  1m * enough
}
