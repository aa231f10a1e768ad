import json
import random
import ./impact { Impact }
import ./memory { Change, Report }
import ./samples { area_of, blocked, clock, closed_by_mari, hour, memory_of, passed }

test "an address is cut off once every way to it is closed, by robots or by people" {
  area = area_of("ab:10 bc:10 ac:10 cd:10", addresses: "a b c d")
  var memory = memory_of([blocked("bc", 0)])
  expect Plan(area, memory, hour(0), 9).cut_off == []

  memory.apply(closed_by_mari("ac", 0), clock)
  plan = Plan(area, memory, hour(0), 9)
  expect plan.cut_off == ["c", "d"]
  expect plan.closures.map(closure => closure.stretch) == [1, 2]
}

test "an address that the map never joins to a depot is cut off" {
  expect Plan(area_of("ab:10 cd:10", addresses: "b d"), Memory(), hour(0), 9).cut_off == ["d"]
}

test "a stretch that has left the map isn't listed" {
  expect Plan(area_of("ab:10"), memory_of([blocked("zz", 0)]), hour(0), 9).closures == []
}

// The model below is written from the spec. It keeps every event, and works everything out slowly.
type Junction = Int where 0 <= it < 6
type Hour = Int where 0 <= it < 6
type Act = pass | block | close | reopen

data Link { from: Junction, to: Junction, meters: Length }
data Event { link: u8, at: Hour, act: Act }
type Length = Int where 1 <= it <= 20

const unreachable = 1_000_000

fn model_is_held(events: [Event]) -> Bool {
  events.last_where(event => event.act is :close | :reopen)?.act == :close
}

fn model_is_closed(events: [Event]) -> Bool {
  model_is_held(events) or events.any(blockage => {
    blockage.act is :block
      and not events.any(later => later.act is :pass | :reopen and later.at > blockage.at)
  })
}

fn model_distances(area: Area, is_closed: [Bool], starts: [Size]) -> List<Int> {
  var meters = List.filled_by(area.junctions.size, i => if starts.has(i) { 0 } else { unreachable })
  for _ in area.junctions {
    for i, stretch in area.stretches {
      if is_closed[i] { continue }
      meters[stretch.to] = min(meters[stretch.to], meters[stretch.from] + stretch.meters)
      meters[stretch.from] = min(meters[stretch.from], meters[stretch.to] + stretch.meters)
    }
  }

  meters
}

fn model_impact(area: Area, is_closed: [Bool], is_held: [Bool], closed: Size) -> Impact {
  depots = area.depots.map(depot => depot.junction)
  is_reached = model_distances(area, is_closed, depots).map(meters => meters < unreachable)
  stretch = area.stretches[closed]
  if not is_reached[stretch.from] and not is_reached[stretch.to] { return :out_of_reach }

  // What's behind it may be past further blockages, but not past a person's closure.
  is_boundary = List.filled_by(is_closed.size, i => {
    is_held[i] or is_reached[area.stretches[i].from] or is_reached[area.stretches[i].to]
  })

  far_ends = [stretch.from, stretch.to].filter(end => not is_reached[end])
  is_behind = model_distances(area, is_boundary, far_ends).map(meters => meters < unreachable)
  addresses = area.addresses.count(address => is_behind[address.junction])
  if addresses > 0 { return :cuts_off(addresses) }

  // A detour supposes that those further blockages clear.
  stays_closed = List.filled_by(is_closed.size, i => {
    is_further = is_behind[area.stretches[i].from] or is_behind[area.stretches[i].to]
    i == closed or is_held[i] or (is_closed[i] and not is_further)
  })

  around = model_distances(area, stays_closed, [stretch.from])[stretch.to]
  if around < unreachable { return :detour(max(around - stretch.meters, 0)) }

  from_depots = model_distances(area, stays_closed, depots)
  if max(from_depots[stretch.from], from_depots[stretch.to]) < unreachable {
    :no_way_around
  } else {
    :dead_end
  }
}

// Every junction has an address, and the depots are at the first link's start and the last one's.
fn area_with(links: [Link], has_two_depots: Bool) -> Area {
  var stretches = "stretch,from,to,meters\n", junctions = Set<Int>()
  for i, link in links {
    stretches.add("{i},{link.from},{link.to},{link.meters}\n")
    junctions.extend([link.from, link.to])
  }

  addresses = junctions.map(junction => "{junction},{junction}\n").join("")
  second_depot = if has_two_depots { "B,{links[links.size - 1].from}" } else { "" }
  Area.parse(
    stretches,
    "name,junction\n{addresses}",
    "name,junction\nA,{links[0].from}\n{second_depot}",
  )
}

fn change_for(event: Event, id: Text, now: Moment) -> Change {
  match event.act {
    :pass => :learn([passed(id, event.at)], now)
    :block => :learn([blocked(id, event.at)], now)
    :close => closed_by_mari(id, event.at)
    :reopen => :reopen(id, none, hour(event.at))
  }
}

// It's weeks later, so passages are being forgotten, and every closure is due for a look.
test "closures, routes and cut-off addresses match a simple model, after any events" (
  first: Link,
  others: List<Link>,
  has_two_depots: Bool,
  events: List<Event>,
) {
  area = area_with([first] + others, has_two_depots)
  now = hour(1000)
  var memory = Memory(), logs = List.filled(area.stretches.size, List<Event>())
  for event in events {
    link = Int(event.link) % logs.size
    since_reopened = logs[link][(logs[link].find_last_where(each => each.act is :reopen) else 0)..]
    if event.act is :reopen
        and since_reopened.any(each => each.act is :close and each.at > event.at) {
      expect memory.apply(change_for(event, "{link}", now), clock) fails _
      continue
    }

    memory.apply(change_for(event, "{link}", now), clock)
    memory = json.decode_saved<Memory>(json.encode(memory))
    logs[link].push(event)
  }

  is_closed = logs.map(log => model_is_closed(log))
  from_depots = model_distances(area, is_closed, area.depots.map(depot => depot.junction))
  plan = Plan(area, memory, now, area.stretches.size)

  cut_off = area.addresses.filter(address => from_depots[address.junction] == unreachable)
  expect plan.cut_off == cut_off.map(address => address.name)

  for i, stretch in area.stretches {
    closure = plan.closures.first_where(each => each.stretch == i)
    expect (closure is not none) == is_closed[i]

    nearest = min(from_depots[stretch.from], from_depots[stretch.to])
    around = model_distances(area, is_closed, [stretch.from])[stretch.to]
    if is_closed[i] and nearest < unreachable and around < unreachable {
      expect closure?.impact == :detour(max(around - stretch.meters, 0))
    }

    if is_closed[i] {
      expect closure?.impact
        == model_impact(area, is_closed, logs.map(log => model_is_held(log)), i)
    }

    rechecks_here = plan.rechecks.filter(each => each.stretch == i)
    is_wanted = is_closed[i] and not model_is_held(logs[i]) and nearest < unreachable
    expect rechecks_here.size == if is_wanted { 1 } else { 0 }
    for recheck in rechecks_here {
      expect recheck.route.meters == nearest
      expect recheck.route.stretches.sum(each => Int(area.stretches[each].meters)) == nearest
      expect recheck.route.stretches.all(each => not is_closed[each])
    }
  }
}

// The rest of the model is for a town in the middle of its troubles, where many stretches are
// closed, some closures aren't due yet, and there may be too few robots for the others.
data Town { area: Area, blockages: List<Report>, held: List<Text> }

fn random_town(edit rng: random.Rng) -> Town {
  var stretches = "stretch,from,to,meters\n", junctions = Set<Int>()
  var blockages = List<Report>(), held = List<Text>()
  for i in 0..(1 + rng.below(12)) {
    (from, to) = (rng.below(8), rng.below(8))
    stretches.add("{i},{from},{to},{1 + rng.below(20)}\n")
    junctions.extend([from, to])
    if rng.below(8) == 0 { held.push("{i}") }
    while rng.below(2) == 0 {
      obstacle = if rng.below(4) == 0 { ["ice", "roadworks"][rng.below(2)] } else { "scooter" }
      blockages.push(blocked("{i}", rng.below(6), obstacle))
    }
  }

  addresses = random_places(edit rng, junctions.keys(), rng.below(7))
  depots = random_places(edit rng, junctions.keys(), 1 + rng.below(3))
  Town { area: Area.parse(stretches, addresses, depots), blockages, held }
}

fn random_places(edit rng: random.Rng, junctions: [Int], count: Int) -> Text {
  var places = "name,junction\n"
  for i in 0..count { places.add("{i},{junctions[rng.below(junctions.size)]}\n") }
  places
}

// The typical lifetimes are taken from the plan. Fitting them is tested in lifetimes.tests.
fn model_chance(blockages: [Report], lifetimes: Lifetimes, now: Moment) -> F64 {
  var chance = 1.0
  for kind, lifetime in lifetimes.by_obstacle {
    times = blockages.filter(each => each.outcome == :blocked(kind)).map(each => each.at).sorted()
    (some(first), some(last)) = (times.first(), times.last()) else continue
    [typical, then, age] = [lifetime.typical, last - first, max(now, last) - first].map(
      each => each.float_seconds().powi(2)
    ) else panic("there are three")
    chance *= (age - then) / (age + typical)
  }

  chance
}

// The highest is tried first.
fn model_priority(impact: Impact, chance: F64) -> (Int, F64, F64) {
  match impact {
    :cuts_off(addresses) => (2, F64(addresses) * chance, chance)
    :no_way_around => (1, chance, chance)
    :detour(meters) => (0, F64(meters) * chance, chance)
    :dead_end | :out_of_reach => (0, 0.0, chance)
  }
}

fn compare_with_model(town: Town, now: Moment, limit: Size) {
  area = town.area
  var memory = memory_of(town.blockages)
  for id in town.held { memory.apply(closed_by_mari(id, 0), clock) }
  plan = Plan(area, memory, now, limit)

  is_held = area.stretches.map(stretch => town.held.has(stretch.id))
  is_closed = area.stretches.map(stretch => {
    town.held.has(stretch.id) or town.blockages.any(report => report.stretch == stretch.id)
  })

  var waiting = List<(Size, (Int, F64, F64))>()
  for closure in plan.closures {
    impact = model_impact(area, is_closed, is_held, closure.stretch)
    expect closure.impact == impact
    :robots(belief) = closure.cause else continue

    blockages = town.blockages.filter(each => each.stretch == area.stretches[closure.stretch].id)
    chance = model_chance(blockages, plan.lifetimes, now)
    expect (belief.chance_clear - chance).abs() < 1e-9
    expect belief.since() == blockages.map(each => each.at).min()

    needed = if impact is :cuts_off(_) { 0.2 } else { 0.5 }
    expect model_chance(blockages, plan.lifetimes, belief.next_look - 1m) < needed

    // It's due then, or after a day if it cuts off addresses.
    newest = blockages.map(each => each.at).max() else panic("it's blocked")
    deadline = if impact is :cuts_off(_) { some(newest + 24h) } else { none }
    if deadline is some(latest) { expect belief.next_look <= latest }
    expect belief.next_look == deadline
      or model_chance(blockages, plan.lifetimes, belief.next_look) > needed - 1e-9
    is_due = chance > needed - 1e-9 or (deadline is some(latest) and latest <= now)

    // The plan's own chance is used from here, so that rounding can't turn a tie.
    if is_due and impact is not :out_of_reach {
      waiting.push((closure.stretch, model_priority(impact, belief.chance_clear)))
    }
  }

  var expected = List<Size>()
  while expected.size < limit and waiting.find_max_by(each => each.1) is some(best) {
    expected.push(waiting.remove(best).0)
  }

  expect plan.rechecks.map(recheck => recheck.stretch) == expected
}

test "effects, chances and the choice of rechecks match a simple model" (seed: u64) {
  var rng = random.new(seed)
  for _ in 0..30 {
    compare_with_model(random_town(edit rng), hour(rng.below(30)), rng.below(6))
  }
}
