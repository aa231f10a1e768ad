import json
import ./memory { Change }
import ./samples { area_of, blocked, closed_by_mari, hour, memory_of, passed }

test "an address is cut off once every way to it is closed, by robots or by people" {
  area = area_of("ab:10 bc:10 ac:10 cd:10", addresses: "a b c d")
  var memory = memory_of([blocked("bc", 0)])
  expect Plan(area, memory, hour(0), 9).cut_off == []

  memory.apply(closed_by_mari("ac", 0))
  plan = Plan(area, memory, hour(0), 9)
  expect plan.cut_off == ["c", "d"]
  expect plan.closures.map(closure => closure.stretch) == [1, 2]
}

test "an address that the map never joins to a depot is cut off" {
  expect Plan(area_of("ab:10 cd:10", addresses: "b d"), Memory(), hour(0), 9).cut_off == ["d"]
}

test "a stretch that has left the map isn't listed" {
  expect Plan(area_of("ab:10"), memory_of([blocked("zz", 0)]), hour(0), 9).closures == []
}

// The model below is written from the spec. It keeps every event, and works everything out slowly.
type Junction = Int where 0 <= it < 6
type Hour = Int where 0 <= it < 6
type Act = pass | block | close | reopen

data Link { from: Junction, to: Junction, meters: Length }
data Event { link: u8, at: Hour, act: Act }
type Length = Int where 1 <= it <= 20

const unreachable = 1_000_000

fn model_is_held(events: [Event]) -> Bool {
  events.last_where(event => event.act is :close | :reopen)?.act == :close
}

fn model_is_closed(events: [Event]) -> Bool {
  model_is_held(events) or events.any(blockage => {
    blockage.act is :block
      and not events.any(later => later.act is :pass | :reopen and later.at > blockage.at)
  })
}

fn model_distances(area: Area, is_closed: [Bool], starts: [Size]) -> List<Int> {
  var meters = List.filled_by(area.junctions.size, i => if starts.has(i) { 0 } else { unreachable })
  for _ in area.junctions {
    for i, stretch in area.stretches {
      if is_closed[i] { continue }
      meters[stretch.to] = min(meters[stretch.to], meters[stretch.from] + stretch.meters)
      meters[stretch.from] = min(meters[stretch.from], meters[stretch.to] + stretch.meters)
    }
  }

  meters
}

// Every junction has an address, and the depots are at the first link's start and the last one's.
fn area_with(links: [Link], has_two_depots: Bool) -> Area {
  var stretches = "stretch,from,to,meters\n", junctions = Set<Int>()
  for i, link in links {
    stretches.add("{i},{link.from},{link.to},{link.meters}\n")
    junctions.extend([link.from, link.to])
  }

  addresses = junctions.map(junction => "{junction},{junction}\n").join("")
  second_depot = if has_two_depots { "B,{links[links.size - 1].from}" } else { "" }
  Area.parse(
    stretches,
    "name,junction\n{addresses}",
    "name,junction\nA,{links[0].from}\n{second_depot}",
  )
}

fn change_for(event: Event, id: Text, now: Moment) -> Change {
  match event.act {
    :pass => :learn([passed(id, event.at)], now)
    :block => :learn([blocked(id, event.at)], now)
    :close => closed_by_mari(id, event.at)
    :reopen => :reopen(id, hour(event.at))
  }
}

// It's weeks later, so passages are being forgotten, and every closure is due for a look.
test "the plan matches a simple model" (
  first: Link,
  others: List<Link>,
  has_two_depots: Bool,
  events: List<Event>,
) {
  area = area_with([first] + others, has_two_depots)
  now = hour(1000)
  var memory = Memory(), logs = List.filled(area.stretches.size, List<Event>())
  for event in events {
    link = Int(event.link) % logs.size
    since_reopened = logs[link][(logs[link].find_last_where(each => each.act is :reopen) else 0)..]
    if event.act is :reopen
        and since_reopened.any(each => each.act is :close and each.at > event.at) {
      expect memory.apply(change_for(event, "{link}", now)) fails _
      continue
    }

    memory.apply(change_for(event, "{link}", now))
    memory = json.decode_saved<Memory>(json.encode(memory))
    logs[link].push(event)
  }

  is_closed = logs.map(log => model_is_closed(log))
  from_depots = model_distances(area, is_closed, area.depots.map(depot => depot.junction))
  plan = Plan(area, memory, now, area.stretches.size)

  cut_off = area.addresses.filter(address => from_depots[address.junction] == unreachable)
  expect plan.cut_off == cut_off.map(address => address.name)

  for i, stretch in area.stretches {
    closure = plan.closures.first_where(each => each.stretch == i)
    expect (closure is not none) == is_closed[i]

    nearest = min(from_depots[stretch.from], from_depots[stretch.to])
    around = model_distances(area, is_closed, [stretch.from])[stretch.to]
    if is_closed[i] and nearest < unreachable and around < unreachable {
      expect closure?.impact == :detour(max(around - stretch.meters, 0))
    }

    rechecks_here = plan.rechecks.filter(each => each.stretch == i)
    is_wanted = is_closed[i] and not model_is_held(logs[i]) and nearest < unreachable
    expect rechecks_here.size == if is_wanted { 1 } else { 0 }
    for recheck in rechecks_here {
      expect recheck.route.meters == nearest
      expect recheck.route.stretches.sum(each => Int(area.stretches[each].meters)) == nearest
      expect recheck.route.stretches.all(each => not is_closed[each])
    }
  }
}
