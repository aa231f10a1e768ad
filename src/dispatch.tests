import random
import ./robots { Robot }
import ./samples { area_of, hour }

// A robot is its junction and its range, as in "a:100". The closed stretches are wanted in order.
fn rounds_for(area: Area, closed: Str, idle: Str, limit: Size = 9) -> List<Text> {
  wanted: List<Size> =
    closed.words().filter_map(id => area.stretches.find_where(each => each.id == id))
  reach = Reach(area, List.filled_by(area.stretches.size, i => not wanted.has(i)))
  rows = idle.words().map(word => "{word},{word[..1]},{word[2..]}\n").join("")
  listed = robots.parse("-", "robot,junction,range\n{rows}", area)
  make_rounds(reach, listed, wanted, limit, hour(0)).map(round => {
    stops = round.stops.map(stop => "{stop.stretch} at {stop.junction}").join(", ")
    "{round.robot} tries {stops}, and is at {round.depot} after {round.meters} m"
  })
}

test "a round has to fit the range, way home included, and doesn't cross its closure" {
  area = area_of("ab:10 bc:50 ca:1")
  expect rounds_for(area, "ca", "c:59") == []
  expect rounds_for(area, "ca", "c:60") == ["c:60 tries ca at c, and is at a after 60 m"]
  expect rounds_for(area, "ca", "a:0") == ["a:0 tries ca at a, and is at a after 0 m"]
}

test "a recheck that fits nobody doesn't count against the limit" {
  area = area_of("ab:100 bc:1 ad:5 de:1 df:1")
  expect rounds_for(area, "bc de df", "a:99", limit: 1)
    == ["a:99 tries de at d, and is at a after 10 m"]
  expect rounds_for(area, "bc de df", "a:999", limit: 0) == []
}

test "a stop goes to the round that grows least, and a robot with none counts from 0 m" {
  area = area_of("ab:10 bc:10 cd:1 be:1")
  expect rounds_for(area, "cd be", "b:99 c:99")
    == ["c:99 tries cd at c, be at b, and is at a after 20 m"]
}

test "ties go to the first robot, and then to the from end" {
  area = area_of("ab:10 ac:10 cb:5")
  expect rounds_for(area, "cb", "a:99 a:20") == ["a:99 tries cb at c, and is at a after 20 m"]
  expect rounds_for(area, "cb", "b:99 c:99") == ["b:99 tries cb at b, and is at a after 10 m"]
}

test "rounds are in the robots' order, and each ends at the depot that's nearest its last stop" {
  area = area_of("ab:10 bc:10 cd:1 ce:1 af:1", depots: "a d")
  expect rounds_for(area, "ce af", "a:0 e:99 b:99")
    == ["a:0 tries af at a, and is at a after 0 m", "b:99 tries ce at c, and is at d after 11 m"]
}

// The model below is written from the rules for rounds in README.md and NOTES.md. It knows every
// distance, and measures each round from its start every time.
const unreachable = 1_000_000

type Model { area: Area, is_open: List<Bool>, meters: List<List<Int>> }

fn Model.new(area: Area, is_open: [Bool]) -> Model {
  count = area.junctions.size
  var meters =
    List.filled_by(count, a => List.filled_by(count, b => if a == b { 0 } else { unreachable }))
  for _ in 0..count {
    for edit row in meters {
      for i, stretch in area.stretches {
        if not is_open[i] { continue }
        row[stretch.to] = min(row[stretch.to], row[stretch.from] + stretch.meters)
        row[stretch.from] = min(row[stretch.from], row[stretch.to] + stretch.meters)
      }
    }
  }

  Model { area, is_open: copy is_open, meters }
}

// Each stop is a stretch and a junction.
fn Model.length(self, start: Size, stops: [(Size, Size)]) -> Int {
  if stops.is_empty() { return 0 }
  var at = start, total = 0
  for (_, junction) in stops {
    total += @meters[at][junction]
    at = junction
  }

  total + (@area.depots.map(depot => @meters[at][depot.junction]).min() else unreachable)
}

fn Model.stops(self, idle: [Robot], wanted: [Size], limit: Size) -> List<List<(Size, Size)>> {
  var stops = List.filled(idle.size, List<(Size, Size)>())
  for closed in wanted {
    var choices = List<(Int, Size, Size)>()
    for i, robot in idle {
      for end in [@area.stretches[closed].from, @area.stretches[closed].to] {
        length = @length(robot.junction, stops[i] + [(closed, end)])
        growth = length - @length(robot.junction, stops[i])
        if length <= robot.range { choices.push((growth, i, end)) }
      }
    }

    if stops.sum(own => own.size) < limit and choices.min_by(each => each.0) is some((_, i, end)) {
      stops[i].push((closed, end))
    }
  }

  stops
}

// Drives a route by its names, and returns where it ends.
fn Model.drive(self, start: Size, route: [Text], edit driven: Int) -> Size {
  var at = start
  for id in route {
    i = @area.stretches.find_where(stretch => stretch.id == id) else panic("it's on the map")
    expect @is_open[i] and @area.stretches[i].ends_at(at)
    at = @area.stretches[i].other_end(at)
    driven += @area.stretches[i].meters
  }

  at
}

fn random_area(edit rng: random.Rng) -> Area {
  letters = "abcdefgh".char_list()
  var stretches = Map<Text, Int>()
  for _ in 0..(1 + rng.below(16)) {
    stretches["{letters[rng.below(8)]}{letters[rng.below(8)]}"] = 1 + rng.below(6)
  }

  ids = stretches.keys()
  depots = Set.of(List.filled_by(1 + rng.below(3), _ => copy ids[rng.below(ids.size)][..1]))
  area_of(stretches.map((id, meters) => "{id}:{meters}").join(" "), depots: depots.keys().join(" "))
}

fn compare_with_model(edit rng: random.Rng) {
  area = random_area(edit rng)
  is_open = area.stretches.map(_ => rng.below(5) > 1)
  var wanted = List.filled_by(is_open.size, i => Size(i)).filter(i => not is_open[i])
  rng.shuffle(edit wanted)
  idle = List.filled_by(rng.below(5), _ => {
    Robot { junction: rng.below(area.junctions.size), range: rng.below(40) }
  })

  limit = rng.below(8)
  listed = Map.of_pairs(List.filled_by(idle.size, i => ("R{i}", idle[i])))
  var rounds = make_rounds(Reach(area, is_open), listed, wanted, limit, hour(0))

  model = Model(area, is_open)
  for i, stops in model.stops(idle, wanted, limit) {
    if stops.is_empty() { continue }
    round = rounds.remove(0)
    expect (round.robot, round.meters) == ("R{i}", model.length(idle[i].junction, stops))
    expect round.stops.map(stop => (stop.stretch, stop.junction))
      == stops.map(((closed, end)) => (area.stretches[closed].id, area.junctions[end]))

    var at = idle[i].junction, driven = 0
    for stop in round.stops {
      at = model.drive(at, stop.route, edit driven)
      expect area.junctions[at] == stop.junction
    }

    at = model.drive(at, round.home, edit driven)
    expect area.depots.any(depot => depot.name == round.depot and depot.junction == at)
    expect driven == round.meters
  }

  expect rounds == []
}

test "rounds match a simple model, and can be driven as they're written" (seed: u64) {
  var rng = random.new(seed)
  for _ in 0..30 { compare_with_model(edit rng) }
}
