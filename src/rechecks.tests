import ./area { Area }
import ./memory { Memory }
import ./plan { Plan }
import ./samples { area_of, blocked, clock, closed_by_mari, hour, memory_of, passed }

fn chosen(area: Area, memory: Memory, at: Int, limit: Size = 9) -> Text {
  Plan(area, memory, hour(at), limit).rechecks
    .map(each => area.stretches[each.stretch].id)
    .join(" ")
}

// Closing ab costs 100 m, and closing ad costs 900 m.
fn two_loops() -> Area { area_of("ab:100 ac:100 cb:100 ad:100 ae:500 ed:500") }

test "the longest detours come first, up to the limit" {
  memory = memory_of([blocked("ab", 0), blocked("ad", 0)])
  expect chosen(two_loops(), memory, 3) == "ad ab"
  expect chosen(two_loops(), memory, 3, limit: 1) == "ad"
  expect chosen(two_loops(), memory, 3, limit: 0) == ""
}

test "a closure waits until its obstacle has probably gone" {
  memory = memory_of([blocked("ab", 0), blocked("ad", 0, "snowbank")])
  expect chosen(two_loops(), memory, 1) == ""
  expect chosen(two_loops(), memory, each(2, 71)) == "ab"
  expect chosen(two_loops(), memory, 72) == "ad ab"
}

test "a failed recheck puts off the next, and one that gets through ends them" {
  var memory = memory_of([blocked("ab", 0), blocked("ab", 20)])
  expect chosen(two_loops(), memory, 26) == ""
  expect chosen(two_loops(), memory, 30) == "ab"

  memory.apply(:learn([passed("ab", 30)], hour(30)), clock)
  expect chosen(two_loops(), memory, 30) == ""
}

test "a much better chance outweighs a slightly longer detour" {
  area = area_of("ab:100 ac:100 cb:100 ad:100 ae:100 ed:120")
  expect chosen(area, memory_of([blocked("ab", 0), blocked("ad", 8)]), 10) == "ab ad"
}

test "a closure that cuts off an address is tried sooner, and before any detour" {
  area = area_of("af:1 ab:100 ac:9000 cb:9000 ad:1 de:1", addresses: "d")
  memory = memory_of(["af", "ab", "ad", "de"].map(id => blocked(id, 0)))
  expect chosen(area, memory, 1) == "ad"
  expect chosen(area, memory, 2) == "ad ab af"
}

test "a closure that cuts off an address is due a day after its newest blockage, and no other is" {
  area = area_of("ab:1 ac:1 cd:1 ae:1 af:1 fe:1", addresses: "c d")
  roadworks = ["ab", "ac", "cd", "ae"].map(id => blocked(id, 0, "roadworks"))
  memory = memory_of(roadworks + [blocked("ac", 3)])
  expect chosen(area, memory, 26) == ""
  expect chosen(area, memory, each(27, 300)) == "ac"
}

test "more addresses come first, then no way around, and then the longest detour" {
  area = area_of("ab:1 ac:9000 cb:9000 ad:1 ae:1 af:1 fg:1", addresses: "e f g", depots: "a d")
  memory = memory_of(["ab", "ad", "ae", "af"].map(id => blocked(id, 0)))
  expect chosen(area, memory, 2) == "af ae ad ab"
  expect chosen(area, memory, 2, limit: 3) == "af ae ad"
}

test "a much better chance outweighs one more address" {
  area = area_of("ab:1 bc:1 ad:1", addresses: "b c d")
  expect chosen(area, memory_of([blocked("ab", 9), blocked("ad", 0)]), 10) == "ad ab"
}

test "a closure that's out of reach takes no place in the list" {
  area = area_of("ab:1 bc:1 ad:1")
  memory = memory_of([blocked("ab", 0, "roadworks"), blocked("bc", 0), blocked("ad", 5)])
  expect chosen(area, memory, 10, limit: 1) == "ad"
}

test "no robot is sent to what a person closed" {
  var memory = memory_of([blocked("ab", 0), blocked("ad", 0)])
  memory.apply(closed_by_mari("ad", 1), clock)
  expect chosen(two_loops(), memory, 99) == "ab"
}

test "a recheck goes to the nearer end, around other closures" {
  memory = memory_of([blocked("ab", 0, "roadworks"), blocked("db", 0)])
  area = area_of("ab:1 ac:5 cb:5 db:1 ad:50")
  route = Route { depot: 0, stretches: [1, 2], meters: 10 }
  expect Plan(area, memory, hour(2), 9).rechecks == [Recheck { stretch: 3, junction: 1, route }]
}
