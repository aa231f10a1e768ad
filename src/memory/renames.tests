import ../samples { blocked, clock, closed_by_mari, hour, memory_of, passed, round_to }

fn with_trouble_on(stretch: Str) -> Memory {
  var memory =
    memory_of([blocked(stretch, 1), passed(stretch, 2), blocked(stretch, 3), blocked("c", 1)])
  memory.apply(:close(stretch, Hold { by: "Jaan", at: hour(2), note: "parade" }), clock)
  memory.apply(closed_by_mari("c", 1), clock)
  memory
}

test "a rename moves a stretch's reports and closure, and leaves the others'" {
  var memory = with_trouble_on("a")
  memory.apply(:rename("a", "b", hour(each(0, 4, 999))), clock)
  expect memory == with_trouble_on("b")
}

test "a rename is refused if nothing is remembered under the old name" {
  var memory = memory_of([passed("a", 1), blocked("c", 1)])
  memory.apply(:rename("a", "b", hour(2)), clock)
  expect memory.apply(:rename("a", "c", hour(2)), clock) fails Problem {
    message: "nothing is remembered under a",
  }

  expect memory == memory_of([passed("b", 1), blocked("c", 1)])
}

test "a rename keeps the newer news, whichever name it came under" {
  (blocked_name, passed_name) = each(("a", "b"), ("b", "a"))
  passed_at = each(1, 2, 3)
  var memory = memory_of([blocked(blocked_name, 2), passed(passed_name, passed_at)])
  memory.apply(:rename("a", "b", hour(4)), clock)
  expect memory == memory_of([blocked("b", 2), passed("b", passed_at)])
  expect memory.is_closed("b") == (passed_at <= 2)
}

test "a rename lifts no person's closure, whatever is known under the other name" {
  (closed_name, other_name) = each(("a", "b"), ("b", "a"))
  var memory = Memory()
  memory.apply(closed_by_mari(closed_name, 1), clock)
  memory.apply(:learn([passed(other_name, 2)], hour(2)), clock)
  memory.apply(:reopen(other_name, none, hour(3)), clock)
  memory.apply(:rename("a", "b", hour(4)), clock)
  expect memory.holds.map((stretch, holds) => (stretch, holds.list))
    == [("b", [Hold { by: "Mari", at: hour(1), note: none }])]
}

test "if a person closed both names, a rename keeps the later closure, or the new name's in a tie" {
  at = each(1, 2, 3)
  var memory = Memory()
  memory.apply(closed_by_mari("a", 2), clock)
  memory.apply(:close("b", Hold { by: "Mari", at: hour(at), note: "new" }), clock)
  memory.apply(:rename("a", "b", hour(4)), clock)
  kept = Hold { by: "Mari", at: hour(max(at, 2)), note: if at < 2 { none } else { "new" } }
  expect memory.holds.map((stretch, holds) => (stretch, holds.list)) == [("b", [kept])]
}

test "a rename carries a stop along, and doesn't answer it" {
  var memory = with_round_out()
  memory.apply(:rename("a", "z", hour(2)), clock)
  memory.apply(:rename("to-a", "to-z", hour(2)), clock)
  expect memory.rounds == [round_to("z b c")]

  memory.apply(:learn([passed("z", 2)], hour(2)), clock)
  expect memory.rounds == [round_to("b c")]
}

test "a report under the new name answers the renamed stop, if it's later than the dispatch" {
  at = each(1, 2)
  var memory = with_round_out()
  memory.apply(:learn([blocked("z", at)], hour(2)), clock)
  memory.apply(:rename("a", "z", hour(2)), clock)
  expect memory.rounds.flat_map(round => round.stops.map(stop => stop.stretch)).join(" ")
    == if at == 2 { "b c" } else { "z b c" }
}

test "a way is remembered only while it's ahead in a round that's out" {
  var memory = with_round_out()
  memory.apply(:learn([passed("a", 2)], hour(2)), clock)
  expect memory.apply(:rename("to-a", "z", hour(2)), clock) fails Problem { .. }

  way = each("to-c", "home")
  expect memory.apply(:rename(way, "z", hour(5)), clock) fails Problem { .. }
  memory.apply(:rename(way, "z", hour(4)), clock)
  expect memory.rounds.map(round => (round.mentions(way), round.mentions("z"))) == [(false, true)]
}

test "a rename that would put a stop in two rounds is refused, until one is recalled or over" {
  var memory = with_round_out()
  memory.send_out([Round { ..round_to("z", robot: "R2"), sent_at: hour(2) }])
  before = copy memory
  expect memory.apply(:rename("b", "z", hour(4)), clock) fails Problem {
    message: "z would be a stop for both R1 and R2. Recall one of them first",
  }

  expect memory == before

  is_recalled = each(false, true)
  if is_recalled { memory.apply(:recall("R1", hour(4)), clock) }
  memory.apply(:rename("b", "z", hour(if is_recalled { 4 } else { 5 })), clock)
  expect memory.rounds.map(round => round.robot) == ["R2"]
}

test "a stop that the new name's report answers is in the way only while it stays ahead" {
  var memory = with_round_out()
  memory.apply(:learn([blocked("z", 2)], hour(2)), clock)
  memory.send_out([Round { ..round_to("z", robot: "R2"), sent_at: hour(3) }])
  expect memory.apply(:rename("b", "z", hour(3)), clock) fails Problem { .. }

  memory.apply(:rename("a", "z", hour(3)), clock)
  expect memory.rounds.map(round => round.stops.map(stop => stop.stretch).join(" ")) == ["b c", "z"]
}

test "one round may stop at both names, and another may drive over them" {
  var memory = with_round_out()
  memory.send_out([Round { ..round_to("d", robot: "R2"), home: ["a", "c"] }])
  memory.apply(:rename("a", "c", hour(2)), clock)
  expect memory.rounds[0].stops.map(stop => stop.stretch) == ["c", "b", "c"]
  expect memory.rounds[1].home == ["c", "c"]
}
