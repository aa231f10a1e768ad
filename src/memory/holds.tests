import ../samples { blocked, clock, closed_by_mari, hour, memory_of, passed }

test "a person's closure outlasts any passage, and ends on a person's word" {
  var memory = Memory()
  memory.apply(closed_by_mari("a", 2), clock)
  memory.apply(:learn([passed("a", each(1, 2, 3))], hour(3)), clock)
  memory.apply(:reopen("b", none, hour(4)), clock)
  expect memory.is_closed("a")

  memory.apply(:reopen("a", none, hour(4)), clock)
  expect not memory.is_closed("a")
}

test "a reopening clears older blockages, and no others" {
  blocked_at = each(1, 2, 3)
  var memory = memory_of([blocked("a", blocked_at)])
  memory.apply(:reopen("a", none, hour(2)), clock)
  expect memory.is_closed("a") == (blocked_at >= 2)
}

test "a reopening can't be dated before the latest closure" {
  var memory = Memory()
  memory.apply(closed_by_mari("a", 3), clock)
  memory.apply(closed_by_mari("a", 1), clock)
  expect memory.apply(:reopen("a", none, hour(2)), clock) fails Problem { .. }
  expect memory.is_closed("a")
}

test "each person's latest closure is kept, with its note" {
  first = Hold { by: "Mari", at: hour(1), note: "parade" }
  second = Hold { by: "Jaan", at: hour(2), note: none }
  again = Hold { by: "Mari", at: hour(3), note: "fair" }
  var memory = Memory()
  for hold in each([first, second, again], [again, second, first]) {
    memory.apply(:close("a", hold), clock)
  }

  memory.apply(:learn([blocked("a", 3), blocked("b", 3)], hour(3)), clock)
  expect memory.holds.map((stretch, holds) => (stretch, holds.list)) == [("a", [second, again])]
}

test "a person's word leaves other stretches' blockages, and a closure hides none" {
  var memory = memory_of([blocked("a", 2), blocked("b", 0)])
  memory.apply(closed_by_mari("a", 1), clock)
  memory.apply(:reopen("a", none, hour(1)), clock)
  expect memory.is_closed("a") and memory.is_closed("b")
}
