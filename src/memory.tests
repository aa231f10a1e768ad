import ./samples { blocked, memory_of, passed, round_to }

test "a stretch is open until a robot is blocked there, and again once one passes" {
  expect not Memory().is_closed("a")
  expect memory_of([blocked("a", 1)]).is_closed("a")
  expect not memory_of([blocked("a", 1)]).is_closed("b")
  expect memory_of([blocked("a", 1), passed("b", 2)]).is_closed("a")
  expect not memory_of([blocked("a", 1), passed("a", 2)]).is_closed("a")
}

test "an older or simultaneous passage doesn't override a blockage, whichever arrives first" {
  passage = passed("a", each(1, 2))
  expect memory_of([passage, blocked("a", 2)]).is_closed("a")
  expect memory_of([blocked("a", 2), passage]).is_closed("a")
}

test "a late report of an old blockage doesn't close a stretch that was passed since" {
  expect not memory_of([passed("a", 2), blocked("a", 1)]).is_closed("a")
}

test "neither the order of reports nor reading them twice matters" (reports: List<Report>) {
  expect memory_of(reports.reversed()) == memory_of(reports)
  expect memory_of(reports + reports) == memory_of(reports)
}

fn with_round_out() -> Memory {
  var memory = memory_of(["a", "b", "c"].map(stretch => blocked(stretch, 0)))
  memory.send_out([round_to("a b c")])
  memory
}
