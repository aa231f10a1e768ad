import ../samples { blocked, memory_of, passed }

test "an older or simultaneous passage doesn't override a blockage, whichever arrives first" {
  passage = passed("a", each(1, 2))
  expect memory_of([passage, blocked("a", 2)]).is_closed("a")
  expect memory_of([blocked("a", 2), passage]).is_closed("a")
}

test "a late report of an old blockage doesn't close a stretch that was passed since" {
  expect not memory_of([passed("a", 2), blocked("a", 1)]).is_closed("a")
}

test "neither the order of reports nor reading them twice matters" (reports: List<Report>) {
  expect memory_of(reports.reversed()) == memory_of(reports)
  expect memory_of(reports + reports) == memory_of(reports)
}
