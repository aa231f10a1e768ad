import ../samples { blocked, clock, hour, memory_of, passed }

test "old passages are forgotten, but for the latest and those beside a blockage" {
  var memory = Memory()
  passages = [1, 2, 4, 5, 6, 30, 31].map(at => passed("a", at))
  memory.apply(:learn(passages + [blocked("a", 3)], hour(102)), clock)
  expect memory.histories["a"].passages == Set.of([2, 4, 30, 31].map(at => hour(at)))

  memory.apply(:learn([], hour(999)), clock)
  expect memory.histories["a"].passages == Set.of([2, 4, 31].map(at => hour(at)))
}

test "a blockage is late if it's new, over three days old, and has a known passage after it" {
  memory = memory_of([blocked("a", 1), passed("a", 50), passed("b", 3)])
  in_time: List<Report> = [
    blocked("a", 1),
    blocked("a", 28),
    blocked("b", 3),
    blocked("c", 0),
    passed("a", 0),
  ]
  expect memory.earliest_late_blockage(:learn(in_time, hour(100))) is none
  expect memory.earliest_late_blockage(:learn([blocked("a", 27)], hour(100))) == hour(27)
  expect memory.earliest_late_blockage(:learn([blocked("a", 27), blocked("b", 2)], hour(100)))
    == hour(2)
}

test "a rename is late for either name's old blockage, if the other name has a later passage" {
  memory = memory_of([
    blocked("a", 1),
    passed("a", 2),
    blocked("a", 3),
    passed("b", 50),
    passed("c", 1),
    blocked("e", 1),
    passed("e", 2),
    blocked("f", 0),
    passed("f", 9),
  ])
  is_backward = each(false, true)
  (other, at, expected) = each(
    ("b", 74, some(hour(1))),
    ("b", 73, none),
    ("c", 99, none),
    ("d", 99, none),
    ("e", 99, some(hour(1))),
    ("f", 99, some(hour(0))),
  )
  (from, to) = if is_backward { (other, "a") } else { ("a", other) }
  expect memory.earliest_late_blockage(:rename(from, to, hour(at))) == expected
}

test "a new blockage makes its own stretch forget the passages that are later than the clock" {
  kept: List<Report> = [
    passed("a", 1),
    passed("a", 5),
    blocked("a", 7),
    passed("b", 6),
    blocked("c", 2),
    passed("c", 6),
    passed("d", 6),
  ]
  news: List<Report> = [blocked("a", each(0, 2)), blocked("a", 3), blocked("c", 2), passed("d", 2)]
  var memory = memory_of(kept + [passed("a", 6), passed("a", 8)])
  expect memory.stretches_losing_future_passages(news, hour(5)).keys() == ["a"]

  // The update is dated before a passage that's kept.
  memory.apply(:learn(news, hour(3)), hour(5))
  expect memory == memory_of(kept + news)
}
