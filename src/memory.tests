import ./samples { blocked, memory_of, passed, round_to }

test "a stretch is open until a robot is blocked there, and again once one passes" {
  expect not Memory().is_closed("a")
  expect memory_of([blocked("a", 1)]).is_closed("a")
  expect not memory_of([blocked("a", 1)]).is_closed("b")
  expect memory_of([blocked("a", 1), passed("b", 2)]).is_closed("a")
  expect not memory_of([blocked("a", 1), passed("a", 2)]).is_closed("a")
}

fn with_round_out() -> Memory {
  var memory = memory_of(["a", "b", "c"].map(stretch => blocked(stretch, 0)))
  memory.send_out([round_to("a b c")])
  memory
}
