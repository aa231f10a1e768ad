import ../samples { blocked, clock, closed_by_mari, hour, passed, round_to }

test "a stop is answered by any report or reopening that's later than the dispatch" {
  at = each(0, 1, 2)
  news: List<Change> = [
    :learn([passed("a", at)], hour(2)),
    :learn([blocked("a", at)], hour(2)),
    :reopen("a", none, hour(at)),
  ]
  var memory = with_round_out()
  memory.apply(news[each(0..3)], clock)
  expect memory.rounds_out(hour(2)) == [round_to(if at == 2 { "b c" } else { "a b c" })]
}

test "lifting one of two closures answers no stop, and lifting the other does" {
  var memory = with_round_out()
  memory.apply(closed_by_mari("a", 2), clock)
  memory.apply(:close("a", Hold { by: "Jaan", at: hour(2), note: none }), clock)
  memory.apply(:reopen("a", "Mari", hour(3)), clock)
  expect memory.rounds == [round_to("a b c")]

  memory.apply(:reopen("a", "Jaan", hour(3)), clock)
  expect memory.rounds == [round_to("b c")]
}

test "an answered stop stays ahead until those before it are answered, and closing answers none" {
  var memory = with_round_out()
  memory.apply(:learn([passed("b", 2), passed("to-a", 2)], hour(2)), clock)
  memory.apply(closed_by_mari("a", 2), clock)
  expect memory.rounds_out(hour(2)) == [round_to("a b c")]

  memory.apply(:learn([blocked("a", 3)], hour(3)), clock)
  expect memory.rounds_out(hour(3)) == [round_to("c")]

  memory.apply(:learn([blocked("c", 3)], hour(3)), clock)
  expect memory.rounds == []
}

test "a round is over on reaching its until, and any change forgets it then" {
  var memory = with_round_out()
  now = hour(5) - each(0us, 1us)
  expected: List<Round> = if now < hour(5) { [round_to("a b c")] } else { [] }
  expect memory.rounds_out(now) == expected

  changes: List<Change> = [
    :learn([], now),
    :close("z", Hold { by: "Mari", at: now, note: none }),
    :reopen("z", none, now),
    :dispatch(Map(), 0, now),
    :recall("R2", now),
    :rename("y", "z", now),
  ]
  change = changes[each(0..6)]
  if change is :rename(_, _, _) { memory.apply(closed_by_mari("y", 1), clock) }
  if change is :recall(_, _) {
    memory.send_out([Round { ..round_to("z", robot: "R2"), sent_at: hour(2) }])
  }

  memory.apply(change, clock)
  expect memory.rounds == expected
}

test "a recall ends that robot's round alone, and is refused unless it's out" {
  var memory = with_round_out()
  memory.send_out([round_to("d", robot: "R2"), round_to("e", robot: "R3")])
  expect memory.apply(:recall("R1", hour(5)), clock) fails Problem {
    message: "R1 has no round out",
  }

  memory.apply(:recall("R1", hour(each(0, 4))), clock)
  expect memory.rounds.map(round => round.robot) == ["R2", "R3"]
  expect memory.apply(:recall("R1", hour(4)), clock) fails Problem { .. }
}
