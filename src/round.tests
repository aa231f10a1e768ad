import ./samples { hour }

test "a round has 30 minutes, and one for each 50 m or part of it" {
  (meters, allowed) = each((0, 30m), (1, 31m), (50, 31m), (51, 32m), (1960, 70m))
  round = Round { robot: "R1", sent_at: hour(0), stops: [], home: [], depot: "a", meters }
  expect round.until() == hour(0) + allowed
}
