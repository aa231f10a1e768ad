import ./samples { hour }

test "a round has 30 minutes, and one for each 50 m or part of it" {
  (meters, allowed) = each((0, 30m), (1, 31m), (50, 31m), (51, 32m), (1960, 70m))
  round = Round { robot: "R1", sent_at: hour(0), stops: [], home: [], depot: "a", meters }
  expect round.until() == hour(0) + allowed
}

test "renaming a stretch changes its stops and ways, and no robot, junction or depot" {
  [before, after] = ["a", "b"].map(id => {
    stops: List<Stop> = [
      Stop { stretch: id, junction: "a", route: ["aa", "c"] },
      Stop { stretch: "d", junction: "a", route: [id, "c", id] },
    ]
    Round { robot: "a", sent_at: hour(0), stops, home: ["c", id], depot: "a", meters: 9 }
  }) else panic("there are two")

  expect before.renamed("a", "b") == after
}
