import ./samples { blocked, hour, memory_of, passed }

test "blockages of one kind make one spell until a passage comes between them" {
  memory = memory_of([
    blocked("a", 7),
    passed("a", 9),
    blocked("a", 2),
    passed("a", 5),
    passed("a", 0),
    blocked("a", 1),
    passed("a", 4),
    blocked("a", 9),
    blocked("a", 3, "ice"),
  ])
  expect memory.histories["a"].spells() == [
    Spell { obstacle: "scooter", first_seen: hour(1), last_seen: hour(2), cleared_by: hour(4) },
    Spell { obstacle: "ice", first_seen: hour(3), last_seen: hour(3), cleared_by: hour(4) },
    Spell { obstacle: "scooter", first_seen: hour(7), last_seen: hour(7), cleared_by: hour(9) },
    Spell { obstacle: "scooter", first_seen: hour(9), last_seen: hour(9), cleared_by: none },
  ]
}

test "forgetting passages changes no spell" (passages: List<u8>, blockages: List<u8>, horizon: u8) {
  var history = History()
  for at in passages { history.add_passage(hour(at)) }
  for at in blockages {
    history.add_blockage(Blockage { at: hour(at), obstacle: "ice" })
  }

  spells = history.spells()
  history.forget_routine_passages(hour(horizon))
  expect history.spells() == spells
}
