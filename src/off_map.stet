// Closed stretches that have left the map. One that was only renamed is open under its new name,
// though nobody has said that it's clear.
import ./area { Area }
import ./memory { Memory }
import ./messages
import ./rows { Problem }

// What a command does while a person's closure is off the map. No plan is made either way.
pub type Rule =
  | refuse             // It fails, ahead of any fault in its input, and saves nothing.
  | save_without_plan  // It's saved, says what's still missing, and succeeds.

// This is for the memory as a run leaves it, since its own change may have ended the trouble.
pub fn allows_plan(area: Area, memory: Memory, rule: Rule) -> Bool {
  claim fails == (rule is :refuse and not memory.has_every_hold_on(area))
  claim if succeeds { result == memory.has_every_hold_on(area) }

  check_holds(area, memory) catch e {
    if rule is :refuse { fail e }
    messages.say(e.message)
    return false
  }

  true
}

// Names each person's closure that's off the map, and fails if there are any.
pub fn check_holds(area: Area, memory: Memory) {
  claim succeeds == memory.has_every_hold_on(area)

  missing = memory.holds.filter((stretch, _) => not area.has_stretch(stretch))
  if missing.is_empty() { return }
  for stretch, holds in missing {
    for hold in holds.list {
      messages.say("{hold.by} closed {stretch}, which is no longer on the map")
    }
  }

  fail Problem {
    message: "plan, update and dispatch are refused until each such stretch is back on the map or "
      + "reopened. If it has a new name, run rename OLD NEW",
  }
}

// A robot's closure that's off the map needn't stop the fleet.
pub fn warn_of_blockages(area: Area, memory: Memory) {
  for stretch, history in memory.histories {
    if area.has_stretch(stretch) or not history.is_blocked() { continue }
    messages.say(
      "robots found {stretch} blocked, and it's no longer on the map. If it was renamed, it's open "
        + "under its new name until you run rename OLD NEW. If it's gone, reopen it to end this "
        + "warning"
    )
  }
}
