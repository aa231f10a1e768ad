// Short ways for tests to write times and reports.
import ./memory { Change, Hold, Memory, Report }

// Counts hours from the start of 2025-01-13.
pub fn hour(count: Int) -> Moment { Moment.from_seconds(1_736_726_400) + 1h * count }

pub fn passed(stretch: Str, at: Int) -> Report {
  Report { stretch, at: hour(at), outcome: :passed }
}

pub fn blocked(stretch: Str, at: Int, obstacle: Str = "scooter") -> Report {
  Report { stretch, at: hour(at), outcome: :blocked(obstacle) }
}

pub fn memory_of(reports: [Report]) -> Memory {
  var memory = Memory()
  memory.apply(:learn(copy reports))
  memory
}

pub fn closed_by_mari(stretch: Str, at: Int) -> Change {
  :close(stretch, Hold { by: "Mari", at: hour(at), note: none })
}
