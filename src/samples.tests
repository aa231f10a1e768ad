// Short ways for tests to write maps, times and reports.
import ./area { Area }
import ./memory { Change, Hold, Memory, Report }
import ./round { Round, Stop }

// Counts hours from the start of 2025-01-13.
pub fn hour(count: Int) -> Moment { Moment.from_seconds(1_736_726_400) + 1h * count }

// The computer's clock, which is later than the tests' other times.
pub const clock = hour(5000)

pub fn passed(stretch: Str, at: Int) -> Report {
  Report { stretch, at: hour(at), outcome: :passed }
}

pub fn blocked(stretch: Str, at: Int, obstacle: Str = "scooter") -> Report {
  Report { stretch, at: hour(at), outcome: :blocked(obstacle) }
}

pub fn memory_of(reports: [Report]) -> Memory {
  var memory = Memory()
  memory.apply(:learn(copy reports, hour(0)), clock)
  memory
}

pub fn closed_by_mari(stretch: Str, at: Int) -> Change {
  :close(stretch, Hold { by: "Mari", at: hour(at), note: none })
}

// It's dispatched at hour 1, to be back by hour 5. The way to a stop "a" is the stretch "to-a".
pub fn round_to(stretches: Str, robot: Str = "R1") -> Round {
  stops = stretches.words().map(stretch => Stop { stretch, junction: "j", route: ["to-{stretch}"] })
  Round { robot, sent_at: hour(1), stops, home: ["home"], depot: "Hub", meters: 10_500 }
}

// Junctions are letters. A stretch is its two ends and its meters, as in "ab:100", and an address
// or a depot is named after its junction.
pub fn area_of(stretches: Str, addresses: Str = "", depots: Str = "a") -> Area {
  rows = stretches.words().map(word => "{word[..2]},{word[..1]},{word[1..2]},{word[3..]}\n")
  Area.parse("stretch,from,to,meters\n{rows.join("")}", places_csv(addresses), places_csv(depots))
}

fn places_csv(junctions: Str) -> Text {
  "name,junction\n" + junctions.words().map(word => "{word},{word}\n").join("")
}
