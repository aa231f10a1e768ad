// Reads the list of idle robots.
import csv
import ./area { Area, Name }
import ./rows { Problem, each_row }

// The meters that a robot can still drive.
pub type Range = Int where it >= 0

// `junction` is a position in the Area.
pub data Robot { junction: Size, range: Range }

// By name, in the order in which they were listed.
pub type Robots = Map<Text, Robot>

data Row { robot: Name, junction: Name, range: Range }

Row is csv.Csv

pub fn parse(file: Str, text: Str, area: Area) -> Robots {
  var junctions = Map<Text, Size>()
  for i, name in area.junctions { junctions[name] = i }

  var robots = Map<Text, Robot>()
  each_row<Row>(file, text, row => {
    if robots.has(row.robot) { fail Problem { message: "{row.robot} is listed twice" } }
    junction = junctions.get(row.junction)
      else fail Problem { message: "no stretch ends at {row.junction}" }
    robots[row.robot] = Robot { junction, range: row.range }
  })

  robots
}
