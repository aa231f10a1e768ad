// Reads the robots' reports.
import csv
import unicode
import ./area { Area, Name }
import ./history { Obstacle }
import ./memory { Outcome, Report }
import ./rows { Problem, each_row }
import ./stamp { Stamp }

type Verb = passed | blocked

data Row { time: Stamp, stretch: Name, outcome: Verb, obstacle: Text }

Row is csv.Csv

pub fn parse(file: Str, text: Str, area: Area, now: Moment) -> List<Report> {
  claim if succeeds {
    every report in result { report.at <= now and area.has_stretch(report.stretch) }
  }

  var reports = List<Report>()
  each_row<Row>(file, text, row => {
    area.check_has_stretch(row.stretch)

    // A passage from the future would override every blockage until that day came.
    at = row.time.moment
    if at > now { fail Problem { message: "{at} is in the future" } }

    reports.push(Report { stretch: row.stretch, at, outcome: row.to_outcome() })
  })

  reports
}

fn Row.to_outcome(self) -> Outcome {
  match @outcome {
    :passed => :passed
    :blocked => :blocked(obstacle_named(@obstacle))
  }
}

fn obstacle_named(name: Str) -> Obstacle {
  if name.is_blank() { "unknown" } else { unicode.name_key(name) }
}
