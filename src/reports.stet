// Reads the robots' reports.
import csv
import unicode
import ./area { Area, Name }
import ./history { Obstacle }
import ./memory { Outcome, Report }
import ./rows { Problem, each_row }
import ./stamp { Stamp }

const start_of_2020 = Moment.from_seconds(1_577_836_800)

type Verb = passed | blocked

data Row { time: Stamp, stretch: Name, outcome: Verb, obstacle: Text }

Row is csv.Csv

pub fn parse(file: Str, text: Str, area: Area, now: Moment) -> List<Report> {
  claim if succeeds {
    every report in result {
      start_of_2020 <= report.at <= now and area.has_stretch(report.stretch)
    }
  }

  var reports = List<Report>()
  each_row<Row>(file, text, row => {
    area.check_has_stretch(row.stretch)

    // A robot whose clock was reset would make an obstacle seem to have stayed for decades.
    at = row.time.moment
    if at < start_of_2020 { fail Problem { message: "{at} is before 2020" } }

    // A passage from the future would override every blockage until that day came.
    if at > now { fail Problem { message: "{at} is in the future" } }

    reports.push(Report { stretch: row.stretch, at, outcome: row.to_outcome() })
  })

  reports
}

fn Row.to_outcome(self) -> Outcome {
  match @outcome {
    :passed => :passed
    :blocked => :blocked(obstacle_named(@obstacle))
  }
}

fn obstacle_named(name: Str) -> Obstacle {
  if name.is_blank() { "unknown" } else { unicode.name_key(name) }
}
