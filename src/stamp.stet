// Reads the times in reports and on the command line.
import csv
import time

// The plan can only print the years 0 to 9999.
const start_of_year_0 = Moment.from_seconds(-62_167_219_200)
const start_of_year_10000 = Moment.from_seconds(253_402_300_800)

pub data Stamp { moment: Moment }

pub Stamp is Shown {
  fn text(self) -> Text { "{@moment}" }
}

pub Stamp is FromText {
  misfit = "must be a date and time, such as 2026-01-02T03:04:05Z"

  fn read(text: Str) -> Stamp? {
    moment = try (time.parse(text) else read_other_spelling(text))
    if not (start_of_year_0 <= moment < start_of_year_10000) { return none }

    // A leap second is parsed as the second after it, where it could outrank newer news.
    is_leap_second = text.split(':').get(2) is some(seconds) and seconds.starts_with("60")
    Stamp { moment: if is_leap_second { moment.round_down(1s) - 1us } else { moment } }
  }
}

data Cell { moment: Moment }

Cell is csv.Csv

// Exports also have such times as 2025-01-13 10:00:00 UTC, which only the CSV reader knows.
fn read_other_spelling(text: Str) -> Moment? {
  [cell] = (csv.decode<Cell>("moment\n{text}", ',') catch _ { return none }) else return none
  cell.moment
}
