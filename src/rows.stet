// Reads the CSV files that people and robots supply, and says where a mistake is.
import csv

// What's wrong with the input, in words for the user.
pub data Problem { message: Text }

// Passes each row to `handle`, and adds the file and the line to any problem. Columns are found by
// name, and those that T doesn't have are ignored.
pub fn each_row<T: csv.Csv + Owned>(file: Str, text: Str, handle: fn(T) fails Problem) {
  read_rows<T>(text, handle) catch e {
    fail match e {
      Problem(problem) => Problem { message: "{file}: {problem.message}" }
      csv.ParseError(error) => Problem { message: "{file}: {error}" }
      csv.RecordError(error) => Problem { message: "{file}: {error}" }
    }
  }
}

fn read_rows<T: csv.Csv + Owned>(text: Str, handle: fn(T) fails Problem) {
  needed = csv.column_names<T>()
  readable = blank_repeated_headings(text, needed)
  var reader = csv.named_reader(readable else text, ',')
  reader.rename_columns(column_name)
  for column in needed {
    if not reader.names.has(column) { fail Problem { message: "there's no column named {column}" } }
  }

  while reader.next() {
    row = reader.decode<T>(csv.RecordOptions { trim_cells: true })
    handle(row) catch e {
      fail Problem { message: "{e.message}, on line {reader.line}" }
    }
  }
}

fn column_name(heading: Str) -> Text { heading.trim().lower_ascii() }

// The reader refuses any repeated heading but a blank one, even of a column that isn't needed.
// Returns none if there's nothing to blank.
fn blank_repeated_headings(text: Str, needed: [Text]) -> Text? {
  var header = csv.reader(text, ','), seen = Set<Text>(), changes = List<csv.Change>()
  if not header.next() { return none }
  for i, heading in header.row {
    name = column_name(heading)
    if seen.has(name) and not needed.has(name) { changes.push(:set(header.row_number, i, "")) }
    seen.add(name)
  }

  if changes.is_empty() { return none }
  csv.with_changes(text, csv.Writer.for_programs(','), changes) catch csv.MissingRow(_) {
    panic("the header was just read")
  }
}
