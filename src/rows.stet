// Reads the CSV files that people and robots supply, and says where a mistake is.
import csv

// What's wrong with the input, in words for the user.
pub data Problem { message: Text }

// Passes each row to `handle`, and adds the file and the line to any problem. Columns are found by
// name, and those that T doesn't have are ignored.
pub fn each_row<T: csv.Csv + Owned>(file: Str, text: Str, handle: fn(T) fails Problem) {
  read_rows<T>(text, handle) catch e {
    fail match e {
      Problem(problem) => Problem { message: "{file}: {problem.message}" }
      csv.ParseError(error) => Problem { message: "{file}: {error}" }
      csv.RecordError(error) => Problem { message: "{file}: {error}" }
    }
  }
}

fn read_rows<T: csv.Csv + Owned>(text: Str, handle: fn(T) fails Problem) {
  var reader = csv.named_reader(text, ',')
  reader.rename_columns(name => name.trim().lower_ascii())
  for column in csv.column_names<T>() {
    if not reader.names.has(column) { fail Problem { message: "there's no column named {column}" } }
  }

  while reader.next() {
    row = reader.decode<T>(csv.RecordOptions { trim_cells: true })
    handle(row) catch e {
      fail Problem { message: "{e.message}, on line {reader.line}" }
    }
  }
}
