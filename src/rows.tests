data Pair { left: Text, right: Text }

Pair is csv.Csv

table Column | heading: Str | cell: Str {
  left       | "left"       | "L"
  loud_left  | " LEFT"      | "L"
  right      | "right"      | "R"
  id         | "id"         | "1"
  loud_id    | "ID "        | "2"
  quoted     | "\"a,\nb\""  | "\"3,4\""
  nameless   | ""           | ""
}

test "a file is read exactly if each needed column is there once, whatever the others are" (
  others: List<Column>,
  left_at: u8,
  has_left: Bool,
  has_bom: Bool,
) {
  var columns = others.first_items(6).map(column => column) + [Column.right]
  if has_left { columns.insert(Int(left_at) % columns.size, :left) }
  header = columns.map(column => column.heading).join(",")
  row = columns.map(column => column.cell).join(",")
  text = "{if has_bom { "\u{feff}" } else { "" }}\n{header}\n{row}\n"

  var pairs = List<Pair>()
  if ["L", "R"].all(cell => columns.count(column => column.cell == cell) == 1) {
    each_row<Pair>("pairs.csv", text, pair => pairs.push(pair))
    expect pairs == [Pair { left: "L", right: "R" }]
  } else {
    expect each_row<Pair>("pairs.csv", text, _ => {}) fails Problem { .. }
  }
}
