import ./samples { area_of }

fn problem_with(row: Str) -> Text {
  text = "robot,junction,range\nR1,a,5\n{row}\n"
  _ = parse("idle.csv", text, area_of("ab:10")) catch e { return e.message }
  "none"
}

test "robots are read in order, by the names of their columns" {
  text = "Range, battery, robot, junction\n0, 1%, R9, b\n9000000000, 99%, R1, a\n"
  expect parse("-", text, area_of("ab:10")).map((name, robot) => (name, robot)) == [
    ("R9", Robot { junction: 1, range: 0 }),
    ("R1", Robot { junction: 0, range: 9_000_000_000 }),
  ]
  expect parse("-", "robot,junction,range\n", area_of("ab:10")).is_empty()
}

test "a bad row is named with its line" {
  expect problem_with("R1 ,b,7") == "idle.csv: R1 is listed twice, on line 3"
  expect problem_with("R2,z,7") == "idle.csv: no stretch ends at z, on line 3"
  expect problem_with(" ,b,7") == "idle.csv: robot: can't be blank, on line 3"
  expect problem_with("R2,b,-1") == "idle.csv: range: must be at least 0, on line 3"
  expect problem_with("R2,b,{each("", "1.5", "far")}").starts_with("idle.csv: range: ")
}
