const stretches = "stretch,from,to,meters\nab,a,b,100\nbc,b,c,50\n"
const addresses = "name,junction\n\"Kopli 1, korter 2\",c\n"
const depots = "name,junction\nTelliskivi,a\n"

fn problem_with(stretches_csv: Str, addresses_csv: Str, depots_csv: Str) -> Text {
  _ = Area.parse(stretches_csv, addresses_csv, depots_csv) catch e { return e.message }
  "none"
}

test "a map is read from its three files" {
  area = Area.parse(stretches, addresses, depots)
  expect area.junctions == ["a", "b", "c"]
  expect area.stretches[1] == Stretch { id: "bc", from: 1, to: 2, meters: 50 }
  expect area.addresses == [Place { name: "Kopli 1, korter 2", junction: 2 }]
  expect area.depots == [Place { name: "Telliskivi", junction: 0 }]
  area.check_has_stretch("ab")
  expect area.check_has_stretch("a") fails Problem { message: "the map has no stretch named a" }
}

test "columns may be padded, in any order, and among others" {
  area = Area.parse("Meters, to, from, stretch, surface\r\n7, c, a, ac, ice\r\n", addresses, depots)
  expect area.stretches == [Stretch { id: "ac", from: 0, to: 1, meters: 7 }]
}

test "a mistake in the stretches is named with its line" {
  expect problem_with("{stretches}ab,c,d,1\n", addresses, depots)
    == "stretches.csv: ab is listed twice, on line 4"
  expect problem_with("{stretches}cd,c,d,0\n", addresses, depots)
    == "stretches.csv: meters: must be at least 1, on line 4"
  expect problem_with("{stretches}cd,c,,1\n", addresses, depots)
    == "stretches.csv: to: can't be blank, on line 4"
  expect problem_with("{stretches}cd,c\n", addresses, depots)
    == "stretches.csv: a row has a different number of cells than the header, on line 4"
  expect problem_with("", addresses, depots) == "stretches.csv: there's no column named stretch"
}

test "a mistake in the places is named with its line" {
  expect problem_with(stretches, "{addresses}Soo 2,z\n", depots)
    == "addresses.csv: no stretch ends at z, on line 3"
  expect problem_with(stretches, addresses, "{depots}Telliskivi,b\n")
    == "depots.csv: Telliskivi is listed twice, on line 3"
  expect problem_with(stretches, addresses, "name,junction\n")
    == "depots.csv: there has to be a depot"
}

// With so few junctions, stretches often run side by side or in a loop, and places share a
// junction.
type Junction = Int where 0 <= it < 3
data Link { from: Junction, to: Junction, meters: Meters }

test "every row of a map is kept, at its own junctions" (
  first: Link,
  others: List<Link>,
  picks: List<u8>,
) {
  links = [first] + others
  ends = links.flat_map(link => [link.from, link.to].map(end => "j{end}"))
  junctions = [ends[0]] + picks.map(pick => ends[Int(pick) % ends.size])

  var stretch_rows = "", place_rows = ""
  for i, link in links {
    stretch_rows.add("s{i},j{link.from},j{link.to},{link.meters}\n")
  }

  for i, junction in junctions { place_rows.add("p{i},{junction}\n") }
  places = "name,junction\n{place_rows}"
  area = Area.parse("stretch,from,to,meters\n{stretch_rows}", places, places)

  names = area.junctions
  expect Set.of(names).size == names.size
  expect area.stretches
      .map(each => "{each.id},{names[each.from]},{names[each.to]},{each.meters}\n")
      .join("")
    == stretch_rows
  expect area.addresses.map(each => "{each.name},{names[each.junction]}\n").join("") == place_rows
  expect area.depots == area.addresses
}
