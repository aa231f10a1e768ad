// The map of the area that the fleet serves: junctions, the stretches of sidewalk between them, and
// the addresses and depots that stand at them.
import csv
import ./rows { Problem, each_row }

pub type Name = Text where not it.is_blank(), "can't be blank"
pub type Meters = u32 where it >= 1

// Robots can drive it in both directions. Its ends are positions in `Area.junctions`.
pub data Stretch { id: Text, from: Size, to: Size, meters: Meters }

// An address or a depot.
pub data Place { name: Text, junction: Size }

pub type Area {
  pub readonly junctions: List<Text>,
  pub readonly stretches: List<Stretch>,
  pub readonly addresses: List<Place>,
  pub readonly depots: List<Place>,
  stretch_ids: Set<Text>,
  stretches_csv: Text,  // as it was read
}
  claim every id: Text {
    @stretch_ids.has(id) == any stretch in @stretches { stretch.id == id }
  }
  claim @stretches.all_distinct(stretch => stretch.id)

data StretchRow { stretch: Name, from: Name, to: Name, meters: Meters }
data PlaceRow { name: Name, junction: Name }

StretchRow is csv.Csv
PlaceRow is csv.Csv

pub fn Area.parse(stretches_csv: Str, addresses_csv: Str, depots_csv: Str) -> Area {
  var junctions = Map<Text, Size>(), stretches = List<Stretch>(), stretch_ids = Set<Text>()
  each_row<StretchRow>("stretches.csv", stretches_csv, row => {
    if stretch_ids.has(row.stretch) { fail Problem { message: "{row.stretch} is listed twice" } }
    stretch_ids.add(row.stretch)
    from = number_junction(edit junctions, row.from)
    to = number_junction(edit junctions, row.to)
    stretches.push(Stretch { id: row.stretch, from, to, meters: row.meters })
  })

  addresses = parse_places("addresses.csv", addresses_csv, junctions)
  depots = parse_places("depots.csv", depots_csv, junctions)
  if depots.is_empty() {
    fail Problem { message: "depots.csv: there has to be a depot" }
  }

  Area { junctions: junctions.keys(), stretches, addresses, depots, stretch_ids, stretches_csv }
}

// Junctions are numbered in the order in which they're first mentioned.
fn number_junction(edit junctions: Map<Text, Size>, name: Str) -> Size {
  next = junctions.size
  junctions.get_or_insert(name, next)
}

fn parse_places(file: Str, text: Str, junctions: Map<Text, Size>) -> List<Place> {
  var places = List<Place>(), names = Set<Text>()
  each_row<PlaceRow>(file, text, row => {
    if names.has(row.name) { fail Problem { message: "{row.name} is listed twice" } }
    names.add(row.name)
    junction = junctions.get(row.junction)
      else fail Problem { message: "no stretch ends at {row.junction}" }
    places.push(Place { name: row.name, junction })
  })

  places
}

pub fn Area.has_stretch(self, id: Str) -> Bool { @stretch_ids.has(id) }

pub fn Area.check_has_stretch(self, id: Str) {
  if not @has_stretch(id) {
    fail Problem { message: "the map has no stretch named {id}" }
  }
}

// The first stretch that a later stretches.csv no longer has by that name, between those junctions.
pub fn Area.first_changed_in(self, later_csv: Str) -> Text? {
  if later_csv == @stretches_csv { return none }

  var later = Set<(Text, Text, Text)>()
  each_row<StretchRow>(
    "stretches.csv",
    later_csv,
    row => later.add((row.stretch, row.from, row.to)),
  )
  @stretches.first_where(
    each => not later.has((each.id, @junctions[each.from], @junctions[each.to]))
  )?.id
}

pub fn Area.lengths(self) -> List<u32> { @stretches.map(stretch => u32(stretch.meters)) }

pub fn Stretch.ends_at(self, junction: Size) -> Bool { @from == junction or @to == junction }

pub fn Stretch.other_end(self, junction: Size) -> Size {
  if @from == junction { @to } else { @from }
}
