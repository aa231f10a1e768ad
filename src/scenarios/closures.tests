// People's closures: only a person lifts one, and each person's stands by itself.
import json
import random
import server/scenarios { read_file, run_command }
import ../memory { Hold }
import ../samples { hour }
import ./town {
  Printed, closed_stretches, csv_of, output_at, refusal, rename_on_map, run_at, with_street,
  with_town, write_memory,
}

const gas_leak = Hold { by: "Jaan", at: hour(8), note: "gas leak" }
const street_fair = Hold { by: "Mari", at: hour(9), note: "street fair" }

const closed_by_both = """
  Closures: 1
    stretch  why                                                    since              effect              clear by now  next look
    vene-1   closed by Jaan: gas leak; closed by Mari: street fair  2025-01-13 08:00Z  cuts off 1 address  -             -

  Rechecks: none

  Addresses cut off: 1
    Sadama 5

  """

test "what a person closes, only a person reopens" with scenarios {
  with_town(() => {
    expect run_at("06:00:00", "close soo-1 --by Mari").exit_code == 0
    expect output_at("08:00:00", "update later.csv").contains("soo-1")
    expect not output_at("08:00:00", "reopen soo-1").contains("soo-1")
    expect not output_at("08:00:00", "plan").contains("soo-1")
  })
}

test "a person's word has to name a stretch, and a closure has to name the person" with scenarios {
  with_town(() => {
    expect run_at("08:00:00", "close soo --by Mari") == refusal("the map has no stretch named soo")
    expect run_at("08:00:00", "reopen soo") == refusal("the map has no stretch named soo")
    expect run_at("08:00:00", "close soo-1").exit_code == 2
    expect run_at("08:00:00", "close soo-1 --by '{each("", " ", "\u{a0}")}'")
      == refusal("--by: can't be blank (see --help)", exit_code: 2)
  })
}

test "a reopening that's dated before a person's closure is refused" with scenarios {
  with_town(() => {
    _ = output_at("08:00:00", "close soo-1 --by Mari")
    expect run_at("07:59:59", "reopen soo-1")
      == refusal("Mari closed soo-1 later than that, at 2025-01-13T08:00:00.000Z")
    expect closed_stretches() == ["soo-1"]
  })
}

test "a gas leak outlasts someone else's street fair" with scenarios {
  kinds = "\nKinds of obstacle: 1\n  kind     typically lasts  seen  cleared\n"
    + "  scooter  2.0 hours        1     0\n"
  as_json = [
    `{"closures":[{"stretch":"vene-1","effect":{"cuts_off":1},`,
    `"person":{"by":"Mari","at":"2025-01-13T09:00:00.000Z","note":"street fair"},`,
    `"earlier":[{"by":"Jaan","at":"2025-01-13T08:00:00.000Z","note":"gas leak"}]}],`,
    `"rechecks":[],"rounds":[],"cut_off":["Sadama 5"],`,
    `"obstacles":[{"kind":"scooter","typical_minutes":120,"seen":1,"cleared":0}]}`,
  ]
  with_street("vene-1", "lai-1", () => {
    write_memory(csv_of(["07:00:00Z,vene-1,blocked,scooter"]), holds: [("vene-1", gas_leak)])
    expect output_at("09:00:00", "close vene-1 --by Mari --note 'street fair'")
      == closed_by_both + kinds
    expect output_at("09:05:00", "--json plan") == "{as_json.join("")}\n"

    saved = read_file("town/memory.json")
    expect run_at("09:10:00", "reopen vene-1")
      == refusal("vene-1 was closed by several people: Jaan, Mari. Lift one closure with --by NAME")
    expect run_at("09:10:00", "reopen vene-1 --by mari") == refusal("mari has no closure of vene-1")
    expect run_at("09:10:00", "reopen vene-1 --by ' '")
      == refusal("--by: can't be blank (see --help)", exit_code: 2)
    expect read_file("town/memory.json") == saved

    expect output_at("09:15:00", "reopen vene-1 --by Mari") == """
      Closures: 1
        stretch  why                       since              effect              clear by now  next look
        vene-1   closed by Jaan: gas leak  2025-01-13 08:00Z  cuts off 1 address  -             -

      Rechecks: none

      Addresses cut off: 1
        Sadama 5
      {kinds}
      """
  })
}

test "a rename that merges keeps a gas leak beside someone else's street fair" with scenarios {
  with_street("vene-1", "lai-1", () => {
    write_memory(holds: [("vene-0", gas_leak), ("vene-1", street_fair)])
    expect output_at("09:30:00", "rename vene-0 vene-1")
      == "{closed_by_both}\nKinds of obstacle: none\n"
  })
}

// The rules for several people's closures of one stretch, where a scooter was seen before any.
type Sidewalk { id: Text, by_person: Map<Text, Hold> = Map(), is_blocked: Bool = true }

fn Sidewalk.close(edit self, hold: Hold) {
  edit own = @by_person.get_or_insert(hold.by, hold)
  if own.at <= hold.at { own = hold }
}

// Returns whether it's taken.
fn Sidewalk.reopen(edit self, by: Text?, at: Moment) -> Bool {
  named = @by_person.values().filter(hold => by is none or by == hold.by)
  if named.size > 1 or (by is not none and named.is_empty()) { return false }
  if named.any(hold => hold.at > at and hold.at <= Clock.now()) { return false }

  @by_person.retain((_, hold) => not named.has(hold))
  if @by_person.is_empty() { @is_blocked = false }
  true
}

// The old name is then used for a sidewalk with a scooter and no closure.
fn Sidewalk.take_over(edit self, edit other: Sidewalk) {
  own = replace(edit @by_person, other.by_person)
  for _, hold in own { @close(hold) }
  @is_blocked = @is_blocked and other.is_blocked
  other = Sidewalk { id: other.id }
}

fn Sidewalk.expect_in(self, printed: Printed, plan: Str) {
  closure = printed.closures.first_where(each => each.stretch == @id)
  expect (closure is not none) == (@is_blocked or not @by_person.is_empty())

  var holds = @by_person.values().sorted_by(hold => hold.by[..]).sorted_by(hold => hold.at)
  why = holds.map(hold => "closed by {hold.by}: {hold.note else ""}").join("; ")
  if holds.first() is some(oldest) {
    row = plan.lines().first_where(line => line.starts_with("  {@id} ")) else panic("it's closed")
    expect row.words()
      .list()
      .join(" ")
      .starts_with("{@id} {why} {"{oldest.at}"[..16].replace("T", " ")}Z")
  }

  expect closure?.person == holds.pop()
  expect closure?.earlier == if holds.is_empty() { none } else { some(holds) }
}

test "each person's closure stands until it's lifted, whatever the others do" (seed: u64)
    with scenarios {
  var rng = random.new(seed)
  var sidewalks = ["soo-1", "volta-1"].map(id => Sidewalk { id })
  with_town(() => {
    // Jaan's first closure was made while the clock was fast.
    first = Hold { by: "Jaan", at: Clock.now() + 24h, note: "fast" }
    sidewalks[0].close(first)
    scooters = csv_of(["06:00:00Z,soo-1,blocked,scooter", "06:00:00Z,volta-1,blocked,scooter"])
    write_memory(scooters, holds: [("soo-1", first)])
    for i in 0..12 {
      (here, at) = (rng.below(2), hour(7 + rng.below(3)))
      (id, by) = (copy sidewalks[here].id, ["Jaan", "Mari", "mari"][rng.below(3)])
      options = "--area town --now {at}"
      match rng.below(8) {
        0..=3 => {
          expect run_command("{options} close {id} --by {by} --note {i}").exit_code == 0
          sidewalks[here].close(Hold { by, at, note: "{i}" })
        }
        4 | 5 => expect run_command("{options} reopen {id} --by {by}").exit_code
          == if sidewalks[here].reopen(by, at) { 0 } else { 1 }
        6 => expect run_command("{options} reopen {id}").exit_code
          == if sidewalks[here].reopen(none, at) { 0 } else { 1 }
        else => {
          rename_on_map(id, "uus-1")
          expect run_command("{options} rename {id} {sidewalks[1 - here].id}").exit_code == 0
          rename_on_map("uus-1", id)
          _ = output_at("08:00:00", "update -", input: csv_of(["06:00:00Z,{id},blocked,scooter"]))
          sidewalks.edit_two(1 - here, here, (to, from) => to.take_over(edit from))
        }
      }

      (printed, plan) =
        (json.decode<Printed>(output_at("08:00:00", "plan --json")), output_at("08:00:00", "plan"))
      for sidewalk in sidewalks { sidewalk.expect_in(printed, plan) }
    }
  })
}
