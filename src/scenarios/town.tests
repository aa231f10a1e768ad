// What the tests in this folder share. They run the real main on a simulated machine, and each file
// has the tests of one subject.
import csv
import json { Json }
import random
import server/scenarios { CommandResult, read_file, run_command, write_file }
import ../main
import ../memory { Hold }
import ../samples { hour }

pub const stretches_csv: Str = embed "../../example/stretches.csv"
const addresses_csv: Str = embed "../../example/addresses.csv"
const depots_csv: Str = embed "../../example/depots.csv"
pub const monday_csv: Str = embed "../../example/monday.csv"
pub const idle_csv: Str = embed "../../example/idle.csv"

pub const header = "time,stretch,outcome,obstacle\n"
pub const robots_header = "robot,junction,range\n"

// 2999-01-13T07:00:00Z, which is later than the simulated clock.
pub const far_future = Moment.from_seconds(32_473_206_000)

// Places

// The area in example/, with no memory yet.
pub fn with_town(scene: fn()) {
  files: [(Str, [u8])] = [
    ("town/stretches.csv", stretches_csv),
    ("town/addresses.csv", addresses_csv),
    ("town/depots.csv", depots_csv),
    ("monday.csv", monday_csv),
    ("idle.csv", idle_csv),
    ("later.csv", "{header}2025-01-13T09:50:00+02:00,soo-1,passed,\n"),
  ]
  scenarios.run(main.main, autostart: false, files: files, scene)
}

// R12 set out at 09:00, to try kalaranna-1 and then vabriku-2 by 10:10.
pub fn with_round(scene: fn()) {
  with_town(() => {
    write_memory(monday_csv)
    _ = output_at("09:00:00", "dispatch idle.csv")
    scene()
  })
}

// Three stretches lead from the depot to the market, the school and the harbor.
pub fn with_street(second: Str, third: Str, scene: fn()) {
  stretches = "stretch,from,to,meters\npikk-1,depot,market,100\n{second},market,school,200\n"
    + "{third},school,harbor,300\n"
  files: [(Str, [u8])] = [
    ("town/stretches.csv", stretches),
    ("town/addresses.csv", "name,junction\nTuru 2,market\nSadama 5,harbor\n"),
    ("town/depots.csv", "name,junction\nHub,depot\n"),
  ]
  scenarios.run(main.main, autostart: false, files: files, scene)
}

// One street joins the depots Hub and Port, and no sidewalk leads to Saare 3.
pub fn with_two_depots(scene: fn()) {
  stretches = """
    stretch,from,to,meters
    pikk-1,depot,market,100
    pikk-2,market,school,200
    lai-1,school,harbor,300
    aia-1,depot,yard,40
    vene-1,market,church,80
    uus-1,harbor,pier,60
    uus-2,harbor,mill,70
    uus-3,mill,pier,90
    saare-1,isle,beach,10

    """
  files: [(Str, [u8])] = [
    ("town/stretches.csv", stretches),
    ("town/addresses.csv", "name,junction\nTuru 2,market\nKiriku 1,church\nSaare 3,isle\n"),
    ("town/depots.csv", "name,junction\nHub,depot\nPort,harbor\n"),
  ]
  scenarios.run(main.main, autostart: false, files: files, scene)
}

// Edits stretches.csv, and runs no command.
pub fn rename_on_map(from: Str, to: Str) {
  stretches = read_file("town/stretches.csv") else panic("the town has a map")
  write_file("town/stretches.csv", stretches.replace(from, to))
}

// Running commands

// `time` is a time of day on Monday, 2025-01-13, in UTC.
pub fn command_at(time: Str, command: Str) -> Text {
  "--area town --now 2025-01-13T{time}Z {command}"
}

pub fn run_at(time: Str, command: Str, input: Str = "") -> CommandResult {
  run_command(command_at(time, command), input: input)
}

// Runs a command that has to succeed with no warning, and returns what it printed.
pub fn output_at(time: Str, command: Str, input: Str = "") -> Text {
  notice = next_notice()
  result = run_at(time, command, input)
  expect (result.exit_code, result.stderr) == (0, notice)
  result.stdout
}

// The first column of the plan's first table.
pub fn closed_stretches() -> List<Text> {
  rows = output_at("08:00:00", "plan").cut_text("\n\n").0.lines()
  rows.last_items(max(rows.size - 2, 0)).map(row => copy row.trim().cut(' ').0)
}

// Input

// Reports from 2025-01-13, whose rows begin with the time of day.
pub fn csv_of(rows: [Str]) -> Text { header + rows.map(row => "2025-01-13T{row}\n").join("") }

pub fn by_mari(at: Moment) -> Hold { Hold { by: "Mari", at, note: none } }

// A command for this time, and its input. Half of the stretches that they name are the `favorite`.
pub fn random_command(edit rng: random.Rng, now: Moment, favorite: Text? = none) -> (Text, Text) {
  ids = stretches_csv.lines()[1..].map(row => copy row.cut(',').0)
  stretch = if favorite is some(id) and rng.below(2) == 0 { id } else { ids[rng.below(ids.size)] }
  robot = "R{rng.below(3)}"
  junction = ["depot", "school", "park", "museum"][rng.below(4)]
  match rng.below(12) {
    0..=4 => ("dispatch -", "{robots_header}{robot},{junction},{rng.below(4000)}\n")
    5 | 6 => ("update -", "{header}{now - 1h * rng.below(4)},{stretch},blocked,scooter\n")
    7 => ("update -", "{header}{now},{stretch},passed,\n")
    8 => ("close {stretch} --by Mari", "")
    9 => ("reopen {stretch}", "")
    10 => ("recall {robot}", "")
    else => ("plan", "")
  }
}

data ReportRow { time: Moment, stretch: Text, outcome: Text, obstacle: Text }
data OldBlockage { at: Moment, obstacle: Text }
data OldHistory { passages: List<Moment> = [], blockages: List<OldBlockage> = [] }
data OldMemory { histories: Map<Text, OldHistory>, holds: Map<Text, Hold> }

ReportRow is csv.Csv
OldMemory is Json

// Writes memory.json in its oldest form, which has no rounds and one closure for each stretch.
// `reports` is CSV, as for `update`, but it may have any date and any stretch.
pub fn write_memory(reports: Str = header, holds: [(Text, Hold)] = []) {
  var histories = Map<Text, OldHistory>()
  for row in csv.decode<ReportRow>(reports, ',') {
    edit history = histories.get_or_insert(row.stretch, OldHistory {})
    if row.outcome == "passed" {
      history.passages.push(row.time)
    } else {
      history.blockages.push(OldBlockage { at: row.time, obstacle: row.obstacle })
    }
  }

  write_file("town/memory.json", json.encode(OldMemory { histories, holds: Map.of_pairs(holds) }))
}

test "the memories that these tests write are in the oldest form" with scenarios {
  expected = [
    `{"histories":{"soo-1":{"passages":["2025-01-13T05:00:00.000Z"],`,
    `"blockages":[{"at":"2025-01-13T06:00:00.000Z","obstacle":"scooter"}]}},`,
    `"holds":{"volta-1":{"by":"Mari","at":"2025-01-13T07:00:00.000Z"}}}`,
  ]
  with_town(() => {
    reports = csv_of(["05:00:00Z,soo-1,passed,", "06:00:00Z,soo-1,blocked,scooter"])
    write_memory(reports, holds: [("volta-1", by_mari(hour(7)))])
    expect read_file("town/memory.json") == expected.join("")
  })
}

// Answers

pub const no_memory =
  "sidewalks: there was no memory.json, so this run started with nothing closed\n"

// What the next run has to say of the memory, if it succeeds.
pub fn next_notice() -> Text {
  if read_file("town/memory.json") is none { no_memory } else { "" }
}

pub fn refusal(message: Str, exit_code: u8 = 1) -> CommandResult {
  CommandResult { exit_code, stderr: "sidewalks: {message}\n" }
}

// Each closure is a person and a stretch.
pub fn held_back(closures: [(Str, Str)], exit_code: u8 = 1) -> CommandResult {
  lines = closures.map(((by, stretch)) => {
    "sidewalks: {by} closed {stretch}, which is no longer on the map\n"
  })

  advice = "sidewalks: plan, update and dispatch are refused until each such stretch is back on "
    + "the map or reopened. If it has a new name, run rename OLD NEW\n"
  CommandResult { exit_code, stderr: lines.join("") + advice }
}

pub fn warning_of_blockage(stretch: Str) -> Text {
  "sidewalks: robots found {stretch} blocked, and it's no longer on the map. If it was renamed, "
    + "it's open under its new name until you run rename OLD NEW. If it's gone, reopen it to end "
    + "this warning\n"
}

// The parts of the plan's JSON that drawn tests look at.
pub data Printed {
  closures: List<PrintedClosure>,
  rechecks: List<PrintedStop>,
  rounds: List<PrintedRound>,
}

pub data PrintedClosure { stretch: Text, person: Hold?, earlier: List<Hold>? }
pub data PrintedStop { stretch: Text, route: List<Text> }

pub data PrintedRound {
  robot: Text,
  stops: List<PrintedStop>,
  home: List<Text>,
  call_back: List<Text>,
}

pub Printed is Json
