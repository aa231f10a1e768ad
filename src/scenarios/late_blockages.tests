// Blockages that meet their stretch's passages late, by an update or by a rename. Once the warning
// is heeded, the lifetimes are as if nothing had been late.
import random
import server/scenarios { CommandResult, remove_file, run_command }
import ../samples { hour }
import ./town {
  csv_of, header, next_notice, output_at, rename_on_map, run_at, with_street, with_town,
  with_two_depots, write_memory,
}

fn warning_of_late_blockages(since: Str) -> Text {
  "sidewalks: some blockages came over three days late, so the lifetimes may be wrong until you "
    + "update again with the passages since {since}\n"
}

// Runs a command, and does what any warning of late blockages says. `rows` are all the reports so
// far, under the name that's on the map. Returns all else that was printed on standard error.
fn run_and_heed(options: Str, command: Str, input: Str, rows: [Text]) -> Text {
  result = run_command("{options} {command}", input: input)
  expect result.exit_code == 0 or result.stderr.contains("nothing is remembered")

  warning =
    result.stderr.lines().first_where(line => line.contains("days late")) else return result.stderr
  since = warning.cut_last(' ').1 else panic("it has several words")
  (before, some(after)) = result.stderr.cut_text(warning_of_late_blockages(since))
    else panic("the warning has other words")

  passages = rows.filter(row => row.contains("passed") and row[..19] >= since[..19])
  again = run_command("{options} update -", input: header + passages.join(""))
  expect again.exit_code == 0
  "{before}{after}{again.stderr}"
}

test "blockages that come after their passages were forgotten get a warning" with scenarios {
  // Two scooters, a week apart, that had each gone within the hour.
  blockages = [1, 8].map(day => "2025-01-0{day}T06:00:00Z,soo-1,blocked,scooter\n").join("")
  passages = [1, 8].map(day => "2025-01-0{day}T07:00:00Z,soo-1,passed,\n").join("")
  with_town(() => {
    _ = output_at("08:00:00", "update -", input: header + passages)
    result = run_at("08:00:00", "update -", input: header + blockages)
    expect (result.exit_code, result.stderr)
      == (0, warning_of_late_blockages("2025-01-01T06:00:00.000Z"))

    // It's mended as the warning says, and the same blockages don't bring it back.
    mended = output_at("08:00:00", "update -", input: header + passages)
    expect mended.ends_with("scooter  1.1 hours        2     2\n")
    expect output_at("08:00:00", "update -", input: header + blockages) == mended
  })
}

test "a late blockage gets the warning even if its passage was kept" with scenarios {
  stdout = """
    Closures: none

    Rechecks: none

    Addresses cut off: 1
      Saare 3

    Kinds of obstacle: 1
      kind     typically lasts  seen  cleared
      scooter  1.4 hours        1     1

    """
  with_two_depots(() => {
    write_memory("{header}2025-01-08T07:00:00Z,lai-1,passed,\n")
    expect run_at("09:00:00", "update -", "{header}2025-01-08T06:00:00Z,lai-1,blocked,scooter\n")
      == CommandResult { stdout, stderr: warning_of_late_blockages("2025-01-08T06:00:00.000Z") }
  })
}

test "a rename that comes after the new name's passages were forgotten gets a warning"
    with scenarios {
  blockage = "2025-01-01T06:00:00Z,soo-1,blocked,scooter\n"
  passages = [1, 8].map(day => "2025-01-0{day}T07:00:00Z,soo-2,passed,\n").join("")
  with_town(() => {
    _ = output_at("08:00:00", "update -", input: header + blockage)
    rename_on_map("soo-1", "soo-2")
    expect run_at("08:00:00", "update -", input: header + passages).exit_code == 0
    result = run_at("08:00:00", "rename soo-1 soo-2")
    expect (result.exit_code, result.stderr)
      == (0, warning_of_late_blockages("2025-01-01T06:00:00.000Z"))

    // Once that's heeded, it's as if the stretch had always had its new name.
    mended = output_at("08:00:00", "update -", input: header + passages)
    expect mended != result.stdout
    remove_file("town/memory.json")
    expect output_at(
      "08:00:00",
      "update -",
      input: header + blockage.replace("soo-1", "soo-2") + passages,
    ) == mended
  })
}

test "a rename warns of an old blockage under the new name" with scenarios {
  rows = "2025-01-13T08:00:00Z,vene-1,blocked,scooter\n2025-01-20T09:30:00Z,vene-2,passed,\n"
  with_street("vene-1", "lai-1", () => {
    write_memory(header + rows)
    expect run_command("--area town --now 2025-01-20T10:00:00Z rename vene-2 vene-1")
      == CommandResult {
        stdout: "Closures: none\n\nRechecks: none\n\nAddresses cut off: none\n\nKinds of obstacle: 1\n"
          + "  kind     typically lasts  seen  cleared\n  scooter  2.0 hours        1     1\n",
        stderr: warning_of_late_blockages("2025-01-13T08:00:00.000Z"),
      }
  })
}

test "putting a name back warns of the passages that the other name forgot" with scenarios {
  passages = [13, 20].map(day => "2025-01-{day}T09:30:00Z,volta-2,passed,\n")
  (on_13th, on_20th) =
    ("--area town --now 2025-01-13T10:00:00Z", "--area town --now 2025-01-20T10:00:00Z")
  with_town(() => {
    _ = output_at("08:00:00", "update -", input: csv_of(["08:00:00Z,volta-1,blocked,scooter"]))
    rename_on_map("volta-1", "volta-2")
    expect run_command("{on_13th} update -", input: header + passages[0]).exit_code == 0
    expect run_command("{on_20th} update -", input: header + passages[1]).exit_code == 0
    rename_on_map("volta-2", "volta-1")
    result = run_command("{on_20th} rename volta-2 volta-1")
    expect (result.exit_code, result.stderr)
      == (0, warning_of_late_blockages("2025-01-13T08:00:00.000Z"))

    again = header + passages.join("").replace("volta-2", "volta-1")
    expect run_command("{on_20th} update -", input: again).stdout.contains("scooter  1.6 hours")
  })
}

// A report on one of two stretches, from the first twelve days of 2025.
fn random_row(edit rng: random.Rng) -> Text {
  time = "2025-01-{(1 + rng.below(12)).zero_pad(2)}T{(8 * rng.below(3)).zero_pad(2)}:00:00Z"
  stretch = if rng.below(4) == 0 { "kopli-1" } else { "soo-1" }
  outcome = if rng.below(3) == 0 { "blocked,scooter" } else { "passed," }
  "{time},{stretch},{outcome}\n"
}

test "how reports are split among runs changes no plan, once warnings are heeded" (seed: u64)
    with scenarios {
  var rng = random.new(seed)
  batches = List.filled_by(4, _ => List.filled_by(rng.below(7), _ => random_row(edit rng)))
  with_town(() => {
    var rows = List<Text>()
    for batch in batches {
      rows.extend(batch)
      notice = next_notice()
      expect run_and_heed("--area town --now {hour(8)}", "update -", header + batch.join(""), rows)
        == notice
    }

    piecemeal = output_at("08:00:00", "plan --json")
    write_memory()
    expect output_at("08:00:00", "update - --json", input: header + rows.join("")) == piecemeal
  })
}

test "however a stretch is renamed over weeks, no lifetime changes, once warnings are heeded" (
  seed: u64,
) with scenarios {
  var rng = random.new(seed)
  names = ["soo-1", "soo-2", "soo-3"]
  with_town(() => {
    var name = names[0], now = hour(0), rows = List<Text>()
    for i in 0..8 {
      now += 12h * rng.below(10)
      options = "--area town --now {now}"
      next_name = names[rng.below(3)]
      rename_on_map(name, next_name)
      rows = rows.map(row => row.replace(name, next_name))
      name = next_name

      batch = List.filled_by(rng.below(4), _ => {
        at = now - 1h * rng.below(if rng.below(4) == 0 { 200 } else { 12 })
        "{at},{name},{if rng.below(3) == 0 { "blocked,scooter" } else { "passed," }}\n"
      })

      rows.extend(batch)
      _ = run_and_heed(options, "update -", header + batch.join(""), rows)
      for other in names {
        if other != name and (i == 7 or rng.below(4) == 0) {
          _ = run_and_heed(options, "rename {other} {name}", "", rows)
        }
      }
    }

    renamed = run_command("--area town --now {now} --json plan")
    write_memory()
    expect run_command("--area town --now {now} --json update -", input: header + rows.join(""))
      == renamed
  })
}
