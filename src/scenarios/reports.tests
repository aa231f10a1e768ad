// What `update` learns from reports, which reports it refuses, and what clears a blockage.
import server/scenarios { CommandResult, read_file, run_command, start_command, wait, write_file }
import ./town {
  closed_stretches, command_at, csv_of, header, monday_csv, no_memory, output_at, refusal, run_at,
  with_street, with_town, write_memory,
}

test "closures are remembered from one run to the next" with scenarios {
  with_town(() => {
    expect not output_at("08:00:00", "plan").contains("soo-1")
    expect read_file("town/memory.json") is none

    monday = output_at("08:00:00", "update monday.csv")
    expect monday.contains("soo-1")
    expect output_at("08:00:00", "plan") == monday
    expect output_at("08:00:00", "update monday.csv -", input: monday_csv) == monday
    expect not output_at("08:00:00", "update later.csv").contains("soo-1")
  })
}

test "an update learns from every file, in any order" with scenarios {
  files = each("blockages.csv passages.csv -", "- passages.csv blockages.csv")
  with_town(() => {
    write_file("blockages.csv", csv_of(["06:00:00Z,soo-1,blocked,", "06:00:00Z,kopli-1,blocked,"]))
    write_file("passages.csv", csv_of(["05:00:00Z,soo-1,passed,", "07:00:00Z,kopli-1,passed,"]))
    _ = output_at("08:00:00", "update {files}", input: csv_of(["06:00:00Z,volta-1,blocked,"]))
    expect closed_stretches() == ["soo-1", "volta-1"]
  })
}

test "a reopening that's dated by --now clears only older blockages" with scenarios {
  // Monday's snowbank on soo-1 was reported at 07:15Z.
  (time, is_cleared) = each(("07:14:59", false), ("07:15:00", false), ("07:15:01", true))
  commands = [command_at("08:00:00", "update monday.csv"), command_at(time, "reopen soo-1")]
  with_town(() => {
    for command in each(commands.map(text => text), commands.reversed()) {
      expect run_command(command).exit_code == 0
    }

    expect closed_stretches().has("soo-1") == not is_cleared
  })
}

test "good news from a leap second doesn't override a blockage from just after it" with scenarios {
  leap = "2024-12-31T23:59:60.9Z"
  with_town(() => {
    write_file("leap.csv", "{header}{leap},soo-1,passed,\n")
    _ = output_at("08:00:00", "update -", input: "{header}2025-01-01T00:00:00.2Z,soo-1,blocked,\n")
    command =
      each(command_at("08:00:00", "update leap.csv"), "--area town --now {leap} reopen soo-1")
    expect run_command(command).exit_code == 0
    expect closed_stretches() == ["soo-1"]
  })
}

test "a report is taken if it was made while the run waited for it" with scenarios {
  with_town(() => {
    update = start_command("--area town update -")
    wait(10m)
    update.type_text("{header}2027-03-01T09:05:00Z,soo-1,blocked,\n")
    update.close_input()
    expect update.wait_for_exit(1s) == 0
    expect closed_stretches() == ["soo-1"]
  })
}

test "one bad row means that nothing is saved" with scenarios {
  with_town(() => {
    write_file("bad.csv", "{header}2025-01-13T09:50:00+02:00,nowhere,passed,\n")
    expect run_at("08:00:00", "update monday.csv bad.csv")
      == refusal("bad.csv: the map has no stretch named nowhere, on line 2")
    expect read_file("town/memory.json") is none
  })
}

test "a report from a clock that was reset is refused, with its batch" with scenarios {
  rows = "2025-01-13T08:00:00Z,lai-1,blocked,scooter\n1970-01-01T00:03:00Z,lai-1,blocked,scooter\n"
  with_street("pikk-2", "lai-1", () => {
    expect run_at("09:00:00", "update -", input: header + rows)
      == refusal("-: 1970-01-01T00:03:00.000Z is before 2020, on line 3")
    expect read_file("town/memory.json") is none
  })
}

test "an area can begin with a report from the first moment of 2020" with scenarios {
  input = "{header}2020-01-01T02:00:00+02:00,pikk-2,blocked,snowbank\n"
  stdout = """
    Closures: 1
      stretch  why       since              effect              clear by now  next look
      pikk-2   snowbank  2020-01-01 00:00Z  cuts off 1 address  0%            2020-01-02 00:00Z

    Rechecks: none

    Addresses cut off: 1
      Sadama 5

    Kinds of obstacle: 1
      kind      typically lasts  seen  cleared
      snowbank  3.0 days         1     0

    """
  with_street("pikk-2", "lai-1", () => {
    expect run_command("--area town --now 2020-01-01T01:00:00Z update -", input: input)
      == CommandResult { stdout, stderr: no_memory }
  })
}

test "--now and what's saved may be dated before 2020" with scenarios {
  with_town(() => {
    write_memory("{header}1970-01-13T06:00:00Z,soo-1,blocked,scooter\n")
    expect output_at("08:00:00", "update -", input: header)
      .contains("soo-1    scooter  1970-01-13 06:00Z")
    command = each("plan", "close soo-1 --by Mari", "reopen soo-1")
    expect run_command("--area town --now 1971-01-01T00:00:00Z {command}").exit_code == 0
    expect closed_stretches().is_empty() == (command == "reopen soo-1")
  })
}
