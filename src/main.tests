// The options, the printed plan and the exit codes. The command's other tests are in scenarios/, by
// subject.
import server/scenarios { CommandResult, run_command, start_command }
import ./scenarios/town {
  closed_stretches, command_at, csv_of, monday_csv, no_memory, output_at, refusal, with_street,
  with_town, write_memory,
}

test "without --now, a change and the plan go by the clock" with scenarios {
  with_town(() => {
    // The simulated clock is in 2027, so Monday's obstacles are long overdue for a look.
    expect run_command("--area town update monday.csv").stdout.contains("Rechecks: 3")
    expect run_command("--area town close kopli-1 --by Mari").stdout.contains("2027-03-01 09:00Z")
    expect run_command("--area town reopen kopli-1").exit_code == 0
    expect run_command("--area town reopen soo-1").exit_code == 0
    expect closed_stretches() == ["vabriku-2", "kalaranna-1"]
  })
}

test "the plan lists closures and the addresses that they cut off" with scenarios {
  with_town(() => {
    options = "--area town --now 2025-01-13T10:00:00+02:00"
    result = run_command("{options} close kalaranna-1 --by Mari --note parade")
    expect (result.exit_code, result.stderr) == (0, no_memory)
    expect result.stdout == """
      Closures: 1
        stretch      why                     since              effect                clear by now  next look
        kalaranna-1  closed by Mari: parade  2025-01-13 08:00Z  cuts off 2 addresses  -             -

      Rechecks: none

      Addresses cut off: 2
        Kalaranna 8
        Kalaranna 21

      Kinds of obstacle: none

      """
  })
}

test "rechecks are limited by --rechecks, in text and in JSON" with scenarios {
  with_town(() => {
    expect output_at("08:00:00", "update monday.csv --rechecks 1").contains("""
      Rechecks: 1
        stretch      depot       distance  route
        kalaranna-1  Telliskivi  980 m     telliskivi-1 > kopli-2 > malmi-1 > volta-1

      """)
    expect output_at("08:00:00", "plan --json -n 0")
      .contains(`"rechecks":[],"rounds":[],"cut_off":["Kalaranna 8",`)
  })
}

test "a missing file and a change in the future are refused" with scenarios {
  with_town(() => {
    expect run_command("--area city plan")
      == refusal(`"city/stretches.csv": no such file or folder`, exit_code: 2)
    change = each(
      "update monday.csv",
      "close soo-1 --by Mari",
      "reopen soo-1",
      "dispatch idle.csv",
      "recall R12",
    )
    expect run_command("--area town --now 2999-01-01T00:00:00Z {change}")
      == refusal("only plan can be given a --now in the future")
    expect run_command("--area town --now 2999-01-01T00:00:00Z plan").exit_code == 0
  })
}

test "if the plan can't be printed, the exit code says so and the change is kept" with scenarios {
  with_town(() => {
    update = start_command(command_at("08:00:00", "update -"))
    update.close_output()
    update.type_text(monday_csv)
    update.close_input()
    expect update.wait_for_exit(1s) == 3
    expect closed_stretches() == ["vabriku-2", "soo-1", "kalaranna-1"]
  })
}

test "one misnamed obstacle cuts addresses off for only a day before the next look" with scenarios {
  input = csv_of([
    "06:20:00Z,lai-1,blocked,scooter",
    "08:10:00Z,lai-1,blocked,roadworks",
    "08:30:00Z,lai-1,blocked,scooter",
  ])
  with_street("vene-1", "lai-1", () => {
    write_memory()
    expect run_command("--area town --now 2025-01-14T08:30:00Z update -", input: input)
      == CommandResult {
        stdout: """
          Closures: 1
            stretch  why                 since              effect              clear by now  next look
            lai-1    scooter, roadworks  2025-01-13 06:20Z  cuts off 1 address  0%            2025-01-14 08:30Z

          Rechecks: 1
            stretch  depot  distance  route
            lai-1    Hub    300 m     pikk-1 > vene-1

          Addresses cut off: 1
            Sadama 5

          Kinds of obstacle: 2
            kind       typically lasts  seen  cleared
            roadworks  14.0 days        1     0
            scooter    2.5 hours        1     0

          """,
      }
  })
}
