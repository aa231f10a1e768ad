// The options, the printed plan and the exit codes. The command's other tests are in scenarios/, by
// subject.
import server/scenarios { CommandResult, run_command, start_command, write_file }
import ./scenarios/town {
  closed_stretches, command_at, csv_of, monday_csv, no_memory, output_at, refusal, run_at,
  with_street, with_town, with_two_depots, write_memory,
}

test "without --now, a change and the plan go by the clock" with scenarios {
  with_town(() => {
    // The simulated clock is in 2027, so Monday's obstacles are long overdue for a look.
    expect run_command("--area town update monday.csv").stdout.contains("Rechecks: 3")
    expect run_command("--area town close kopli-1 --by Mari").stdout.contains("2027-03-01 09:00Z")
    expect run_command("--area town reopen kopli-1").exit_code == 0
    expect run_command("--area town reopen soo-1").exit_code == 0
    expect closed_stretches() == ["vabriku-2", "kalaranna-1"]
  })
}

test "the plan lists closures and the addresses that they cut off" with scenarios {
  with_town(() => {
    options = "--area town --now 2025-01-13T10:00:00+02:00"
    result = run_command("{options} close kalaranna-1 --by Mari --note parade")
    expect (result.exit_code, result.stderr) == (0, no_memory)
    expect result.stdout == """
      Closures: 1
        stretch      why                     since              effect                clear by now  next look
        kalaranna-1  closed by Mari: parade  2025-01-13 08:00Z  cuts off 2 addresses  -             -

      Rechecks: none

      Addresses cut off: 2
        Kalaranna 8
        Kalaranna 21

      Kinds of obstacle: none

      """
  })
}

test "rechecks are limited by --rechecks, in text and in JSON" with scenarios {
  with_town(() => {
    expect output_at("08:00:00", "update monday.csv --rechecks 1").contains("""
      Rechecks: 1
        stretch      depot       distance  route
        kalaranna-1  Telliskivi  980 m     telliskivi-1 > kopli-2 > malmi-1 > volta-1

      """)
    expect output_at("08:00:00", "plan --json -n 0")
      .contains(`"rechecks":[],"rounds":[],"cut_off":["Kalaranna 8",`)
  })
}

test "a missing file and a change in the future are refused" with scenarios {
  with_town(() => {
    expect run_command("--area city plan")
      == refusal(`"city/stretches.csv": no such file or folder`, exit_code: 2)
    change = each(
      "update monday.csv",
      "close soo-1 --by Mari",
      "reopen soo-1",
      "dispatch idle.csv",
      "recall R12",
    )
    expect run_command("--area town --now 2999-01-01T00:00:00Z {change}")
      == refusal("only plan can be given a --now in the future")
    expect run_command("--area town --now 2999-01-01T00:00:00Z plan").exit_code == 0
  })
}

test "a name can't forge a line on standard error" with scenarios {
  with_town(() => {
    expect run_at("08:00:00", "update -", csv_of(["06:00:00Z,\"a\nsidewalks: b\",passed,"]))
      == refusal(`-: the map has no stretch named a\x0asidewalks: b, on line 2`)
  })
}

test "if the plan can't be printed, the exit code says so and the change is kept" with scenarios {
  with_town(() => {
    update = start_command(command_at("08:00:00", "update -"))
    update.close_output()
    update.type_text(monday_csv)
    update.close_input()
    expect update.wait_for_exit(1s) == 3
    expect closed_stretches() == ["vabriku-2", "soo-1", "kalaranna-1"]
  })
}

test "one misnamed obstacle cuts addresses off for only a day before the next look" with scenarios {
  input = csv_of([
    "06:20:00Z,lai-1,blocked,scooter",
    "08:10:00Z,lai-1,blocked,roadworks",
    "08:30:00Z,lai-1,blocked,scooter",
  ])
  with_street("vene-1", "lai-1", () => {
    write_memory()
    expect run_command("--area town --now 2025-01-14T08:30:00Z update -", input: input)
      == CommandResult {
        stdout: """
          Closures: 1
            stretch  why                 since              effect              clear by now  next look
            lai-1    scooter, roadworks  2025-01-13 06:20Z  cuts off 1 address  0%            2025-01-14 08:30Z

          Rechecks: 1
            stretch  depot  distance  route
            lai-1    Hub    300 m     pikk-1 > vene-1

          Addresses cut off: 1
            Sadama 5

          Kinds of obstacle: 2
            kind       typically lasts  seen  cleared
            roadworks  14.0 days        1     0
            scooter    2.5 hours        1     0

          """,
      }
  })
}

test "a night's reports make a plan, and refused runs leave it for a forecast" with scenarios {
  night_csv = """
    robot,obstacle,outcome,stretch,time
    R1,Scooter,blocked,pikk-2,2025-01-13T07:00:00+02:00
    R2,scooter,blocked,aia-1,2025-01-13T06:00:00Z
    R3,SCOOTER,blocked,uus-1,2025-01-13T06:30:00Z
    R1,,blocked,vene-1,2025-01-13T08:00:00Z

    """
  input = csv_of([
    "05:00:00Z,pikk-2,passed,",
    "07:00:00Z,vene-1,passed,",
    "06:00:00Z,aia-1,blocked,scooter",
  ])
  plan = """
    Closures: 4
      stretch  why      since              effect              clear by now  next look
      pikk-2   scooter  2025-01-13 05:00Z  no way around       80%           2025-01-13 07:00Z
      aia-1    scooter  2025-01-13 06:00Z  dead end            69%           2025-01-13 08:00Z
      vene-1   unknown  2025-01-13 08:00Z  cuts off 1 address  0%            2025-01-13 20:00Z
      uus-1    scooter  2025-01-13 06:30Z  100 m detour        60%           2025-01-13 08:30Z

    Rechecks: 3
      stretch  depot  distance  route
      pikk-2   Hub    100 m     pikk-1
      uus-1    Port   0 m       at the depot
      aia-1    Hub    0 m       at the depot

    Addresses cut off: 2
      Kiriku 1
      Saare 3

    Kinds of obstacle: 2
      kind     typically lasts  seen  cleared
      scooter  2.0 hours        3     0
      unknown  24.0 hours       1     0

    """
  forecast = """
    Closures: 4
      stretch  why      since              effect              clear by now  next look
      pikk-2   scooter  2025-01-13 05:00Z  no way around       99%           2025-01-13 07:00Z
      aia-1    scooter  2025-01-13 06:00Z  dead end            99%           2025-01-13 08:00Z
      vene-1   unknown  2025-01-13 08:00Z  cuts off 1 address  99%           2025-01-13 20:00Z
      uus-1    scooter  2025-01-13 06:30Z  100 m detour        99%           2025-01-13 08:30Z

    Rechecks: 2
      stretch  depot  distance  route
      vene-1   Hub    100 m     pikk-1
      pikk-2   Hub    100 m     pikk-1

    Addresses cut off: 2
      Kiriku 1
      Saare 3

    Kinds of obstacle: 2
      kind     typically lasts  seen  cleared
      scooter  2.0 hours        3     0
      unknown  24.0 hours       1     0

    """
  with_two_depots(() => {
    write_file("night.csv", night_csv)
    expect run_at("09:00:00", "--rechecks 5 update night.csv -", input)
      == CommandResult { stdout: plan, stderr: no_memory }

    in_2099 = "--area town --now 2099-01-01T00:00:00Z"
    expect run_command("{in_2099} close pikk-1 --by Mari")
      == refusal("only plan can be given a --now in the future")
    expect run_at("09:00:00", "update gone.csv")
      == refusal(`"gone.csv": no such file or folder`, exit_code: 2)
    expect run_command("{in_2099} --rechecks 2 plan") == CommandResult { stdout: forecast }
  })
}
