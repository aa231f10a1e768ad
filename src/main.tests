// These tests run the real main on a simulated machine.
import file_details
import server/scenarios {
  CommandResult, check_all_or_nothing, check_concurrent, read_file, remove_file, run_command,
  start_command, write_file,
}
import ./scenarios/town {
  closed_stretches, command_at, csv_of, monday_csv, no_memory, output_at, refusal, rename_on_map,
  robots_header, run_at, with_round, with_street, with_town, write_memory,
}

test "without --now, a change and the plan go by the clock" with scenarios {
  with_town(() => {
    // The simulated clock is in 2027, so Monday's obstacles are long overdue for a look.
    expect run_command("--area town update monday.csv").stdout.contains("Rechecks: 3")
    expect run_command("--area town close kopli-1 --by Mari").stdout.contains("2027-03-01 09:00Z")
    expect run_command("--area town reopen kopli-1").exit_code == 0
    expect run_command("--area town reopen soo-1").exit_code == 0
    expect closed_stretches() == ["vabriku-2", "kalaranna-1"]
  })
}

test "the plan lists closures and the addresses that they cut off" with scenarios {
  with_town(() => {
    options = "--area town --now 2025-01-13T10:00:00+02:00"
    result = run_command("{options} close kalaranna-1 --by Mari --note parade")
    expect (result.exit_code, result.stderr) == (0, no_memory)
    expect result.stdout == """
      Closures: 1
        stretch      why                     since              effect                clear by now  next look
        kalaranna-1  closed by Mari: parade  2025-01-13 08:00Z  cuts off 2 addresses  -             -

      Rechecks: none

      Addresses cut off: 2
        Kalaranna 8
        Kalaranna 21

      Kinds of obstacle: none

      """
  })
}

test "rechecks are limited by --rechecks, in text and in JSON" with scenarios {
  with_town(() => {
    expect output_at("08:00:00", "update monday.csv --rechecks 1").contains("""
      Rechecks: 1
        stretch      depot       distance  route
        kalaranna-1  Telliskivi  980 m     telliskivi-1 > kopli-2 > malmi-1 > volta-1

      """)
    expect output_at("08:00:00", "plan --json -n 0")
      .contains(`"rechecks":[],"rounds":[],"cut_off":["Kalaranna 8",`)
  })
}

test "a damaged memory is reported, and left as it is" with scenarios {
  damaged = each(`{"histories":`, `{"histories":{}}`, `{"histories":{"soo-1":{}},"holds":{}}`)
  with_town(() => {
    write_file("town/memory.json", damaged)
    result = run_at("08:00:00", "update monday.csv")
    expect result.exit_code == 1 and result.stderr.contains("memory.json is damaged")
    expect read_file("town/memory.json") == damaged
  })
}

test "a run that finds no memory says so once, and otherwise acts as on an empty one"
    with scenarios {
  command = each(
    "plan",
    "plan --json",
    "update monday.csv",
    "close soo-1 --by Mari",
    "reopen soo-1",
    "dispatch idle.csv",
  )
  with_town(() => {
    write_memory()
    stdout = output_at("08:00:00", command)
    remove_file("town/memory.json")
    expect run_at("08:00:00", command) == CommandResult { stdout, stderr: no_memory }
  })
}

test "a memory that's a broken link isn't taken for an empty one" with scenarios {
  command = each("plan", "update monday.csv", "close soo-1 --by Mari", "reopen soo-1")
  with_town(() => {
    scenarios.main_host().edit_disk(disk => {
      with Fs, Disk, FileInfo, FileControl = edit disk {
        file_details.make_symlink("moved.json", "town/memory.json")
      }
    })

    expect run_at("08:00:00", command)
      == refusal(`"town/memory.json": no such file or folder`, exit_code: 2)
    expect read_file("town/moved.json") is none
  })
}

test "a missing file and a change in the future are refused" with scenarios {
  with_town(() => {
    expect run_command("--area city plan")
      == refusal(`"city/stretches.csv": no such file or folder`, exit_code: 2)
    change = each(
      "update monday.csv",
      "close soo-1 --by Mari",
      "reopen soo-1",
      "dispatch idle.csv",
      "recall R12",
    )
    expect run_command("--area town --now 2999-01-01T00:00:00Z {change}")
      == refusal("only plan can be given a --now in the future")
    expect run_command("--area town --now 2999-01-01T00:00:00Z plan").exit_code == 0
  })
}

table Concurrent | arguments: Str {
  plan           | "plan"
  monday         | "update monday.csv"
  later          | "update later.csv"
  close          | "close soo-1 --by Mari"
  reopen         | "reopen soo-1"
}

test "two commands at once act as if one ran after the other" with scenarios {
  (first, second) = (each(Concurrent.all), each(Concurrent.all))
  with_town(() => {
    check_concurrent(
      command_at("08:00:00", first.arguments),
      command_at("08:00:00", second.arguments),
    )
  })
}

test "two commands at once take turns while a closed stretch is off the map" with scenarios {
  (first, second) = (each(Concurrent.all), each(Concurrent.all))
  with_town(() => {
    _ = output_at("08:00:00", "update -", input: csv_of(["06:00:00Z,soo-1,blocked,"]))
    if each(false, true) { _ = output_at("08:00:00", "close soo-1 --by Jaan") }
    rename_on_map("soo-1", "soo-2")
    write_file("monday.csv", monday_csv.replace("soo-1", "soo-2"))
    check_concurrent(
      command_at("08:00:00", first.arguments),
      command_at("08:00:00", second.arguments),
    )
  })
}

test "whatever fails, the memory is the old one or the new one" with scenarios {
  command = each("update monday.csv", "close soo-1 --by Mari", "reopen kopli-1")
  with_town(() => {
    _ = output_at("08:00:00", "update later.csv")
    _ = output_at("08:00:00", "close kopli-1 --by Jaan")
    check_all_or_nothing(command_at("08:00:00", command), reads: [command_at("08:00:00", "plan")])
  })
}

test "if the plan can't be printed, the exit code says so and the change is kept" with scenarios {
  with_town(() => {
    update = start_command(command_at("08:00:00", "update -"))
    update.close_output()
    update.type_text(monday_csv)
    update.close_input()
    expect update.wait_for_exit(1s) == 3
    expect closed_stretches() == ["vabriku-2", "soo-1", "kalaranna-1"]
  })
}

test "two dispatches at once take turns" with scenarios {
  rival = each("R12,museum,9000", "R40,museum,9000")
  with_town(() => {
    write_memory(monday_csv)
    write_file("rival.csv", robots_header + rival)
    limit = each(1, 3)
    check_concurrent(
      command_at("09:00:00", "dispatch idle.csv -n {limit}"),
      command_at("09:00:00", "dispatch rival.csv"),
    )
  })
}

test "a round that ends while another run dispatches is ended before it or after" with scenarios {
  ending = each("recall R12", "update answers.csv", "close volta-1 --by Mari")
  with_round(() => {
    write_file("answers.csv", csv_of(["09:10:00Z,kalaranna-1,passed,"]))
    check_concurrent(command_at("09:20:00", ending), command_at("09:20:00", "dispatch idle.csv"))
  })
}

test "whatever fails, a dispatch or a recall is saved completely or not at all" with scenarios {
  with_town(() => {
    write_memory(monday_csv)
    command = each("dispatch idle.csv", "recall R12")
    if command == "recall R12" { _ = output_at("09:00:00", "dispatch idle.csv") }
    check_all_or_nothing(command_at("09:00:00", command), reads: [command_at("09:00:00", "plan")])
  })
}

test "a rename and another command at once take turns" with scenarios {
  rival = each(
    "rename vabriku-2 vabriku-3",
    "rename volta-1 volta-2",
    "close vabriku-3 --by Mari",
    "reopen vabriku-2",
    "update answers.csv",
    "dispatch rival.csv",
  )
  with_round(() => {
    rename_on_map("vabriku-2", "vabriku-3")
    rename_on_map("volta-1", "volta-2")
    expect run_at("09:05:00", "update -", csv_of(["07:00:00Z,vabriku-3,blocked,scooter"])).exit_code
      == 0
    write_file("answers.csv", csv_of(["09:10:00Z,vabriku-3,passed,"]))
    write_file("rival.csv", "{robots_header}R40,park,9000\n")
    check_concurrent(
      command_at("09:20:00", "rename vabriku-2 vabriku-3"),
      command_at("09:20:00", rival),
    )
  })
}

test "whatever fails, a rename is saved completely or not at all" with scenarios {
  with_round(() => {
    _ = output_at("09:00:00", "close vabriku-2 --by Mari")
    rename_on_map("vabriku-2", "vabriku-3")
    check_all_or_nothing(command_at("09:00:00", "rename vabriku-2 vabriku-3"), reads: [
      command_at("09:00:00", "plan"),
    ])
  })
}

test "people who close and reopen one stretch at once take turns" with scenarios {
  first = each("close soo-1 --by Mari", "reopen soo-1 --by Jaan", "reopen soo-1")
  second = each("close soo-1 --by Liis", "reopen soo-1 --by Mari")
  with_town(() => {
    _ = output_at("08:00:00", "close soo-1 --by Jaan")
    check_concurrent(command_at("08:00:00", first), command_at("08:00:00", second))
  })
}

test "one misnamed obstacle cuts addresses off for only a day before the next look" with scenarios {
  input = csv_of([
    "06:20:00Z,lai-1,blocked,scooter",
    "08:10:00Z,lai-1,blocked,roadworks",
    "08:30:00Z,lai-1,blocked,scooter",
  ])
  with_street("vene-1", "lai-1", () => {
    write_memory()
    expect run_command("--area town --now 2025-01-14T08:30:00Z update -", input: input)
      == CommandResult {
        stdout: """
          Closures: 1
            stretch  why                 since              effect              clear by now  next look
            lai-1    scooter, roadworks  2025-01-13 06:20Z  cuts off 1 address  0%            2025-01-14 08:30Z

          Rechecks: 1
            stretch  depot  distance  route
            lai-1    Hub    300 m     pikk-1 > vene-1

          Addresses cut off: 1
            Sadama 5

          Kinds of obstacle: 2
            kind       typically lasts  seen  cleared
            roadworks  14.0 days        1     0
            scooter    2.5 hours        1     0

          """,
      }
  })
}
