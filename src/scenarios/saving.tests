// memory.json: a lost or damaged one is noticed, and every change is saved completely or not at
// all, whatever fails or runs beside it.
import file_details
import server/scenarios {
  CommandResult, check_all_or_nothing, check_concurrent, read_file, remove_file, write_file,
}
import ./town {
  command_at, csv_of, monday_csv, no_memory, output_at, refusal, rename_on_map, robots_header,
  run_at, with_round, with_town, write_memory,
}

test "a run that finds no memory says so once, and otherwise acts as on an empty one"
    with scenarios {
  command = each(
    "plan",
    "plan --json",
    "update monday.csv",
    "close soo-1 --by Mari",
    "reopen soo-1",
    "dispatch idle.csv",
  )
  with_town(() => {
    write_memory()
    stdout = output_at("08:00:00", command)
    remove_file("town/memory.json")
    expect run_at("08:00:00", command) == CommandResult { stdout, stderr: no_memory }
  })
}

test "a damaged memory is reported, and left as it is" with scenarios {
  damaged = each(`{"histories":`, `{"histories":{}}`, `{"histories":{"soo-1":{}},"holds":{}}`)
  with_town(() => {
    write_file("town/memory.json", damaged)
    result = run_at("08:00:00", each("update monday.csv", "plan"))
    expect result.exit_code == 1 and result.stderr.contains("memory.json is damaged")
    expect read_file("town/memory.json") == damaged
  })
}

test "a memory that's a broken link isn't taken for an empty one" with scenarios {
  command = each("plan", "update monday.csv", "close soo-1 --by Mari", "reopen soo-1")
  with_town(() => {
    scenarios.main_host().edit_disk(disk => {
      with Fs, Disk, FileInfo, FileControl = edit disk {
        file_details.make_symlink("moved.json", "town/memory.json")
      }
    })

    expect run_at("08:00:00", command)
      == refusal(`"town/memory.json": no such file or folder`, exit_code: 2)
    expect read_file("town/moved.json") is none
  })
}

test "whatever fails, the memory is the old one or the new one" with scenarios {
  command = each("update monday.csv", "close soo-1 --by Mari", "reopen kopli-1")
  with_town(() => {
    _ = output_at("08:00:00", "update later.csv")
    _ = output_at("08:00:00", "close kopli-1 --by Jaan")
    check_all_or_nothing(command_at("08:00:00", command), reads: [command_at("08:00:00", "plan")])
  })
}

test "whatever fails, a dispatch or a recall is saved completely or not at all" with scenarios {
  with_town(() => {
    write_memory(monday_csv)
    command = each("dispatch idle.csv", "recall R12")
    if command == "recall R12" { _ = output_at("09:00:00", "dispatch idle.csv") }
    check_all_or_nothing(command_at("09:00:00", command), reads: [command_at("09:00:00", "plan")])
  })
}

test "whatever fails, a rename is saved completely or not at all" with scenarios {
  with_round(() => {
    _ = output_at("09:00:00", "close vabriku-2 --by Mari")
    rename_on_map("vabriku-2", "vabriku-3")
    check_all_or_nothing(command_at("09:00:00", "rename vabriku-2 vabriku-3"), reads: [
      command_at("09:00:00", "plan"),
    ])
  })
}

table Concurrent | arguments: Str {
  plan           | "plan"
  monday         | "update monday.csv"
  later          | "update later.csv"
  close          | "close soo-1 --by Mari"
  reopen         | "reopen soo-1"
}

test "two commands at once act as if one ran after the other" with scenarios {
  (first, second) = (each(Concurrent.all), each(Concurrent.all))
  with_town(() => {
    check_concurrent(
      command_at("08:00:00", first.arguments),
      command_at("08:00:00", second.arguments),
    )
  })
}

test "two commands at once take turns while a closed stretch is off the map" with scenarios {
  (first, second) = (each(Concurrent.all), each(Concurrent.all))
  with_town(() => {
    _ = output_at("08:00:00", "update -", input: csv_of(["06:00:00Z,soo-1,blocked,"]))
    if each(false, true) { _ = output_at("08:00:00", "close soo-1 --by Jaan") }
    rename_on_map("soo-1", "soo-2")
    write_file("monday.csv", monday_csv.replace("soo-1", "soo-2"))
    check_concurrent(
      command_at("08:00:00", first.arguments),
      command_at("08:00:00", second.arguments),
    )
  })
}

test "people who close and reopen one stretch at once take turns" with scenarios {
  first = each("close soo-1 --by Mari", "reopen soo-1 --by Jaan", "reopen soo-1")
  second = each("close soo-1 --by Liis", "reopen soo-1 --by Mari")
  with_town(() => {
    _ = output_at("08:00:00", "close soo-1 --by Jaan")
    check_concurrent(command_at("08:00:00", first), command_at("08:00:00", second))
  })
}

test "two dispatches at once take turns" with scenarios {
  rival = each("R12,museum,9000", "R40,museum,9000")
  with_town(() => {
    write_memory(monday_csv)
    write_file("rival.csv", robots_header + rival)
    limit = each(1, 3)
    check_concurrent(
      command_at("09:00:00", "dispatch idle.csv -n {limit}"),
      command_at("09:00:00", "dispatch rival.csv"),
    )
  })
}

test "a round that ends while another run dispatches is ended before it or after" with scenarios {
  ending = each("recall R12", "update answers.csv", "close volta-1 --by Mari")
  with_round(() => {
    write_file("answers.csv", csv_of(["09:10:00Z,kalaranna-1,passed,"]))
    check_concurrent(command_at("09:20:00", ending), command_at("09:20:00", "dispatch idle.csv"))
  })
}

test "a rename and another command at once take turns" with scenarios {
  rival = each(
    "rename vabriku-2 vabriku-3",
    "rename volta-1 volta-2",
    "close vabriku-3 --by Mari",
    "reopen vabriku-2",
    "update answers.csv",
    "dispatch rival.csv",
  )
  with_round(() => {
    rename_on_map("vabriku-2", "vabriku-3")
    rename_on_map("volta-1", "volta-2")
    expect run_at("09:05:00", "update -", csv_of(["07:00:00Z,vabriku-3,blocked,scooter"])).exit_code
      == 0
    write_file("answers.csv", csv_of(["09:10:00Z,vabriku-3,passed,"]))
    write_file("rival.csv", "{robots_header}R40,park,9000\n")
    check_concurrent(
      command_at("09:20:00", "rename vabriku-2 vabriku-3"),
      command_at("09:20:00", rival),
    )
  })
}
