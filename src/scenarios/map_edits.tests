// Runs that are underway while the map is edited or a stretch is renamed.
import json
import sim
import server/scenarios { CommandResult, read_file, start_command, wait, write_file }
import ../memory { Memory }
import ./town {
  command_at, csv_of, idle_csv, monday_csv, output_at, refusal, rename_on_map, robots_header,
  run_at, stretches_csv, with_town, write_memory,
}

fn map_changed(stretch: Str) -> CommandResult {
  refusal("{stretch} changed on the map during this run, so nothing was saved. Run it again")
}

test "a run that waits for its input through a rename is refused" with scenarios {
  (command, input) = each(
    ("dispatch -", copy idle_csv),
    ("update -", csv_of(["08:55:00Z,volta-1,blocked,roadworks"])),
  )
  with_town(() => {
    write_memory(monday_csv)
    _ = output_at("09:00:00", "update -", csv_of(["08:50:00Z,volta-1,blocked,snowbank"]))
    waiting = start_command(command_at("09:00:00", command))
    wait(1m)
    rename_on_map("volta-1", "volta-2")
    _ = output_at("09:00:00", "rename volta-1 volta-2")
    saved = read_file("town/memory.json")

    waiting.type_text(input)
    waiting.close_input()
    exit_code = waiting.wait_for_exit(1s)
    expect not waiting.stdout().contains("volta-1")
    expect read_file("town/memory.json") == saved
    expect exit_code == 1 and waiting.stderr() == map_changed("volta-1").stderr
  })
}

test "a waiting run goes by the map that it began with, if that still has the right names"
    with scenarios {
  (edited, is_taken) = each(
    (stretches_csv.replace(",420", ",9000"), true),
    ("{stretches_csv}uus-1,depot,harbor,10\n", true),
    (stretches_csv.replace("volta-1", "volta-2"), false),
    (
      stretches_csv
        .replace("volta-1", "?")
        .replace("kalaranna-1", "volta-1")
        .replace("?", "kalaranna-1"),
      false,
    ),
  )
  with_town(() => {
    write_memory(monday_csv)
    waiting = start_command(command_at("09:00:00", "dispatch -"))
    wait(1m)
    write_file("town/stretches.csv", edited)
    waiting.type_text(idle_csv)
    waiting.close_input()
    expect waiting.wait_for_exit(1s) == if is_taken { 0 } else { 1 }
    expect waiting.stdout().contains("R12    Telliskivi  1960 m") == is_taken
    expect waiting.stderr() == if is_taken { "" } else { map_changed("volta-1").stderr }
  })
}

fn rename_volta() -> CommandResult {
  rename_on_map("volta-1", "volta-2")
  run_at("09:00:00", "rename volta-1 volta-2")
}

// What a run and a rename of volta-1 come to: the run's answer, the rename's, and what's saved.
fn outcome_of(run: CommandResult, renaming: CommandResult) -> (Int, Text, Int, Memory) {
  saved = read_file("town/memory.json") else panic("the town has a memory")
  (run.exit_code, run.stdout, renaming.exit_code, json.decode_saved<Memory>(saved))
}

fn start_over(memory_json: Str) {
  write_file("town/stretches.csv", stretches_csv)
  write_file("town/memory.json", memory_json)
}

test "a run that overlaps a rename acts as if before it or after it, or else is refused"
    with scenarios {
  set_time_limit(120s)
  command = each(
    "plan",
    "update snow.csv",
    "update later.csv",
    "dispatch idle.csv",
    "close volta-1 --by Mari",
    "close kopli-1 --by Mari",
    "reopen volta-1",
    "recall R07",
    "rename uus-1 volta-1",
  )
  with_town(() => {
    write_memory(monday_csv.replace("soo-1", "uus-1"))
    write_file("snow.csv", csv_of(["08:55:00Z,volta-1,blocked,snowbank"]))
    setup = csv_of(["08:50:00Z,volta-1,blocked,snowbank"])
    expect run_at("09:00:00", "update -", setup).exit_code == 0
    expect run_at("09:00:00", "dispatch -", "{robots_header}R07,station,710\n").stdout
      .contains("R07")
    saved = read_file("town/memory.json") else panic("it was just saved")

    before = outcome_of(run_at("09:00:00", command), rename_volta())
    start_over(saved)
    renaming = rename_volta()
    refused = outcome_of(CommandResult { exit_code: 1 }, renaming)
    after = outcome_of(run_at("09:00:00", command), renaming)

    for operation in 1..1000 {
      start_over(saved)
      (run, overlapping) = sim.pause_at_file_operation(
        operation,
        2s,  // A run that has the lock goes on after this, and a minute would time out its read.
        () => run_at("09:00:00", command),
        _ => rename_volta(),
      )

      expect [before, after, refused].has(outcome_of(run, overlapping else return))
    }

    panic("the run has more file operations than were tried")
  })
}
