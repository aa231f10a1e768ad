// Closures and reports that were saved while the computer's clock was fast, and those that only
// seem so because another run has just saved them.
import sim
import server/scenarios { CommandResult, run_command, start_command, wait }
import ./town {
  by_mari, closed_stretches, command_at, csv_of, far_future, header, output_at, rename_on_map,
  run_at, with_street, with_town, write_memory,
}

fn warning_of_future_passages(stretch: Str) -> Text {
  "sidewalks: {stretch} has a new blockage, so its passages and reopenings that are dated later "
    + "than this computer's clock are forgotten\n"
}

test "a closure that's later than the clock can be reopened, even off the map" with scenarios {
  with_town(() => {
    write_memory(holds: [("soo-1", by_mari(far_future))])
    expect output_at("08:00:00", "reopen kopli-1").contains("closed by Mari")
    if each(false, true) { rename_on_map("soo-1", "soo-2") }
    command = each(command_at("08:00:00", "reopen soo-1"), "--area town reopen soo-1")
    expect run_command(command).exit_code == 0
    expect closed_stretches() == []
  })
}

test "a closure that's made while a reopening is underway isn't from the future" with scenarios {
  operation = each(1..=40)
  with_town(() => {
    write_memory(holds: [("soo-1", by_mari(Clock.now()))])
    (reopening, closing) = sim.pause_at_file_operation(
      operation,
      1m,
      () => run_at("08:00:00", "reopen soo-1"),
      _ => {
        wait(1s)
        write_memory(holds: [("soo-1", by_mari(Clock.now()))])
      },
    )

    if operation == 40 { expect closing is none }  // So no operation was left out.
    expect reopening.exit_code == 1 and reopening.stderr.contains("later than that")
  })
}

test "a blockage that's later than the clock outlasts a reopening" with scenarios {
  with_town(() => {
    write_memory("{header}2999-01-13T06:00:00Z,soo-1,blocked,scooter\n")
    expect run_command("--area town reopen soo-1").exit_code == 0
    expect closed_stretches() == ["soo-1"]
  })
}

test "a new blockage isn't hidden by a passage from the future" with scenarios {
  input = csv_of(["08:50:00Z,lai-1,blocked,scooter"])
  stdout = """
    Closures: 1
      stretch  why      since              effect              clear by now  next look
      lai-1    scooter  2025-01-13 08:50Z  cuts off 1 address  0%            2025-01-13 09:50Z

    Rechecks: none

    Addresses cut off: 1
      Sadama 5

    Kinds of obstacle: 1
      kind     typically lasts  seen  cleared
      scooter  2.0 hours        1     0

    """
  with_street("vene-1", "lai-1", () => {
    write_memory("{header}{far_future},lai-1,passed,\n")
    expect run_at("09:00:00", "update -", input)
      == CommandResult { stdout, stderr: warning_of_future_passages("lai-1") }
    expect output_at("09:00:00", "update -", input) == stdout
  })
}

test "a passage from the future is believed once the clock reaches it, whatever --now says"
    with scenarios {
  has_come = each(false, true)
  with_town(() => {
    write_memory("{header}{Clock.now() + 1h},soo-1,passed,\n")
    wait(if has_come { 1h } else { 59m })
    result = run_at("09:00:00", "update -", csv_of(["08:50:00Z,soo-1,blocked,snowbank"]))
    expect result.stderr == if has_come { "" } else { warning_of_future_passages("soo-1") }
    expect closed_stretches().has("soo-1") == not has_come
  })
}

test "a reopening that's saved while an update waits isn't from the future" with scenarios {
  with_town(() => {
    _ = output_at("08:00:00", "update later.csv")
    update = start_command("--area town update -")
    wait(10m)
    expect run_command("--area town reopen soo-1").exit_code == 0
    update.type_text("{header}{Clock.now() - 5m},soo-1,blocked,snowbank\n")
    update.close_input()
    expect (update.wait_for_exit(1s), update.stderr()) == (0, "")
    expect closed_stretches() == []
  })
}
