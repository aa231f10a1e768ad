// Closed stretches that have left the map. A person's closure holds back the plan, and a blockage
// only gets a warning.
import server/scenarios { CommandResult, read_file, remove_file, run_command }
import ../samples { hour }
import ./town {
  by_mari, closed_stretches, csv_of, header, held_back, no_memory, output_at, refusal,
  rename_on_map, run_at, warning_of_blockage, with_round, with_street, with_town, write_memory,
}

test "there's no plan, update or dispatch while a person's closure is off the map" with scenarios {
  // Monday's reports name soo-1, so they have a bad row too.
  stretch = each("volta-1", "soo-1")
  command = each(
    "plan",
    "plan --json",
    "update later.csv",
    "update monday.csv",
    "update gone.csv",
    "dispatch idle.csv",
    "dispatch later.csv",
    "dispatch gone.csv",
  )
  with_town(() => {
    _ = output_at("08:00:00", "update monday.csv")
    plan = output_at("08:00:00", "close {stretch} --by Mari")
    saved = read_file("town/memory.json")
    rename_on_map(stretch, "uus-1")
    expect run_at("08:00:00", command) == held_back([("Mari", stretch)])
    expect read_file("town/memory.json") == saved

    rename_on_map("uus-1", stretch)
    expect output_at("08:00:00", "plan") == plan
  })
}

test "a saved closure that's off the map holds back the plan until it's reopened" with scenarios {
  with_street("vene-1", "lai-1", () => {
    write_memory(csv_of(["06:00:00Z,lai-1,blocked,scooter"]), holds: [("pikk-2", by_mari(hour(7)))])
    expect run_at("09:00:00", "--json plan") == held_back([("Mari", "pikk-2")])
    expect run_at("09:00:00", "update -", input: csv_of(["08:30:00Z,pikk-1,blocked,snowbank"]))
      == held_back([("Mari", "pikk-2")])
    expect run_at("09:00:00", "close vene-1 --by Jaan")
      == held_back([("Mari", "pikk-2")], exit_code: 0)
    expect run_at("09:00:00", "reopen pikk-2") == CommandResult {
      stdout: """
        Closures: 2
          stretch  why             since              effect              clear by now  next look
          vene-1   closed by Jaan  2025-01-13 09:00Z  cuts off 1 address  -             -
          lai-1    scooter         2025-01-13 06:00Z  out of reach        69%           2025-01-13 08:00Z

        Rechecks: none

        Addresses cut off: 1
          Sadama 5

        Kinds of obstacle: 1
          kind     typically lasts  seen  cleared
          scooter  2.0 hours        1     0

        """,
    }
  })
}

test "a closure moves to a new name by closing that and reopening the old one" with scenarios {
  with_town(() => {
    _ = output_at("08:00:00", "close volta-1 --by Mari")
    _ = output_at("08:00:00", "close soo-1 --by Jaan")
    rename_on_map("volta-1", "volta-2")
    rename_on_map("soo-1", "soo-2")
    expect run_at("08:00:00", "close volta-2 --by Mari")
      == held_back([("Mari", "volta-1"), ("Jaan", "soo-1")], exit_code: 0)
    expect run_at("08:00:00", "reopen volta-1 --json")
      == held_back([("Jaan", "soo-1")], exit_code: 0)
    expect run_at("08:00:00", "close soo-1 --by Jaan")
      == refusal("the map has no stretch named soo-1")
    expect output_at("08:00:00", "reopen soo-1").starts_with("Closures: 1")
    expect closed_stretches() == ["volta-2"]
  })
}

test "closures that are off the map name each person, and are lifted one at a time" with scenarios {
  with_town(() => {
    for by in ["Mari", "Jaan"] { _ = output_at("08:00:00", "close volta-1 --by {by}") }
    rename_on_map("volta-1", "volta-2")
    expect run_at("08:00:00", "plan") == held_back([("Jaan", "volta-1"), ("Mari", "volta-1")])
    expect run_at("08:00:00", "reopen volta-1 --by Jaan")
      == held_back([("Mari", "volta-1")], exit_code: 0)
    expect output_at("08:00:00", "reopen volta-1 --by Mari").starts_with("Closures: none")
  })
}

test "a recall is saved even when the plan is held back" with scenarios {
  with_round(() => {
    _ = output_at("09:01:00", "close soo-1 --by Mari")
    rename_on_map("soo-1", "soo-2")
    expect run_at("09:02:00", "recall R07") == refusal("R07 has no round out")
    expect run_at("09:02:00", "recall R12") == held_back([("Mari", "soo-1")], exit_code: 0)
    rename_on_map("soo-2", "soo-1")
    expect not output_at("09:03:00", "plan").contains("Rounds")
  })
}

test "a blockage that's off the map gets a warning until it's reopened" with scenarios {
  nothing_closed = "Closures: none\n\nRechecks: none\n\nAddresses cut off: none\n\n"
    + "Kinds of obstacle: 1\n  kind     typically lasts  seen  cleared\n"
  with_street("pikk-2", "uus-1", () => {
    write_memory(csv_of(["06:00:00Z,lai-1,blocked,scooter"]))
    expect run_at("09:00:00", "plan") == CommandResult {
      stdout: nothing_closed + "  scooter  2.0 hours        1     0\n",
      stderr: warning_of_blockage("lai-1"),
    }

    expect run_at("09:00:00", "reopen lai-1")
      == CommandResult { stdout: nothing_closed + "  scooter  1.8 hours        1     1\n" }
    expect run_at("09:00:00", "reopen lai-1") == refusal("the map has no stretch named lai-1")
  })
}

test "a rename ends the warning of a blockage that's off the map, and keeps it" with scenarios {
  with_town(() => {
    plan = output_at("08:00:00", "update monday.csv")
    rename_on_map("soo-1", "soo-2")
    expect run_at("08:00:00", "plan").stderr == warning_of_blockage("soo-1")
    expect output_at("08:00:00", "rename soo-1 soo-2") == plan.replace("soo-1", "soo-2")
  })
}

table Listed | id: Str {
  soo        | "soo-1"
  kopli      | "kopli-1"
  volta      | "volta-1"
}

type Step =
  | toggle(Listed)  // rename it, or put its name back, and then plan
  | lose_memory     // delete memory.json, and then plan
  | block(Listed)
  | pass(Listed)
  | close(Listed)
  | reopen(Listed)
  | rename(Listed, Listed)
  | plan

// The rules for closures that go missing, if each step comes later than the last.
type Model {
  missing: Set<Listed> = Set(),
  held: Set<Listed> = Set(),
  news: List<(Listed, Bool)> = [],  // each report or reopening in turn, and whether it's a blockage
}

fn Model.is_blocked(self, one: Listed) -> Bool {
  @news.last_where(each => each.0 == one) is some((_, true))
}

// Returns the exit code, whether a plan is printed, and the lines on standard error in any order.
fn Model.run(edit self, step: Step) -> (u8, Bool, Text) {
  is_word = step is :close(_) | :reopen(_) | :rename(_, _)
  if not is_word and @held.has_any(@missing) { return (1, false, @complaint()) }

  is_known = match step {
    :block(one) | :pass(one) | :close(one) => not @missing.has(one)
    :reopen(one) => not @missing.has(one) or @held.has(one) or @is_blocked(one)
    :rename(_, to) => not @missing.has(to)
    :toggle(_) | :lose_memory | :plan => true
  }

  match step {
    :block(one) | :pass(one) if not is_known => {
      return (1, false, refusal("-: the map has no stretch named {one.id}, on line 2").stderr)
    }
    :rename(from, _) if not @missing.has(from) => {
      return (1, false, refusal("{from.id} is still on the map").stderr)
    }
    :close(one) | :reopen(one) | :rename(_, one) if not is_known => {
      return (1, false, refusal("the map has no stretch named {one.id}").stderr)
    }
    :rename(from, _) if not @held.has(from) and not @news.any(each => each.0 == from) => {
      return (1, false, refusal("nothing is remembered under {from.id}").stderr)
    }
    :rename(from, to) => {
      @held = Set.of(@held.map(one => if one == from { to } else { one }))
      for edit each in @news {
        if each.0 == from { each.0 = to }
      }
    }
    :block(one) => @news.push((one, true))
    :pass(one) => @news.push((one, false))
    :close(one) => @held.add(one)
    :reopen(one) => {
      @held.retain(other => other != one)
      @news.push((one, false))
    }
    :toggle(_) | :lose_memory | :plan => {}
  }

  if @held.has_any(@missing) { return (0, false, @complaint()) }
  (
    0,
    true,
    @missing.filter(one => @is_blocked(one)).map(one => warning_of_blockage(one.id)).join(""),
  )
}

fn Model.complaint(self) -> Text {
  held_back(@held.intersection(@missing).map(one => ("Mari", one.id))).stderr
}

fn Step.run(self, now: Moment, format: Str) -> CommandResult {
  (command, row) = match self {
    :block(one) => ("update -", "{now},{one.id},blocked,ice\n")
    :pass(one) => ("update -", "{now},{one.id},passed,\n")
    :close(one) => ("close {one.id} --by Mari", "")
    :reopen(one) => ("reopen {one.id}", "")
    :rename(from, to) => ("rename {from.id} {to.id}", "")
    :toggle(_) | :lose_memory | :plan => ("plan", "")
  }

  run_command("--area town --now {now} {format} {command}", input: header + row)
}

test "no closure goes missing unannounced" (steps: List<Step>, is_json: Bool) with scenarios {
  with_town(() => {
    var model = Model {}

    // Whatever came before, reopening what's missing gets back to a plan with no warning.
    way_back = Listed.all.map(one => Step.reopen(one))
    for i, step in steps + way_back {
      if step is :toggle(one) {
        if model.missing.has(one) {
          rename_on_map("new-{one.name}", one.id)
          model.missing.retain(other => other != one)
        } else {
          rename_on_map(one.id, "new-{one.name}")
          model.missing.add(one)
        }
      }

      if step is :lose_memory and read_file("town/memory.json") is not none {
        remove_file("town/memory.json")
        model = Model { missing: model.missing }
      }

      saved = read_file("town/memory.json")
      (exit_code, has_plan, lines) = model.run(step)
      stderr = if exit_code == 0 and saved is none { no_memory + lines } else { lines }
      result = step.run(hour(0) + 1m * i, if is_json { "--json" } else { "" })
      expect (result.exit_code, not result.stdout.is_empty()) == (exit_code, has_plan)
      expect result.stderr.lines().sorted() == stderr.lines().sorted()
      if exit_code != 0 { expect read_file("town/memory.json") == saved }
    }

    expect output_at("08:00:00", "plan").starts_with("Closures: none")
  })
}
