// What `rename` carries over to a stretch's new name, and when it's refused.
import random
import server/scenarios { read_file, run_command, write_file }
import ../samples { hour }
import ./town {
  csv_of, held_back, output_at, random_command, refusal, rename_on_map, robots_header, run_at,
  with_round, with_two_depots,
}

// A memory in today's form. R12 is on its way to vene-0 until 09:19, and R40 to vene-1.
const two_rounds_json: Str = embed "two_rounds.json"

// Mari closed valgevase-1 and R12 set out, and then four stretches got new names on the map.
fn with_new_names(scene: fn()) {
  with_round(() => {
    _ = output_at("08:30:00", "close valgevase-1 --by Mari --note 'street fair'")
    rename_on_map("kopli-1", "kopli-3")
    rename_on_map("valgevase-1", "valgevase-2")
    rename_on_map("volta-1", "volta-2")
    rename_on_map("kalaranna-1", "sadama-1")
    scene()
  })
}

test "a rename that's refused names the stretch at fault, and saves nothing" with scenarios {
  (time, names, message) = each(
    ("2025-01-13T09:05:00Z", "kalaranna-1 sadama-9", "the map has no stretch named sadama-9"),
    ("2025-01-13T09:05:00Z", "kopli-1 kopli-1", "the map has no stretch named kopli-1"),
    ("2025-01-13T09:05:00Z", "soo-1 sadama-1", "soo-1 is still on the map"),
    ("2025-01-13T09:05:00Z", "soo-1 soo-1", "soo-1 is still on the map"),
    ("2025-01-13T09:05:00Z", "uus-1 sadama-1", "nothing is remembered under uus-1"),
    ("2025-01-13T10:10:00Z", "volta-1 volta-2", "nothing is remembered under volta-1"),
    ("2999-01-13T09:05:00Z", "kopli-1 kopli-3", "only plan can be given a --now in the future"),
  )
  with_new_names(() => {
    saved = read_file("town/memory.json")
    expect run_command("--area town --now {time} rename {names}") == refusal(message)
    expect read_file("town/memory.json") == saved
  })
}

// R12 is still on its way to vabriku-2, and R40 has been sent to try it as vabriku-3.
test "a rename doesn't leave two robots on their way to one stretch" with scenarios {
  with_round(() => {
    rename_on_map("vabriku-2", "vabriku-3")
    expect run_at("09:05:00", "update -", csv_of(["07:00:00Z,vabriku-3,blocked,scooter"])).exit_code
      == 0
    expect run_at("09:06:00", "dispatch -", "{robots_header}R40,park,9000\n").stdout
      .contains("try vabriku-3")
    saved = read_file("town/memory.json")
    expect run_at("09:07:00", "rename vabriku-2 vabriku-3")
      == refusal("vabriku-3 would be a stop for both R12 and R40. Recall one of them first")
    expect read_file("town/memory.json") == saved

    expect run_at("09:08:00", "recall {each("R12", "R40")}").exit_code == 0
    expect output_at("09:09:00", "rename vabriku-2 vabriku-3").count("try vabriku-3") == 1
  })
}

test "a rename that two rounds are in the way of is taken once one is over" with scenarios {
  stdout = """
    Closures: 2
      stretch  why                                       since              effect              clear by now  next look
      vene-1   scooter                                   2025-01-13 06:00Z  cuts off 1 address  63%           2025-01-13 07:34Z
      uus-1    closed by Jaan: gas leak; closed by Mari  2025-01-13 07:30Z  100 m detour        -             -

    Rechecks: none

    Rounds: 1
      robot  depot  distance  until              route
      R40    Hub    200 m     2025-01-13 09:29Z  pikk-1 > try vene-1 > pikk-1

    Addresses cut off: 2
      Kiriku 1
      Saare 3

    Kinds of obstacle: 1
      kind     typically lasts  seen  cleared
      scooter  2.2 hours        1     0

    """
  with_two_depots(() => {
    write_file("town/memory.json", two_rounds_json)
    expect run_at("09:00:00", "rename vene-0 vene-1")
      == refusal("vene-1 would be a stop for both R12 and R40. Recall one of them first")
    expect output_at("09:19:00", "rename vene-0 vene-1") == stdout
  })
}

test "renames in turn bring back the closures, and the round's route" with scenarios {
  route = "telliskivi-1 > kopli-2 > malmi-1 > volta-2 > try sadama-1 > volta-2 > try vabriku-2 > "
    + "malmi-1 > kopli-2 > telliskivi-1"
  with_new_names(() => {
    expect run_at("09:05:00", "rename kalaranna-1 sadama-1")
      == held_back([("Mari", "valgevase-1")], exit_code: 0)
    printed = output_at("09:06:00", "rename valgevase-1 valgevase-2")
    expect printed == """
      Closures: 4
        stretch      why                          since              effect                clear by now  next look
        vabriku-2    scooter                      2025-01-13 06:40Z  570 m detour          76%           2025-01-13 08:01Z
        valgevase-2  closed by Mari: street fair  2025-01-13 08:30Z  cuts off 1 address    -             -
        soo-1        snowbank                     2025-01-13 07:15Z  cuts off 1 address    0%            2025-01-14 07:15Z
        sadama-1     scooter                      2025-01-13 06:20Z  cuts off 2 addresses  80%           2025-01-13 07:01Z

      Rechecks: none

      Rounds: 1
        robot  depot       distance  until              route
        R12    Telliskivi  1960 m    2025-01-13 10:10Z  call back: volta-1

      Addresses cut off: 3
        Soo 34
        Kalaranna 8
        Kalaranna 21

      Kinds of obstacle: 2
        kind      typically lasts  seen  cleared
        scooter   1.4 hours        3     1
        snowbank  3.0 days         1     0

      """
    expect output_at("09:07:00", "rename volta-1 volta-2")
      == printed.replace("call back: volta-1", route)
    expect run_at("09:08:00", "rename kalaranna-1 kopli-3")
      == refusal("nothing is remembered under kalaranna-1")
  })
}

test "reports under the new names carry on from those under the old" with scenarios {
  expected = [
    `{"closures":[{"stretch":"vabriku-2","effect":{"detour":570},`,
    `"robots":{"obstacles":["scooter"],"since":"2025-01-13T06:40:00.000Z",`,
    `"chance_clear":0.7718865169320631,"next_look":"2025-01-13T08:01:00.000Z"}},`,
    `{"stretch":"valgevase-2","effect":{"cuts_off":1},"person":{"by":"Mari",`,
    `"at":"2025-01-13T08:30:00.000Z","note":"street fair"}},{"stretch":"soo-1",`,
    `"effect":{"cuts_off":1},"robots":{"obstacles":["snowbank"],`,
    `"since":"2025-01-13T07:15:00.000Z","chance_clear":0.0006958888582604406,`,
    `"next_look":"2025-01-14T07:15:00.000Z"}},{"stretch":"sadama-1","effect":{"cuts_off":2},`,
    `"robots":{"obstacles":["scooter"],"since":"2025-01-13T06:20:00.000Z",`,
    `"chance_clear":0.8131940094527647,"next_look":"2025-01-13T07:01:00.000Z"}}],"rechecks":[],`,
    `"rounds":[{"robot":"R12","depot":"Telliskivi","meters":1960,`,
    `"until":"2025-01-13T10:10:00.000Z","stops":[{"stretch":"sadama-1","junction":"museum",`,
    `"route":["telliskivi-1","kopli-2","malmi-1","volta-2"]},{"stretch":"vabriku-2",`,
    `"junction":"park","route":["volta-2"]}],"home":["malmi-1","kopli-2","telliskivi-1"],`,
    `"call_back":[]}],"cut_off":["Soo 34","Kalaranna 8","Kalaranna 21"],`,
    `"obstacles":[{"kind":"scooter","typical_minutes":81,"seen":3,"cleared":1},`,
    `{"kind":"snowbank","typical_minutes":4320,"seen":1,"cleared":0}]}`,
  ]
  with_new_names(() => {
    for names in ["kalaranna-1 sadama-1", "valgevase-1 valgevase-2", "volta-1 volta-2"] {
      expect run_at("09:05:00", "rename {names}").exit_code == 0
    }

    expect output_at("09:09:00", "--json rename kopli-1 kopli-3") == "{expected.join("")}\n"
    expect run_at("09:25:00", "update -", csv_of(["09:20:00Z,kalaranna-1,passed,"]))
      == refusal("-: the map has no stretch named kalaranna-1, on line 2")

    reports = csv_of(["05:30:00Z,kopli-3,blocked,scooter", "09:20:00Z,sadama-1,passed,"])
    printed = output_at("09:25:00", "update -", reports)
    expect printed == """
      Closures: 3
        stretch      why                          since              effect              clear by now  next look
        vabriku-2    scooter                      2025-01-13 06:40Z  570 m detour        82%           2025-01-13 07:57Z
        valgevase-2  closed by Mari: street fair  2025-01-13 08:30Z  cuts off 1 address  -             -
        soo-1        snowbank                     2025-01-13 07:15Z  cuts off 1 address  0%            2025-01-14 07:15Z

      Rechecks: none

      Rounds: 1
        robot  depot       distance  until              route
        R12    Telliskivi  1960 m    2025-01-13 10:10Z  volta-2 > try vabriku-2 > malmi-1 > kopli-2 > telliskivi-1

      Addresses cut off: 1
        Soo 34

      Kinds of obstacle: 2
        kind      typically lasts  seen  cleared
        scooter   1.3 hours        3     2
        snowbank  3.0 days         1     0

      """
  })
}

test "after a rename, plans are those of a town where it always had the new name" (seed: u64)
    with scenarios {
  var rng = random.new(seed)
  ids = ["kalaranna-1", "vabriku-2", "volta-1", "kopli-2"]
  id = ids[rng.below(ids.size)]
  (edit_step, rename_step) = (4, 4 + rng.below(4))
  with_round(() => {
    _ = output_at("09:00:00", "update -", csv_of(["05:00:00Z,{id},passed,"]))
    for file in ["stretches.csv", "addresses.csv", "depots.csv", "memory.json"] {
      text = read_file("town/{file}") else panic("the town has it")
      write_file("twin/{file}", text.replace(id, "uus-1"))
    }

    for i in 0..10 {
      now = hour(9) + 5m * (i + 1)
      options = "--now {now} --json"
      if i == edit_step { rename_on_map(id, "uus-1") }
      if i == rename_step {
        expect run_command("--area town {options} rename {id} uus-1")
          == run_command("--area twin {options} plan")
      }

      (command, input) = random_command(edit rng, now, favorite: id)
      (new_command, new_input) = (command.replace(id, "uus-1"), input.replace(id, "uus-1"))
      is_between = edit_step <= i < rename_step

      // Other commands go by what's closed or out, which isn't known until the rename.
      if is_between and not command.starts_with("update") and not command.starts_with("close") {
        continue
      }

      result = if i < edit_step {
        run_command("--area town {options} {command}", input: input)
      } else {
        run_command("--area town {options} {new_command}", input: new_input)
      }

      if is_between and result == held_back([("Mari", id)]) { continue }
      expected = run_command("--area twin {options} {new_command}", input: new_input)
      if i >= rename_step { expect result == expected }
    }

    expect read_file("town/memory.json")?.contains(id) == false
  })
}
