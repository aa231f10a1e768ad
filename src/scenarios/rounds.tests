// Rounds, from their dispatch until they are over, called back or recalled.
import json
import random
import server/scenarios { read_file, run_command }
import ../samples { hour }
import ./town {
  Printed, by_mari, csv_of, far_future, idle_csv, monday_csv, output_at, random_command, refusal,
  rename_on_map, robots_header, run_at, with_round, with_town, write_memory,
}

test "a dispatch makes rounds, which are remembered and take the rechecks' place" with scenarios {
  with_town(() => {
    write_memory(monday_csv)
    printed = output_at("09:00:00", "dispatch -", input: idle_csv)
    expect printed == """
      Closures: 3
        stretch      why       since              effect                clear by now  next look
        vabriku-2    scooter   2025-01-13 06:40Z  570 m detour          74%           2025-01-13 08:01Z
        soo-1        snowbank  2025-01-13 07:15Z  1150 m detour         0%            2025-01-16 07:15Z
        kalaranna-1  scooter   2025-01-13 06:20Z  cuts off 2 addresses  79%           2025-01-13 07:01Z

      Rechecks: none

      Rounds: 1
        robot  depot       distance  until              route
        R12    Telliskivi  1960 m    2025-01-13 10:10Z  telliskivi-1 > kopli-2 > malmi-1 > volta-1 > try kalaranna-1 > volta-1 > try vabriku-2 > malmi-1 > kopli-2 > telliskivi-1

      Addresses cut off: 2
        Kalaranna 8
        Kalaranna 21

      Kinds of obstacle: 2
        kind      typically lasts  seen  cleared
        scooter   1.4 hours        3     1
        snowbank  3.0 days         1     0

      """
    expect output_at("09:00:00", "plan") == printed
  })
}

test "a robot that's out gets nothing, and nor is a stop that's ahead given out again"
    with scenarios {
  with_town(() => {
    write_memory(monday_csv)
    _ = output_at("09:00:00", "dispatch idle.csv -n 1")
    printed = output_at("09:01:00", "dispatch -", input: "{robots_header}R12,school,9000\n")
    expect printed.contains("Rechecks: 1") and printed.contains("Rounds: 1")
    expect output_at("09:02:00", "dispatch -", input: "{robots_header}A1,museum,9000\n")
      .contains("""
        Rechecks: none

        Rounds: 2
          robot  depot       distance  until              route
          R12    Telliskivi  1960 m    2025-01-13 10:10Z  telliskivi-1 > kopli-2 > malmi-1 > volta-1 > try kalaranna-1 > volta-1 > malmi-1 > kopli-2 > telliskivi-1
          A1     Telliskivi  980 m     2025-01-13 09:52Z  volta-1 > try vabriku-2 > malmi-1 > kopli-2 > telliskivi-1

        """)
  })
}

test "one bad robot means that none is sent" with scenarios {
  with_round(() => {
    saved = read_file("town/memory.json")
    expect run_at("10:50:00", "dispatch -", "{robots_header}R12,depot,5000\nR12,market,5000\n")
      == refusal("-: R12 is listed twice, on line 3")
    expect read_file("town/memory.json") == saved
  })
}

test "a recheck that fits nobody stays listed, and a round is gone at its until" with scenarios {
  idle = "{robots_header}R12,depot,1959\nR07,station,710\nR08,station,800\n"
  with_town(() => {
    write_memory(monday_csv, holds: [("valgevase-1", by_mari(far_future))])
    dispatched = output_at("09:00:00", "--rechecks 1 dispatch -", idle)
    expect dispatched == """
      Closures: 4
        stretch      why             since              effect                clear by now  next look
        vabriku-2    scooter         2025-01-13 06:40Z  570 m detour          74%           2025-01-13 08:01Z
        valgevase-1  closed by Mari  2999-01-13 07:00Z  cuts off 1 address    -             -
        soo-1        snowbank        2025-01-13 07:15Z  cuts off 1 address    0%            2025-01-14 07:15Z
        kalaranna-1  scooter         2025-01-13 06:20Z  cuts off 2 addresses  79%           2025-01-13 07:01Z

      Rechecks: 1
        stretch      depot       distance  route
        kalaranna-1  Telliskivi  980 m     telliskivi-1 > kopli-2 > malmi-1 > volta-1

      Rounds: 1
        robot  depot       distance  until              route
        R07    Telliskivi  710 m     2025-01-13 09:45Z  vabriku-1 > try vabriku-2 > vabriku-1 > kopli-1 > telliskivi-1

      Addresses cut off: 3
        Soo 34
        Kalaranna 8
        Kalaranna 21

      Kinds of obstacle: 2
        kind      typically lasts  seen  cleared
        scooter   1.4 hours        3     1
        snowbank  3.0 days         1     0

      """
    reopened = output_at("09:45:00", "reopen valgevase-1")
    expect reopened == """
      Closures: 3
        stretch      why       since              effect                clear by now  next look
        vabriku-2    scooter   2025-01-13 06:40Z  570 m detour          83%           2025-01-13 08:01Z
        soo-1        snowbank  2025-01-13 07:15Z  1150 m detour         0%            2025-01-16 07:15Z
        kalaranna-1  scooter   2025-01-13 06:20Z  cuts off 2 addresses  86%           2025-01-13 07:01Z

      Rechecks: 2
        stretch      depot       distance  route
        kalaranna-1  Telliskivi  980 m     telliskivi-1 > kopli-2 > malmi-1 > volta-1
        vabriku-2    Telliskivi  530 m     telliskivi-1 > kopli-1 > vabriku-1

      Addresses cut off: 2
        Kalaranna 8
        Kalaranna 21

      Kinds of obstacle: 2
        kind      typically lasts  seen  cleared
        scooter   1.4 hours        3     1
        snowbank  3.0 days         1     0

      """
  })
}

test "the plan shows a round's whole length, but only what's ahead" with scenarios {
  with_round(() => {
    expect output_at("09:20:00", "update -", csv_of(["09:15:00Z,kalaranna-1,blocked,scooter"]))
      == """
        Closures: 3
          stretch      why       since              effect                clear by now  next look
          vabriku-2    scooter   2025-01-13 06:40Z  570 m detour          67%           2025-01-13 08:32Z
          soo-1        snowbank  2025-01-13 07:15Z  1150 m detour         0%            2025-01-16 07:15Z
          kalaranna-1  scooter   2025-01-13 06:20Z  cuts off 2 addresses  3%            2025-01-13 09:44Z

        Rechecks: none

        Rounds: 1
          robot  depot       distance  until              route
          R12    Telliskivi  1960 m    2025-01-13 10:10Z  volta-1 > try vabriku-2 > malmi-1 > kopli-2 > telliskivi-1

        Addresses cut off: 2
          Kalaranna 8
          Kalaranna 21

        Kinds of obstacle: 2
          kind      typically lasts  seen  cleared
          scooter   1.9 hours        3     1
          snowbank  3.0 days         1     0

        """

    // The answered stop is due again, though its round is still out.
    expect output_at("09:50:00", "dispatch -", "{robots_header}R40,museum,9000\n").contains(
      "R40    Telliskivi  980 m     2025-01-13 10:40Z  try kalaranna-1 > volta-1 > malmi-1"
    )
  })
}

test "the JSON has each round's stops and ways" with scenarios {
  expected = [
    `{"closures":[{"stretch":"vabriku-2","effect":{"detour":570},`,
    `"robots":{"obstacles":["scooter"],"since":"2025-01-13T06:40:00.000Z",`,
    `"chance_clear":0.7621619662147465,"next_look":"2025-01-13T08:01:00.000Z"}},`,
    `{"stretch":"soo-1","effect":{"detour":1150},"robots":{"obstacles":["snowbank"],`,
    `"since":"2025-01-13T07:15:00.000Z","chance_clear":0.000647942381322153,`,
    `"next_look":"2025-01-16T07:15:00.000Z"}},{"stretch":"kalaranna-1","effect":{"cuts_off":2},`,
    `"robots":{"obstacles":["scooter"],"since":"2025-01-13T06:20:00.000Z",`,
    `"chance_clear":0.8058071390516782,"next_look":"2025-01-13T07:01:00.000Z"}}],"rechecks":[],`,
    `"rounds":[{"robot":"R12","depot":"Telliskivi","meters":1960,`,
    `"until":"2025-01-13T10:10:00.000Z","stops":[{"stretch":"kalaranna-1","junction":"museum",`,
    `"route":["telliskivi-1","kopli-2","malmi-1","volta-1"]},{"stretch":"vabriku-2",`,
    `"junction":"park","route":["volta-1"]}],"home":["malmi-1","kopli-2","telliskivi-1"],`,
    `"call_back":[]}],"cut_off":["Kalaranna 8","Kalaranna 21"],"obstacles":[{"kind":"scooter",`,
    `"typical_minutes":81,"seen":3,"cleared":1},{"kind":"snowbank","typical_minutes":4320,`,
    `"seen":1,"cleared":0}]}`,
  ]
  with_round(() => {
    idle = "{robots_header}R40,museum,9000\nR12,market,9000\n"
    expect output_at("09:05:00", "--json dispatch -", idle) == "{expected.join("")}\n"
  })
}

test "a round that's overdue frees its robot and its stops, but plan doesn't forget it"
    with scenarios {
  with_round(() => {
    forecast = output_at("10:10:00", "plan")
    expect forecast.contains("Rechecks: 2") and not forecast.contains("Rounds")
    expect output_at("10:09:59", "plan").contains("Rechecks: none\n\nRounds: 1")

    _ = output_at("10:10:00", "dispatch idle.csv")
    again = output_at("09:00:00", "plan")
    expect again.contains("Rounds: 1")
      and again.contains("R12    Telliskivi  1960 m    2025-01-13 11:20Z")
  })
}

test "a round is called back while a stretch ahead is closed, and isn't rerouted" with scenarios {
  with_round(() => {
    _ = output_at("09:20:00", "update -", csv_of(["09:15:00Z,kalaranna-1,blocked,scooter"]))
    printed = output_at("09:22:00", "close kopli-2 --by Mari")
    expect printed == """
      Closures: 4
        stretch      why             since              effect                clear by now  next look
        kopli-2      closed by Mari  2025-01-13 09:22Z  cuts off 3 addresses  -             -
        vabriku-2    scooter         2025-01-13 06:40Z  cuts off 3 addresses  67%           2025-01-13 07:36Z
        soo-1        snowbank        2025-01-13 07:15Z  cuts off 3 addresses  0%            2025-01-14 07:15Z
        kalaranna-1  scooter         2025-01-13 06:20Z  out of reach          5%            2025-01-13 10:52Z

      Rechecks: none

      Rounds: 1
        robot  depot       distance  until              route
        R12    Telliskivi  1960 m    2025-01-13 10:10Z  call back: kopli-2

      Addresses cut off: 3
        Kopli 25
        Kalaranna 8
        Kalaranna 21

      Kinds of obstacle: 2
        kind      typically lasts  seen  cleared
        scooter   1.9 hours        3     1
        snowbank  3.0 days         1     0

      """
    expect output_at("09:22:00", "plan --json").contains(
      `"stops":[{"stretch":"vabriku-2","junction":"park","route":[]}],"home":[],`
        + `"call_back":["kopli-2"]}]`
    )

    rename_on_map("volta-1", "volta-2")
    expect output_at("09:23:00", "plan").contains("call back: volta-1, kopli-2\n")
    rename_on_map("volta-2", "volta-1")
    expect output_at("09:24:00", "reopen kopli-2")
      .contains("10:10Z  volta-1 > try vabriku-2 > malmi-1")
  })
}

test "a closure that's behind a robot doesn't call it back" with scenarios {
  with_town(() => {
    write_memory(monday_csv)
    _ = output_at("09:00:00", "dispatch -", "{robots_header}R07,station,9000\n")
    expect output_at("09:05:00", "close kopli-1 --by Mari").contains("call back: kopli-1\n")
    expect output_at("09:20:00", "reopen kalaranna-1").contains("Z  volta-1 > try vabriku-2")
  })
}

test "a recall frees the robot's stops" with scenarios {
  with_round(() => {
    _ = output_at("09:20:00", "update -", csv_of(["09:15:00Z,kalaranna-1,blocked,scooter"]))
    _ = output_at("09:22:00", "close kopli-2 --by Mari")
    printed = output_at("09:25:00", "recall R12")
    expect printed == """
      Closures: 4
        stretch      why             since              effect                clear by now  next look
        kopli-2      closed by Mari  2025-01-13 09:22Z  cuts off 3 addresses  -             -
        vabriku-2    scooter         2025-01-13 06:40Z  cuts off 3 addresses  68%           2025-01-13 07:36Z
        soo-1        snowbank        2025-01-13 07:15Z  cuts off 3 addresses  0%            2025-01-14 07:15Z
        kalaranna-1  scooter         2025-01-13 06:20Z  out of reach          7%            2025-01-13 10:52Z

      Rechecks: 1
        stretch    depot       distance  route
        vabriku-2  Telliskivi  530 m     telliskivi-1 > kopli-1 > vabriku-1

      Addresses cut off: 3
        Kopli 25
        Kalaranna 8
        Kalaranna 21

      Kinds of obstacle: 2
        kind      typically lasts  seen  cleared
        scooter   1.9 hours        3     1
        snowbank  3.0 days         1     0

      """
    expect run_at("09:25:00", "recall R12") == refusal("R12 has no round out")
  })
}

fn Printed.expect_no_harm(self) {
  expect Set.of(@rounds.map(round => round.robot)).size == @rounds.size

  stops = @rounds.flat_map(round => round.stops) + @rechecks
  expect Set.of(stops.map(stop => stop.stretch)).size == stops.size

  driven = stops.flat_map(stop => stop.route) + @rounds.flat_map(round => round.home)
  tried = @rounds.filter(round => round.call_back.is_empty()).flat_map(round => round.stops)
  for closure in @closures {
    expect not driven.has(closure.stretch)
    expect closure.person is none or not tried.any(stop => stop.stretch == closure.stretch)
  }
}

test "no plan doubles a robot or a stop, or routes through a closure, as time goes back and forth" (
  seed: u64,
) with scenarios {
  var rng = random.new(seed)
  with_town(() => {
    write_memory(monday_csv)
    for i in 0..16 {
      now = hour(9) + 5m * i + 10m * rng.below(6)
      (command, input) = random_command(edit rng, now)
      result =
        run_command("--area town --now {now} --json -n {1 + rng.below(2)} {command}", input: input)
      if result.stderr.contains("has no round out") or result.stderr.contains("later than that") {
        continue
      }

      expect (result.exit_code, result.stderr) == (0, "")
      json.decode<Printed>(result.stdout).expect_no_harm()
    }
  })
}
