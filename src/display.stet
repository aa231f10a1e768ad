// The plan as a person reads it.
import time
import unicode
import ./area { Area }
import ./closure { Closure }
import ./impact { Impact }
import ./lifetimes { Lifetime }
import ./outing { Outing }
import ./plan { Plan }
import ./rechecks { Recheck }

pub fn text(plan: Plan, area: Area) -> Text {
  closures = plan.closures.map(closure => closure_row(closure, area))
  rechecks = plan.rechecks.map(recheck => recheck_row(recheck, area))
  lifetimes =
    plan.lifetimes.by_obstacle.map((obstacle, lifetime) => lifetime_row(obstacle, lifetime))
  var sections: List<Text> = [
    section(
      "Closures",
      ["stretch", "why", "since", "effect", "clear by now", "next look"],
      closures,
    ),
    section("Rechecks", ["stretch", "depot", "distance", "route"], rechecks),
    section("Addresses cut off", [], plan.cut_off.map(name => [name])),
    section("Kinds of obstacle", ["kind", "typically lasts", "seen", "cleared"], lifetimes),
  ]
  if not plan.outings.is_empty() {
    rounds = plan.outings.map(outing => round_row(outing))
    sections.insert(2, section("Rounds", ["robot", "depot", "distance", "until", "route"], rounds))
  }

  sections.join("\n")
}

// The table makes control characters harmless, so all text from outside goes through here.
fn section(title: Str, headings: [Text], rows: [List<Text>]) -> Text {
  if rows.is_empty() { return "{title}: none\n" }
  var lines = List<List<Text>>()
  if not headings.is_empty() { lines.push(copy headings) }
  lines.extend(rows)
  body = unicode.format_table(lines, [])
  "{title}: {rows.size}\n" + body.lines().map(line => "  {line}\n").join("")
}

fn closure_row(closure: Closure, area: Area) -> List<Text> {
  id = area.stretches[closure.stretch].id
  effect = describe(closure.impact)
  match closure.cause {
    :person(holds) => {
      reasons = holds.list.map(hold => {
        note = hold.note.map(note => ": {note}") else ""
        "closed by {hold.by}{note}"
      })

      [id, reasons.join("; "), minute(holds.list[0].at), effect, "-", "-"]
    }
    :robots(belief) => {
      obstacles = belief.spells.map(spell => spell.obstacle).join(", ")
      since = minute(belief.since())
      [id, obstacles, since, effect, percent(belief.chance_clear), minute(belief.next_look)]
    }
  }
}

fn recheck_row(recheck: Recheck, area: Area) -> List<Text> {
  claim result.get(0) == area.stretches.get(recheck.stretch)?.id
  claim result.get(1) == area.depots.get(recheck.route.depot)?.name

  route = recheck.route
  ids = route.stretches.map(i => area.stretches[i].id)
  directions = if ids.is_empty() { "at the depot" } else { ids.join(" > ") }
  [
    area.stretches[recheck.stretch].id,
    area.depots[route.depot].name,
    "{route.meters} m",
    directions,
  ]
}

fn round_row(outing: Outing) -> List<Text> {
  Outing { round, call_back } = outing
  steps = round.stops.flat_map(stop => stop.route + ["try {stop.stretch}"]) + round.home
  directions = if call_back.is_empty() {
    steps.join(" > ")
  } else {
    "call back: {call_back.join(", ")}"
  }

  [round.robot, round.depot, "{round.meters} m", minute(round.until()), directions]
}

fn describe(impact: Impact) -> Text {
  match impact {
    :cuts_off(addresses) => "cuts off {addresses.with_noun("address", "addresses")}"
    :no_way_around => "no way around"
    :detour(extra_meters) => "{extra_meters} m detour"
    :dead_end => "dead end"
    :out_of_reach => "out of reach"
  }
}

fn lifetime_row(obstacle: Text, lifetime: Lifetime) -> List<Text> {
  [obstacle, roughly(lifetime.typical), "{lifetime.seen}", "{lifetime.cleared}"]
}

fn minute(moment: Moment) -> Text {
  clock = time.time_of_day(moment)
  "{time.date(moment)} {clock.hour.zero_pad(2)}:{clock.minute.zero_pad(2)}Z"
}

fn percent(chance: F64) -> Text { "{(chance * 100.0).floor()}%" }

fn roughly(duration: Duration) -> Text {
  hours = duration.float_seconds() / 3600.0
  if duration < 1h { return "{duration / 1m} min" }
  if duration < 48h { "{hours.to_fixed(1)} hours" } else { "{(hours / 24.0).to_fixed(1)} days" }
}

expect [roughly(59m), roughly(90m), roughly(60h)] == ["59 min", "1.5 hours", "2.5 days"]
