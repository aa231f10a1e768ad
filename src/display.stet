// The plan as a person reads it.
import unicode
import ./area { Area }
import ./plan { Closure, Plan }

pub fn text(plan: Plan, area: Area) -> Text {
  sections = [
    section(
      "Closures",
      ["stretch", "why"],
      plan.closures.map(closure => closure_row(closure, area)),
    ),
    section("Addresses cut off", [], plan.cut_off.map(name => [name])),
  ]
  sections.join("\n")
}

// The table makes control characters harmless, so all text from outside goes through here.
fn section(title: Str, headings: [Text], rows: [List<Text>]) -> Text {
  if rows.is_empty() { return "{title}: none\n" }
  var lines = List<List<Text>>()
  if not headings.is_empty() { lines.push(copy headings) }
  lines.extend(rows)
  body = unicode.format_table(lines, [])
  "{title}: {rows.size}\n" + body.lines().map(line => "  {line}\n").join("")
}

fn closure_row(closure: Closure, area: Area) -> List<Text> {
  why = match closure.cause {
    :person(hold) => "closed by {hold.by}" + (hold.note.map(note => ": {note}") else "")
    :robots => "blocked"
  }

  [area.stretches[closure.stretch].id, why]
}
