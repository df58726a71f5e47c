// The signs to put up at the lift gates, as plain text. Skiers from every village pass the same
// gate, so each sign has a row for each village and a column for each level.
import unicode
import ./area { Area, Level }
import ./clock_text
import ./closures
import ./gates { Gate }
import ./wording { level_title, warning_text }

const rule = "=".repeat(72)

// Returns none if the area has no lifts or no villages.
pub fn text(area: Area) -> Text? {
  villages = area.villages()
  by_village = villages.map(home => gates.for_village(area, home))
  first = try by_village.first()
  if first.is_empty() { return none }

  // Each sign says which closures it allows for, so that one that's out of date can be spotted.
  closed = closures.closed_runs(area).map(run => run.name)
  footer = if closed.is_empty() {
    "These times are for a day with every run open."
  } else {
    "Closed runs: {closed.join(", ")}."
  }

  var signs = List<Text>()
  for index, gate in first {
    var rows: List<List<Text>> = [["Home village"] + Level.all.map(level => level_title(level))]
    for row, home in villages {
      rows.push(
        [area.junctions[home].name] + by_village[row][index].times.map(time => warning_text(time))
      )
    }

    signs.push("{heading(area, gate)}\n{unicode.format_table(rows, [])}\n{footer}\n")
  }

  signs.join("\n")
}

fn heading(area: Area, gate: Gate) -> Text {
  (from, to) = (area.junctions[gate.link.from].name, area.junctions[gate.link.to].name)
  """
    {rule}
    {gate.link.name}: {from} to {to}, closes at {clock_text.format(gate.lift.closes)}

    To ride this lift and still get home, join the queue no later than:

    """
}
