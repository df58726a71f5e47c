// Lays out the signs as plain text. Every name has to go onto a sign through `isolated`.
import unicode
import ./area { Area, Link, Run }
import ./clock_text
import ./closures
import ./direction { isolated }
import ./gates { Gate }
import ./signs { all_signs }
import ./wording { NameCounts, closing_note, end_of_day_text, lift_details }

// Every sign begins with this, which is how printing.stet knows a file of signs.
pub const rule = "=".repeat(72)

// Returns none if the area has no lifts or no villages.
pub fn text(area: Area) -> Text? {
  signs = all_signs(area)
  if signs.is_empty() { return none }

  // Each sign says which closures it allows for, so that one that's out of date can be spotted.
  closed = closed_run_titles(area)
  last_line = if closed.is_empty() {
    "These times are for a day with every run open."
  } else {
    "Closed runs: {closed.join(", ")}."
  }

  footer = if end_of_day_text(area.end_of_day) is some(line) {
    "{line}\n{last_line}"
  } else {
    last_line
  }

  signs.map(sign => "{heading(area, sign.gate)}\n{table_text(sign.rows)}\n{footer}\n").join("\n")
}

// A run that shares its name with another, open or closed, is given with enough to tell which it
// is.
fn closed_run_titles(area: Area) -> List<Text> {
  names = NameCounts.among(area, link => link.kind is :run(_))
  closures.closed_runs(area).map(link => {
    :run(run) = link.kind else panic("only runs are closed")
    if names.is_shared(link.name) {
      "{isolated(link.name)} ({run_details(area, link, run)})"
    } else {
      isolated(link.name)
    }
  })
}

// Two runs that agree in all of this are alike to a skier, so it doesn't matter which is closed.
fn run_details(area: Area, link: Link, run: Run) -> Text {
  (from, to) = (isolated(area.junctions[link.from].name), isolated(area.junctions[link.to].name))
  "{from} to {to}, {run.difficulty.name}, {link.minutes} min{closing_note(run)}"
}

fn heading(area: Area, gate: Gate) -> Text {
  """
    {rule}
    {isolated(gate.link.name)}, closes at {clock_text.format(gate.lift.closes)}
    {lift_details(area, gate.link, gate.lift, isolated)}

    To ride this lift and still get home, join the queue no later than:

    """
}

// The names are isolated last, since `format_table` doesn't let marks of direction through.
fn table_text(rows: [List<Text>]) -> Text {
  var text = ""
  for at, line in unicode.format_table(rows, []).lines() {
    name = rows[at][0]
    times = line.strip_prefix(name) else panic("a row begins with its first cell")
    text.add("{isolated(name)}{times}\n")
  }

  text
}
