// The rows below the map, about the junction under the cursor or the link that's selected there.
import extra/term_ui as ui
import extra/tui { Run, Style }
import ./app { App }
import ./area { Level }
import ./clock_text
import ./closures
import ./gates
import ./timetable { Departure, Skier, solve }
import ./wording { closing_note, departure_text, level_title, link_title }

pub fn show(app: App) {
  ui.column(height: :fixed(3), () => {
    id = app.junction() else return ui.label("Open snow", style: Style { dim: true })
    if app.selected_link is some(link) { link_rows(app, link) } else { junction_rows(app, id) }
    ways_out(app)
  })
}

fn junction_rows(app: App, id: Size) {
  junction = app.area.junctions[id]
  kind = if junction.is_village { ", village" } else { "" }
  effect = app.skier().map(skier => closures.effects(app.area, skier)[id])
  usual = if effect is some(it) and it.is_worse() {
    " ({departure_text(it.usual)} with every run open)"
  } else {
    ""
  }

  ui.label("{junction.name}, {junction.altitude} m{kind}{usual}", style: Style { bold: true })
  times_by_level(app, "Leave by", skier => solve(app.area, skier).latest[id])
}

fn link_rows(app: App, id: Size) {
  link = app.area.links[id]
  facts = match link.kind {
    :lift(lift) => "queue {lift.queue} min, closes {clock_text.format(lift.closes)}"
    :run(run) =>
      "{run.difficulty.name}{if run.is_open { "" } else { ", closed" }}{closing_note(run)}"
  }

  end = app.area.junctions[link.to].name
  ui.label("{link.name} to {end}: {link.minutes} min, {facts}", style: Style { bold: true })
  times_by_level(app, "Take it by", skier => gates.last_starts(app.area, skier)[id])
}

fn times_by_level(app: App, title: Str, departure: fn(Skier) -> Departure) {
  chosen = app.skier()
    else return ui.label("Make a junction a village, to see the times for getting there.")
  var runs: List<Run> = [Run { text: title.pad_end(10) }]
  for level in Level.all {
    text = " {level_title(level)} {departure_text(departure(Skier { ..chosen, level }))} "
    runs.push(Run { text, style: Style { reverse: level == chosen.level } })
  }

  ui.styled_text(runs, wraps: false)
}

// The list begins just before the selected link, so that it's in sight however many there are.
fn ways_out(app: App) {
  ways = app.ways_out()
  first = max((ways.find_where(id => app.selected_link == some(id)) else 0) - 1, 0)
  var runs: List<Run> = [Run { text: if first > 0 { "Ways out …" } else { "Ways out  " } }]
  for id in ways[first..] {
    style = Style { reverse: app.selected_link == some(id) }
    runs.push(Run { text: " {link_title(app.area.links[id])} ", style })
  }

  if ways.is_empty() { runs.push(Run { text: " none" }) }
  ui.styled_text(runs, wraps: false)
}
