// Words the line that says what the closed runs cost, and fits it to the screen.
import extra/tui
import ./area { Area, Link }
import ./closures { closed_runs, effects }
import ./timetable { Skier }

// Returns the line for below the map, or none if every run is open.
pub fn for_map(area: Area, skier: Skier, columns: Size) -> Text? {
  closed = closed_runs(area)
  if closed.is_empty() { return none }

  worse = effects(area, skier).filter(effect => effect.is_worse())
  cut_off = worse.count(effect => effect.today is :no_way)
  counts = if worse.is_empty() {
    "no junction's time changes"
  } else {
    "{cut_off.with_noun("junction", "junctions")} cut off, {worse.size - cut_off} to leave earlier"
  }

  level = skier.level.name
  scope = "{level[..1].upper_ascii()}{level[1..]} to"
  fitted(closed, scope, area.junctions[skier.home].name, counts, columns)
}

// Returns the line for below the table of gates, when a run is closed.
pub fn for_gates(area: Area, home: Size, changed_gates: Size, columns: Size) -> Text {
  counts = "{changed_gates} of {area.links.count(link => link.kind is :lift(_))}"
  fitted(closed_runs(area), "Gates changed for", area.junctions[home].name, counts, columns)
}

// Only the names are shortened to fit. Each gets half of the room, and any that the other leaves.
fn fitted(closed: [Link], scope: Str, village: Str, counts: Str, columns: Size) -> Text {
  (run, middle) = if closed.size == 1 {
    (closed[0].name[..], " is closed. {scope} ")
  } else {
    ("", "{closed.size} runs are closed. {scope} ")
  }

  ending = ": {counts}."

  // However narrow the screen is, each name leaves its ellipsis.
  room = max(columns - middle.size - ending.size, if run.is_empty() { 1 } else { 2 })
  short_run = tui.truncate(run, max(room / 2, room - tui.display_width(village)))
  "{short_run}{middle}{tui.truncate(village, room - tui.display_width(short_run))}{ending}"
}
