// What the closed runs cost a skier, compared with a day on which every run is open.
import extra/tui
import ./area { Area, Link, Run }
import ./gates
import ./timetable { Departure, Skier, solve }

pub fn closed_runs(area: Area) -> List<Link> {
  claim every link in result {
    area.links.has(link) and link.kind is :run(Run { is_open: false, .. })
  }

  claim every link in area.links {
    link.kind is not :run(Run { is_open: false, .. }) or result.has(link)
  }

  area.links.filter(link => link.kind is :run(run) and not run.is_open)
}

// A junction's last departure as things are, and as it is with every run open.
pub data Effect { today: Departure, usual: Departure }

pub fn Effect.is_worse(self) -> Bool { @today != @usual }

// Returns an item for each junction.
pub fn effects(area: Area, skier: Skier) -> List<Effect> {
  require skier.home < area.junctions.size

  claim result.size == area.junctions.size
  claim every id, effect in result {
    effect.today == solve(area, skier).latest[id]
      and effect.usual == solve(area.with_every_run_open(), skier).latest[id]
  }

  today = solve(area, skier).latest
  usual = solve(area.with_every_run_open(), skier).latest
  List.filled_by(today.size, id => Effect { today: today[id], usual: usual[id] })
}

// Returns the line for below the map, or none if every run is open.
pub fn junction_summary(area: Area, skier: Skier, columns: Size) -> Text? {
  closed = closed_runs(area)
  if closed.is_empty() { return none }

  worse = effects(area, skier).filter(effect => effect.is_worse())
  cut_off = worse.count(effect => effect.today is :no_way)
  counts = if worse.is_empty() {
    "no junction's time changes"
  } else {
    "{cut_off.with_noun("junction", "junctions")} cut off, {worse.size - cut_off} to leave earlier"
  }

  level = skier.level.name
  scope = "{level[..1].upper_ascii()}{level[1..]} to"
  summary(closed, scope, area.junctions[skier.home].name, counts, columns)
}

// Returns the line for below the table of gates, or none if every run is open.
pub fn gate_summary(edit counter: GateCounter, area: Area, home: Size, columns: Size) -> Text? {
  closed = closed_runs(area)
  if closed.is_empty() { return none }

  counts = "{counter.count(area, home)} of {area.links.count(link => link.kind is :lift(_))}"
  summary(closed, "Gates changed for", area.junctions[home].name, counts, columns)
}

// The table has every level's times, so a gate counts if any of them has changed.
fn changed_gates(area: Area, home: Size) -> Size {
  require home < area.junctions.size

  today = gates.for_village(area, home)
  usual = gates.for_village(area.with_every_run_open(), home)
  var changed = 0
  for at, gate in today {
    if gate.times != usual[at].times { changed += 1 }
  }

  changed
}

// Counting takes eight searches, and the view runs several times for each key. So this keeps the
// last count, with all that it depends on.
pub type GateCounter { last: Frozen<GateCount>? = none }

type GateCount { area: Area, home: Size, changed: Size }
  claim @home < @area.junctions.size and @changed == changed_gates(@area, @home)

pub fn GateCounter.new() -> GateCounter { GateCounter {} }

fn GateCounter.count(edit self, area: Area, home: Size) -> Size {
  require home < area.junctions.size

  claim result == changed_gates(area, home)

  if @last is some(last) and last.home == home and last.area == area { return last.changed }

  changed = changed_gates(area, home)
  @last = Frozen.of(GateCount { area, home, changed })
  changed
}

// Only the names are shortened to fit. Each gets half of the room, and any that the other leaves.
fn summary(closed: [Link], scope: Str, village: Str, counts: Str, columns: Size) -> Text {
  (run, middle) = if closed.size == 1 {
    (closed[0].name[..], " is closed. {scope} ")
  } else {
    ("", "{closed.size} runs are closed. {scope} ")
  }

  ending = ": {counts}."

  // However narrow the screen is, each name leaves its ellipsis.
  room = max(columns - middle.size - ending.size, if run.is_empty() { 1 } else { 2 })
  short_run = tui.truncate(run, max(room / 2, room - tui.display_width(village)))
  "{short_run}{middle}{tui.truncate(village, room - tui.display_width(short_run))}{ending}"
}

// A time is marked exactly when the closed runs have made it earlier. They never make it later.
pub proof fn only_earlier_times_are_marked(area: Area, skier: Skier, id: Size) {
  require skier.home < area.junctions.size and id < area.junctions.size

  claim effects(area, skier)[id].today.lateness() <= effects(area, skier)[id].usual.lateness()
  claim effects(area, skier)[id].is_worse()
    == (effects(area, skier)[id].today.lateness() < effects(area, skier)[id].usual.lateness())

  timetable.being_stricter_makes_no_time_later(area, area.with_every_run_open(), skier, id)
}
