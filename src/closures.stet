// What the closed runs cost a skier, compared with a day on which every run is open.
import ./area { Area, Link, Run }
import ./gates
import ./timetable { Departure, Skier, solve }

pub fn closed_runs(area: Area) -> List<Link> {
  claim every link in result {
    area.links.has(link) and link.kind is :run(Run { is_open: false, .. })
  }

  claim every link in area.links {
    link.kind is not :run(Run { is_open: false, .. }) or result.has(link)
  }

  area.links.filter(link => link.kind is :run(run) and not run.is_open)
}

// A junction's last departure as things are, and as it is with every run open.
pub data Effect { today: Departure, usual: Departure }

pub fn Effect.is_worse(self) -> Bool { @today != @usual }

// Returns an item for each junction.
pub fn effects(area: Area, skier: Skier) -> List<Effect> {
  require skier.home < area.junctions.size

  claim result.size == area.junctions.size
  claim every id, effect in result {
    effect.today == solve(area, skier).latest[id]
      and effect.usual == solve(area.with_every_run_open(), skier).latest[id]
  }

  today = solve(area, skier).latest
  usual = solve(area.with_every_run_open(), skier).latest
  List.filled_by(today.size, id => Effect { today: today[id], usual: usual[id] })
}

// Counts the gates at which any level's time for this village has changed.
pub fn changed_gates(area: Area, home: Size) -> Size {
  require home < area.junctions.size

  today = gates.for_village(area, home)
  usual = gates.for_village(area.with_every_run_open(), home)
  var changed = 0
  for at, gate in today {
    if gate.times != usual[at].times { changed += 1 }
  }

  changed
}

// A time is marked exactly when the closed runs have made it earlier. They never make it later.
pub proof fn only_earlier_times_are_marked(area: Area, skier: Skier, id: Size) {
  require skier.home < area.junctions.size and id < area.junctions.size

  claim effects(area, skier)[id].today.lateness() <= effects(area, skier)[id].usual.lateness()
  claim effects(area, skier)[id].is_worse()
    == (effects(area, skier)[id].today.lateness() < effects(area, skier)[id].usual.lateness())

  timetable.being_stricter_makes_no_time_later(area, area.with_every_run_open(), skier, id)
}
