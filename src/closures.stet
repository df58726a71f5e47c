// What the closed runs cost a skier, compared with a day on which every run is open.
import ./area { Area, Link }
import ./timetable { Departure, Skier, solve }

pub fn closed_runs(area: Area) -> List<Link> {
  area.links.filter(link => link.kind is :run(run) and not run.is_open)
}

// A junction's last departure as things are, and as it is with every run open.
pub data Effect { today: Departure, usual: Departure }

pub fn Effect.is_worse(self) -> Bool { @today != @usual }

// Returns an item for each junction.
pub fn effects(area: Area, skier: Skier) -> List<Effect> {
  today = solve(area, skier).latest
  usual = solve(area.with_every_run_open(), skier).latest
  List.filled_by(today.size, id => Effect { today: today[id], usual: usual[id] })
}

// Returns none if every run is open.
pub fn summary(area: Area, skier: Skier) -> Text? {
  closed = closed_runs(area)
  if closed.is_empty() { return none }

  worse = effects(area, skier).filter(effect => effect.is_worse())
  cut_off = worse.count(effect => effect.today is :no_way)
  what = if closed.size == 1 {
    "{closed[0].name} is closed"
  } else {
    "{closed.size} runs are closed"
  }

  if worse.is_empty() { return "{what}: no time changes." }
  "{what}: {cut_off.with_noun("junction", "junctions")} cut off, {worse.size - cut_off} to leave earlier."
}
