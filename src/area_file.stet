// An area as JSON. A file names the ends of its lifts and runs, so that a person can edit it.
part proofs/area_file

import json { Json }
import ./area {
  Altitude, Area, ClockTime, Coordinate, EndOfDay, Junction, Level, Lift, Link, MarginMinutes, Name,
  QueueMinutes, Refusal, Run, Spot, TravelMinutes, is_well_laid,
}
import ./clock_text

data SavedArea {
  dusk: Text? = none,
  margin_minutes: MarginMinutes = 0,
  junctions: List<SavedJunction>,
  lifts: List<SavedLift>,
  runs: List<SavedRun>,
}

// A file leaves out a dusk that's none, and a margin of 0.
SavedArea is Json {
  is_saved = true
  omits_defaults = true
}

data SavedJunction {
  name: Name,
  x: Coordinate,
  y: Coordinate,
  altitude: Altitude,
  village: Bool = false,
}

data SavedLift {
  name: Name,
  from: Name,
  to: Name,
  closes: Text,
  queue_minutes: QueueMinutes,
  ride_minutes: TravelMinutes,
}

data SavedRun {
  name: Name,
  from: Name,
  to: Name,
  difficulty: Level,
  minutes: TravelMinutes,
  closed: Bool = false,
  closes: Text? = none,
}

pub data Unreadable { reason: Text }

pub fn encode(area: Area) -> Text {
  claim holds(result, to_saved(area))

  json.pretty(json.encode(to_saved(area))) + "\n"
}

fn to_saved(area: Area) -> SavedArea {
  claim describes(result, area)

  SavedArea {
    dusk: saved_time(area.end_of_day.dusk),
    margin_minutes: area.end_of_day.margin,
    junctions: area.junctions.map(junction => saved_junction(junction)),
    lifts: area.links.filter(link => link.kind is :lift(_)).map(link => saved_lift(area, link)),
    runs: area.links.filter(link => link.kind is :run(_)).map(link => saved_run(area, link)),
  }
}

fn saved_junction(junction: Junction) -> SavedJunction {
  Junction { name, spot, altitude, is_village } = junction
  SavedJunction { name, x: spot.x, y: spot.y, altitude, village: is_village }
}

fn saved_lift(area: Area, link: Link) -> SavedLift {
  proved require link.kind is :lift(_) and is_well_laid(area.junctions, link)

  claim is_same_lift(area, result, link)

  :lift(lift) = link.kind else panic("it's a lift")
  proof clock_text.every_time_reads_back(lift.closes)
  SavedLift {
    name: link.name,
    from: area.junctions[link.from].name,
    to: area.junctions[link.to].name,
    closes: clock_text.format(lift.closes),
    queue_minutes: lift.queue,
    ride_minutes: link.minutes,
  }
}

fn saved_run(area: Area, link: Link) -> SavedRun {
  proved require link.kind is :run(_) and is_well_laid(area.junctions, link)

  claim is_same_run(area, result, link)

  :run(run) = link.kind else panic("it's a run")
  SavedRun {
    name: link.name,
    from: area.junctions[link.from].name,
    to: area.junctions[link.to].name,
    difficulty: run.difficulty,
    minutes: link.minutes,
    closed: not run.is_open,
    closes: saved_time(run.closes),
  }
}

fn saved_time(time: ClockTime?) -> Text? {
  claim is_same_time(result, time)

  minutes = try time
  proof clock_text.every_time_reads_back(minutes)
  clock_text.format(minutes)
}

// The file's contents go through the same edits as the planner's do, so the same rules apply. The
// lifts come before the runs in the result.
pub fn decode(bytes: [u8]) -> Area {
  claim every area: Area {
    every saved: SavedArea {
      if holds(bytes, saved) and describes(saved, area) { succeeds and is_same_area(result, area) }
    }
  }

  saved = json.decode_saved<SavedArea>(bytes) catch e { fail Unreadable { reason: "{e}" } }
  build(saved) catch Refusal(refusal) { fail Unreadable { reason: refusal.message() } }
}

fn build(saved: SavedArea) -> Area {
  claim every original: Area {
    if describes(saved, original) { succeeds and is_same_area(result, original) }
  }

  var area = Area.new()
  for at, SavedJunction { name, x, y, altitude, village } in saved.junctions {
    // Each loop rebuilds one more part of the area that was saved: junctions, lifts and then runs.
    invariant area.links.is_empty()
    invariant every original: Area {
      if describes(saved, original) { area.junctions == original.junctions[..at] }
    }

    area.add_junction(Junction { name, spot: Spot { x, y }, altitude, is_village: village })
  }

  for at, lift in saved.lifts {
    invariant every original: Area {
      if describes(saved, original) {
        area.junctions == original.junctions and area.links == lifts_of(original)[..at]
      }
    }

    closes = closing_time(lift.name, lift.closes)
    area.add_link(Link {
      name: lift.name,
      from: find_junction(area, lift.from),
      to: find_junction(area, lift.to),
      minutes: lift.ride_minutes,
      kind: :lift(Lift { closes, queue: lift.queue_minutes }),
    })
  }

  for at, run in saved.runs {
    invariant every original: Area {
      if describes(saved, original) {
        area.junctions == original.junctions
          and area.links == lifts_of(original) + runs_of(original)[..at]
      }
    }

    closes = run.closes.map(text => closing_time(run.name, text))
    area.add_link(Link {
      name: run.name,
      from: find_junction(area, run.from),
      to: find_junction(area, run.to),
      minutes: run.minutes,
      kind: :run(Run { difficulty: run.difficulty, is_open: not run.closed, closes }),
    })
  }

  dusk = saved.dusk.map(text => clock_text.parse(text)
    else fail Unreadable { reason: "Dusk has to be a time such as 17:00." })
  area.set_end_of_day(EndOfDay { dusk, margin: saved.margin_minutes })
  area
}

fn closing_time(link_name: Str, text: Str) -> ClockTime {
  clock_text.parse(text)
    else fail Unreadable { reason: "{link_name} needs a closing time such as 16:30." }
}

fn find_junction(area: Area, name: Str) -> Size {
  claim every id, junction in area.junctions {
    if junction.name == name { succeeds and result == id }
  }

  area.junction_named(name) else fail Unreadable { reason: "There's no junction called {name}." }
}

// Whatever area is saved, its file is accepted, and gives the same junctions, lifts, runs and end
// of the day.
pub proof fn every_area_reads_back(area: Area) { claim is_same_area(decode(encode(area)), area) }

// An invented area of two valleys, for a newcomer to try.
pub fn example() -> Area {
  decode(example_file) catch _ { panic("the example is a valid area") }
}

const example_file: [u8] = embed "example.json"
