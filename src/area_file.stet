// An area as JSON. A file names the ends of its lifts and runs, so that a person can edit it.
import json { Json }
import ./area {
  Altitude, Area, Coordinate, Junction, Level, Lift, Link, Name, QueueMinutes, Refusal, Run, Spot,
  TravelMinutes,
}
import ./clock_text

data SavedArea { junctions: List<SavedJunction>, lifts: List<SavedLift>, runs: List<SavedRun> }
SavedArea is Json { is_saved = true }

data SavedJunction {
  name: Name,
  x: Coordinate,
  y: Coordinate,
  altitude: Altitude,
  village: Bool = false,
}

data SavedLift {
  name: Name,
  from: Name,
  to: Name,
  closes: Text,
  queue_minutes: QueueMinutes,
  ride_minutes: TravelMinutes,
}

data SavedRun {
  name: Name,
  from: Name,
  to: Name,
  difficulty: Level,
  minutes: TravelMinutes,
  closed: Bool = false,
}

pub data Unreadable { reason: Text }

pub fn encode(area: Area) -> Text {
  var saved = SavedArea { junctions: [], lifts: [], runs: [] }
  for Junction { name, spot, altitude, is_village } in area.junctions {
    saved.junctions.push(SavedJunction {
      name,
      x: spot.x,
      y: spot.y,
      altitude,
      village: is_village,
    })
  }

  for link in area.links {
    (name, from, to) = (link.name, area.junctions[link.from].name, area.junctions[link.to].name)
    match link.kind {
      :lift(lift) => saved.lifts.push(SavedLift {
        name,
        from,
        to,
        closes: clock_text.format(lift.closes),
        queue_minutes: lift.queue,
        ride_minutes: link.minutes,
      })
      :run(run) => saved.runs.push(SavedRun {
        name,
        from,
        to,
        difficulty: run.difficulty,
        minutes: link.minutes,
        closed: not run.is_open,
      })
    }
  }

  json.pretty(json.encode(saved)) + "\n"
}

// The file's contents go through the same edits as the planner's do, so the same rules apply. The
// lifts come before the runs in the result.
pub fn decode(bytes: [u8]) -> Area {
  saved = json.decode_saved<SavedArea>(bytes) catch e { fail Unreadable { reason: "{e}" } }
  build(saved) catch Refusal(refusal) { fail Unreadable { reason: refusal.message() } }
}

fn build(saved: SavedArea) -> Area {
  var area = Area.new()
  for SavedJunction { name, x, y, altitude, village } in saved.junctions {
    area.add_junction(Junction { name, spot: Spot { x, y }, altitude, is_village: village })
  }

  for lift in saved.lifts {
    closes = clock_text.parse(lift.closes)
      else fail Unreadable { reason: "{lift.name} needs a closing time such as 16:30." }
    area.add_link(Link {
      name: lift.name,
      from: find_junction(area, lift.from),
      to: find_junction(area, lift.to),
      minutes: lift.ride_minutes,
      kind: :lift(Lift { closes, queue: lift.queue_minutes }),
    })
  }

  for run in saved.runs {
    area.add_link(Link {
      name: run.name,
      from: find_junction(area, run.from),
      to: find_junction(area, run.to),
      minutes: run.minutes,
      kind: :run(Run { difficulty: run.difficulty, is_open: not run.closed }),
    })
  }

  area
}

fn find_junction(area: Area, name: Str) -> Size {
  area.junction_named(name) else fail Unreadable { reason: "There's no junction called {name}." }
}

// An invented area of two valleys, for a newcomer to try.
pub fn example() -> Area {
  decode(example_file) catch _ { panic("the example is a valid area") }
}

const example_file: [u8] = embed "example.json"
