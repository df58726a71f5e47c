// Small areas for the tests of several modules.
import random
import ./area {
  Altitude, Area, ClockTime, Coordinate, EndOfDay, Junction, Level, Lift, Link, MarginMinutes, Name,
  QueueMinutes, Run, Spot, TravelMinutes,
}

pub fn clock(hour: Int, minute: Int) -> ClockTime { hour * 60 + minute }

pub fn junction(take name: Name, x: Coordinate, y: Coordinate, altitude: Altitude) -> Junction {
  Junction { name, spot: Spot { x, y }, altitude }
}

pub fn lift(
  take name: Name,
  from: Size,
  to: Size,
  closes: ClockTime,
  queue: QueueMinutes,
  ride: TravelMinutes,
) -> Link {
  Link { name, from, to, minutes: ride, kind: :lift(Lift { closes, queue }) }
}

pub fn run(
  take name: Name,
  from: Size,
  to: Size,
  difficulty: Level,
  minutes: TravelMinutes,
) -> Link {
  Link { name, from, to, minutes, kind: :run(Run { difficulty }) }
}

// Returns this area with a closing time for one of its runs.
pub fn with_closing(take area: Area, id: Size, closes: ClockTime) -> Area {
  :run(it) = area.links[id].kind else panic("link {id} isn't a run")
  area.change_link(id, Link { ..area.links[id], kind: :run(Run { ..it, closes }) })
  area
}

pub fn with_end_of_day(
  take area: Area,
  dusk: ClockTime? = none,
  margin: MarginMinutes = 0,
) -> Area {
  area.set_end_of_day(EndOfDay { dusk, margin })
  area
}

// Some areas get closing times for some of their runs, and some a dusk, soon after `first_closing`.
// Some get a margin.
fn with_random_settings(take area: Area, edit rng: random.Rng, first_closing: ClockTime) -> Area {
  if rng.below(2) == 0 {
    for id in 0..area.links.size {
      if area.links[id].kind is :run(_) and rng.below(2) == 0 {
        area = with_closing(area, id, first_closing + rng.below(60))
      }
    }
  }

  dusk: ClockTime? = if rng.below(3) == 0 { first_closing + rng.below(90) } else { none }
  with_end_of_day(area, dusk, margin: rng.below([1, 1, 16, 121][rng.below(4)]))
}

// The junctions of `two_valleys`.
pub const west: Size = 0
pub const peak: Size = 1
pub const ledge: Size = 2
pub const east: Size = 3

// Its links.
pub const west_chair: Size = 0
pub const east_chair: Size = 1
pub const homeward: Size = 2
pub const far_side: Size = 3
pub const gentle: Size = 4
pub const steep: Size = 5

//        Peak
//       /    Ledge
//   West       East
pub fn two_valleys() -> Area {
  var area = Area.new()
  area.add_junction(Junction { ..junction("West", 0, 6, 1000), is_village: true })
  area.add_junction(junction("Peak", 2, 0, 2500))
  area.add_junction(junction("Ledge", 4, 2, 2000))
  area.add_junction(Junction { ..junction("East", 5, 6, 1200), is_village: true })
  area.add_link(lift("West chair", west, peak, closes: clock(16, 30), queue: 5, ride: 12))
  area.add_link(lift("East chair", east, peak, closes: clock(16, 0), queue: 10, ride: 8))
  area.add_link(run("Homeward", peak, west, :blue, 20))
  area.add_link(run("Far side", peak, ledge, :green, 6))
  area.add_link(run("Gentle", ledge, east, :green, 25))
  area.add_link(run("Steep", ledge, east, :red, 9))
  area
}

// Returns an area of six junctions, whose lifts and runs close so near together that they often
// interfere.
pub fn random_area(seed: u64) -> Area {
  var rng = random.new(seed), area = Area.new()
  for id in 0..6 { area.add_junction(junction("{id}", id, 0, rng.below(5))) }
  first_closing = if rng.below(4) == 0 { 0 } else { clock(16, 0) }
  for _ in 0..rng.below(18) {
    (from, to, minutes) = (rng.below(6), rng.below(6), 1 + rng.below(12))
    link = if rng.below(3) == 0 {
      lift("Lift", from, to, first_closing + rng.below(40), rng.below(6), minutes)
    } else {
      run("Run", from, to, Level.all[rng.below(4)], minutes)
    }

    area.add_link(link) catch _ { continue }
    if link.kind is :run(_) and rng.below(8) == 0 {
      area = area.with_run(area.links.size - 1, is_open: false)
    }
  }

  with_random_settings(area, edit rng, first_closing)
}

// Returns `two_valleys` with a drag from Peak to Spur, where each level has its own run to East.
// The harder the run, the quicker it is, and a green skier can get back to West too.
pub fn four_levels() -> Area {
  var area = two_valleys()
  area.add_junction(junction("Spur", 4, 0, 2800))
  area.add_link(lift("Spur drag", peak, spur, closes: clock(17, 0), queue: 2, ride: 5))
  area.add_link(run("Road", spur, east, :green, 40))
  area.add_link(run("Bowl", spur, east, :blue, 30))
  area.add_link(run("Face", spur, east, :red, 20))
  area.add_link(run("Gully", spur, east, :black, 10))
  area.add_link(run("Track", peak, west, :green, 50))
  area
}

pub const spur: Size = 4

// Returns an area as a planner might draw it, with villages and closed runs. Its six junctions are
// often side by side, and some of its lifts share a name. The harder runs are the quicker ones, so
// that the levels get different times.
pub fn random_resort(seed: u64) -> Area {
  var rng = random.new(seed), area = Area.new(), spots = List.filled_by(12, index => index)
  rng.shuffle(edit spots)
  for id, name in ["Alp", "Bec", "Col", "Dru", "Eau", "Fer"] {
    place = junction(name, 1 + spots[id] % 4, 1 + spots[id] / 4, 1000 + 100 * rng.below(9))
    area.add_junction(Junction { ..place, is_village: id == 2 or rng.below(4) == 0 })
  }

  for number in 0..8 + rng.below(12) {
    (from, to, level) = (rng.below(6), rng.below(6), rng.below(4))
    link = if area.junctions[to].altitude < area.junctions[from].altitude and rng.below(6) > 0 {
      run("Run {number}", from, to, Level.all[level], 22 - 7 * level + rng.below(6))
    } else {
      closes = clock(16, 0) + rng.below(60)
      lift("Lift {rng.below(9)}", from, to, closes, queue: rng.below(9), ride: 1 + rng.below(9))
    }

    area.add_link(link) catch _ { continue }
    if link.kind is :run(_) and rng.below(4) == 0 {
      area = area.with_run(area.links.size - 1, is_open: false)
    }
  }

  with_random_settings(area, edit rng, clock(16, 0))
}

// Returns a `random_resort` whose lifts are hard to tell apart. They have one of two long names,
// all close at 16:30, and each has a twin that differs in its queue, its ride or its name.
pub fn lookalike_resort(seed: u64) -> Area {
  var rng = random.new(seed), area = random_resort(seed)
  for id, link in copy area.links {
    :lift(it) = link.kind else continue
    name: Name = "Grande Rochette express {rng.below(2)}"
    first = lift(name, link.from, link.to, clock(16, 30), it.queue, link.minutes)
    area.change_link(id, first)
    area.add_link(match rng.below(3) {
      0 => Link { ..first, kind: :lift(Lift { closes: clock(16, 30), queue: it.queue + 10 }) }
      1 => Link { ..first, minutes: link.minutes + 30 }
      else => Link { ..first, name: "{name} bis" }
    })
  }

  area
}

// Returns a `random_resort` whose runs have few names between them, and may have a lift's. Some
// have a twin beside them, which differs only in its difficulty, its minutes or its closing time.
pub fn namesake_resort(seed: u64) -> Area {
  var rng = random.new(seed), area = random_resort(seed)
  for id, link in copy area.links {
    :run(it) = link.kind else continue
    first = Link { ..link, name: "{["Run", "Lift"][rng.below(2)]} {rng.below(3)}" }
    area.change_link(id, first)
    other_level = Level.all[(Int(it.difficulty) + 1) % 4]
    match rng.below(6) {
      0 => area.add_link(run(first.name, link.from, link.to, other_level, link.minutes))
      1 => area.add_link(run(first.name, link.from, link.to, it.difficulty, link.minutes + 30))
      2 => area.add_link(Link { ..first, kind: :run(Run { ..it, closes: clock(15, 0) }) })
      else => {}
    }
  }

  area
}

// Returns a `random_resort` whose lifts and runs have names that are close, but that a reader can
// tell apart unless they're the same.
pub fn accented_resort(seed: u64) -> Area {
  var rng = random.new(seed), area = random_resort(seed)
  names = ["Flégère 2", "Flégère ²", "Flégère2", "Flegere 2", "flégère 2", "Flégère", "Việt 2"]
  for id, link in copy area.links {
    area.change_link(id, Link { ..link, name: names[rng.below(names.size)] })
  }

  area
}

// Returns an `accented_resort` whose names read the same, but have other spaces and encodings.
pub fn respelled_resort(seed: u64) -> Area {
  var rng = random.new(seed), area = accented_resort(seed)
  spaces = ["", " ", "  ", "\u{a0}", "\u{202f}", "\u{3000}", " \u{2009}"]
  for id, link in copy area.links {
    name = link.name
      .replace(" ", spaces[1 + rng.below(6)])
      .replace("é", ["é", "e\u{301}"][rng.below(2)])
      .replace("ệ", ["ệ", "e\u{323}\u{302}", "e\u{302}\u{323}", "ê\u{323}"][rng.below(4)])
    area.change_link(id, Link {
      ..link,
      name: "{spaces[rng.below(7)]}{name}{spaces[rng.below(7)]}",
    })
  }

  area
}

// The junctions of `long_and_short` and `one_chair`, and their runs.
pub const top: Size = 0
pub const vale: Size = 1
pub const low: Size = 2
pub const long: Size = 1
pub const short: Size = 2

//      Top
//   Vale
//        Low
fn top_vale_and_low(links: [Link]) -> Area {
  var area = Area.new()
  area.add_junction(junction("Top", 2, 0, 2000))
  area.add_junction(Junction { ..junction("Vale", 1, 3, 1000), is_village: true })
  area.add_junction(junction("Low", 3, 4, 800))
  for link in links { area.add_link(link) }
  area
}

// Every level can get home here, and a blue skier has two runs to choose from.
pub fn long_and_short() -> Area {
  top_vale_and_low([
    lift("Chair", low, top, closes: clock(16, 0), queue: 5, ride: 10),
    run("Long", top, vale, :green, 55),
    run("Short", top, vale, :blue, 9),
  ])
}

// Returns `long_and_short` with a lift from Top to Vale, which is quicker than either run.
pub fn with_gondola(closes: ClockTime) -> Area {
  var area = long_and_short()
  area.add_link(lift("Gondola", top, vale, closes, queue: 0, ride: 5))
  area
}

// This is for trying one gate's times. A green skier can't get home here, and the other levels can.
pub fn one_chair(closes: ClockTime = clock(16, 0), queue: QueueMinutes = 7) -> Area {
  top_vale_and_low([
    lift("Chair", low, top, closes, queue, ride: 10),
    run("Long", top, vale, :blue, 33),
    run("Short", top, vale, :red, 9),
  ])
}
