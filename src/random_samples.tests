// Random areas for the tests of several modules. The same seed always gives the same area.
//
// `random_area` is for the searches, and has no villages. `random_resort` is for what a planner
// sees and prints. Each `resort_with_…` is a `random_resort` that's awkward in the way that it
// names.
import random
import ./area { Area, ClockTime, Junction, Level, Lift, Link, Name, Run }
import ./samples { clock, junction, lift, run, with_closing, with_end_of_day }

// Returns an area of six junctions, whose lifts and runs close so near together that they often
// interfere.
pub fn random_area(seed: u64) -> Area {
  var rng = random.new(seed), area = Area.new()
  for id in 0..6 { area.add_junction(junction("{id}", id, 0, rng.below(5))) }
  first_closing = if rng.below(4) == 0 { 0 } else { clock(16, 0) }
  for _ in 0..rng.below(18) {
    (from, to, minutes) = (rng.below(6), rng.below(6), 1 + rng.below(12))
    link = if rng.below(3) == 0 {
      lift("Lift", from, to, first_closing + rng.below(40), rng.below(6), minutes)
    } else {
      run("Run", from, to, Level.all[rng.below(4)], minutes)
    }

    area.add_link(link) catch _ { continue }
    if link.kind is :run(_) and rng.below(8) == 0 {
      area = area.with_run(area.links.size - 1, is_open: false)
    }
  }

  with_random_settings(area, edit rng, first_closing)
}

// Returns an area as a planner might draw it, with villages and closed runs. Its six junctions are
// often side by side, and some of its lifts share a name. The harder runs are the quicker ones, so
// that the levels get different times.
pub fn random_resort(seed: u64) -> Area {
  var rng = random.new(seed), area = Area.new(), spots = List.filled_by(12, index => index)
  rng.shuffle(edit spots)
  for id, name in ["Alp", "Bec", "Col", "Dru", "Eau", "Fer"] {
    place = junction(name, 1 + spots[id] % 4, 1 + spots[id] / 4, 1000 + 100 * rng.below(9))
    area.add_junction(Junction { ..place, is_village: id == 2 or rng.below(4) == 0 })
  }

  for number in 0..8 + rng.below(12) {
    (from, to, level) = (rng.below(6), rng.below(6), rng.below(4))
    link = if area.junctions[to].altitude < area.junctions[from].altitude and rng.below(6) > 0 {
      run("Run {number}", from, to, Level.all[level], 22 - 7 * level + rng.below(6))
    } else {
      closes = clock(16, 0) + rng.below(60)
      lift("Lift {rng.below(9)}", from, to, closes, queue: rng.below(9), ride: 1 + rng.below(9))
    }

    area.add_link(link) catch _ { continue }
    if link.kind is :run(_) and rng.below(4) == 0 {
      area = area.with_run(area.links.size - 1, is_open: false)
    }
  }

  with_random_settings(area, edit rng, clock(16, 0))
}

// Some areas get closing times for some of their runs, and some a dusk, soon after `first_closing`.
// Some get a margin.
fn with_random_settings(take area: Area, edit rng: random.Rng, first_closing: ClockTime) -> Area {
  if rng.below(2) == 0 {
    for id in 0..area.links.size {
      if area.links[id].kind is :run(_) and rng.below(2) == 0 {
        area = with_closing(area, id, first_closing + rng.below(60))
      }
    }
  }

  dusk: ClockTime? = if rng.below(3) == 0 { first_closing + rng.below(90) } else { none }
  with_end_of_day(area, dusk, margin: rng.below([1, 1, 16, 121][rng.below(4)]))
}

// Returns a `random_resort` whose lifts are hard to tell apart. They have one of two long names,
// all close at 16:30, and each has a twin that differs in its queue, its ride or its name.
pub fn resort_with_twin_lifts(seed: u64) -> Area {
  var rng = random.new(seed), area = random_resort(seed)
  for id, link in copy area.links {
    :lift(it) = link.kind else continue
    name: Name = "Grande Rochette express {rng.below(2)}"
    first = lift(name, link.from, link.to, clock(16, 30), it.queue, link.minutes)
    area.change_link(id, first)
    area.add_link(match rng.below(3) {
      0 => Link { ..first, kind: :lift(Lift { closes: clock(16, 30), queue: it.queue + 10 }) }
      1 => Link { ..first, minutes: link.minutes + 30 }
      else => Link { ..first, name: "{name} bis" }
    })
  }

  area
}

// Returns a `random_resort` whose runs have few names between them, and may have a lift's. Some
// have a twin beside them, which differs only in its difficulty, its minutes or its closing time.
pub fn resort_with_twin_runs(seed: u64) -> Area {
  var rng = random.new(seed), area = random_resort(seed)
  for id, link in copy area.links {
    :run(it) = link.kind else continue
    first = Link { ..link, name: "{["Run", "Lift"][rng.below(2)]} {rng.below(3)}" }
    area.change_link(id, first)
    other_level = Level.all[(Int(it.difficulty) + 1) % 4]
    match rng.below(6) {
      0 => area.add_link(run(first.name, link.from, link.to, other_level, link.minutes))
      1 => area.add_link(run(first.name, link.from, link.to, it.difficulty, link.minutes + 30))
      2 => area.add_link(Link { ..first, kind: :run(Run { ..it, closes: clock(15, 0) }) })
      else => {}
    }
  }

  area
}

// Returns a `random_resort` whose lifts and runs have names that are close, but that a reader can
// tell apart unless they're the same.
pub fn resort_with_similar_names(seed: u64) -> Area {
  var rng = random.new(seed)
  names = ["Flégère 2", "Flégère ²", "Flégère2", "Flegere 2", "flégère 2", "Flégère", "Việt 2"]
  with_link_names(random_resort(seed), _ => names[rng.below(names.size)])
}

// Returns the `resort_with_similar_names` for this seed, with other spaces and encodings of accents
// in its links' names. Each reads as it did.
pub fn resort_with_invisible_differences(seed: u64) -> Area {
  var rng = random.new(seed)
  spaces = ["", " ", "  ", "\u{a0}", "\u{202f}", "\u{3000}", " \u{2009}"]
  with_link_names(resort_with_similar_names(seed), name => {
    respelled = name
      .replace(" ", spaces[1 + rng.below(6)])
      .replace("é", ["é", "e\u{301}"][rng.below(2)])
      .replace("ệ", ["ệ", "e\u{323}\u{302}", "e\u{302}\u{323}", "ê\u{323}"][rng.below(4)])
    "{spaces[rng.below(7)]}{respelled}{spaces[rng.below(7)]}"
  })
}

// Returns a `random_resort` in which the names are of many lengths, and some have wide letters.
pub fn resort_with_long_names(seed: u64) -> Area {
  var rng = random.new(seed)
  area = with_junction_names(
    random_resort(seed),
    name => name + ["x", "山"][rng.below(2)].repeat(rng.below(40)),
  )
  with_link_names(area, name => name + ["y", "谷"][rng.below(2)].repeat(rng.below(40)))
}

// Returns a `resort_with_twin_runs` in which every name begins with this word.
pub fn resort_with_prefixed_names(seed: u64, word: Str) -> Area {
  area = with_junction_names(resort_with_twin_runs(seed), name => "{word} {name}")
  with_link_names(area, name => "{word} {name}")
}

fn with_junction_names(take area: Area, rename: fn(Str) -> Text) -> Area {
  for id, it in copy area.junctions {
    area.change_junction(id, Junction { ..it, name: rename(it.name) })
  }

  area
}

fn with_link_names(take area: Area, rename: fn(Str) -> Text) -> Area {
  for id, link in copy area.links {
    area.change_link(id, Link { ..link, name: rename(link.name) })
  }

  area
}
