// A slow, plain version of the times, for tests to compare with. It skis forward from a given
// minute and tries every route, where `solve` works back from home. Keep it apart from the
// program's code, even for wording.
import ./area { Area, Level, Link }
import ./timetable { Skier }

// Returns when the skier gets to the end of this link, or none if they can't take it.
pub fn arrival(area: Area, link: Link, level: Level, now: Int) -> Int? {
  match link.kind {
    :lift(it) => if now + it.queue < it.closes { now + it.queue + link.minutes } else { none }
    :run(it) => {
      is_downhill = area.junctions[link.from].altitude > area.junctions[link.to].altitude
      is_suitable = Level.all[..Int(level) + 1].has(it.difficulty)
      is_roped_off = it.closes is some(closes) and closes <= now
      is_too_dark = area.end_of_day.dusk is some(dusk) and dusk < now + link.minutes
      if it.is_open and is_downhill and is_suitable and not is_roped_off and not is_too_dark {
        now + link.minutes
      } else {
        none
      }
    }
  }
}

pub fn gets_home(area: Area, skier: Skier, at: Size, now: Int) -> Bool {
  gets_home_within(area, skier, at, now, area.junctions.size - 1)
}

// Tries every route of up to `links_left` links.
fn gets_home_within(area: Area, skier: Skier, at: Size, now: Int, links_left: Int) -> Bool {
  at == skier.home
    or (links_left > 0
      and area.links.any(
        link => link.from == at
          and arrival(area, link, skier.level, now) is some(then)
          and gets_home_within(area, skier, link.to, then, links_left - 1)
      ))
}

// Returns whether an "any time" route may take this link.
pub fn never_closes(link: Link) -> Bool { link.kind is :run(run) and run.closes is none }

// Returns the soonest that any route gets the skier home, or none if none does.
pub fn soonest_home(area: Area, skier: Skier, at: Size, now: Int, is_any_time: Bool) -> Int? {
  soonest_within(area, skier, at, now, is_any_time, area.junctions.size - 1)
}

fn soonest_within(
  area: Area,
  skier: Skier,
  at: Size,
  now: Int,
  is_any_time: Bool,
  links_left: Int,
) -> Int? {
  if at == skier.home { return now }
  if links_left == 0 { return none }

  ways_out = area.links.filter(link => link.from == at and (not is_any_time or never_closes(link)))
  times = ways_out.filter_map(link => {
    then = try arrival(area, link, skier.level, now)
    soonest_within(area, skier, link.to, then, is_any_time, links_left - 1)
  })

  times.min()
}

// The worst place to lose the margin is at the very start, which makes the skier late for
// everything.
pub fn delayed(area: Area, now: Int) -> Int { now + area.end_of_day.margin }

// Returns the label for leaving this junction.
pub fn leave_by(area: Area, skier: Skier, at: Size) -> Text {
  last_minute(now => gets_home(area, skier, at, delayed(area, now)))
}

// Returns the label for leaving by this link.
pub fn take_by(area: Area, skier: Skier, link: Link) -> Text {
  last_minute(
    now => arrival(area, link, skier.level, delayed(area, now)) is some(then)
      and gets_home(area, skier, link.to, then)
  )
}

// Returns what a lift's gate should say, for green, blue, red and black in that order.
pub fn warnings(area: Area, home: Size, lift: Link) -> List<Text> {
  [Level.green, :blue, :red, :black].map(
    level => take_by(area, Skier { home, level }, lift).replace("no way", "don't ride")
  )
}

// Returns what a lift's sign should say, which is each warning time rounded down to end in 0 or 5.
pub fn printed_warnings(area: Area, home: Size, lift: Link) -> List<Text> {
  warnings(area, home, lift).map(text => match text[text.size - 1] {
    '1'..='4' => "{text[..4]}0"
    '6'..='9' => "{text[..4]}5"
    else => "{text}"
  })
}

// It can search by halves, since a route that works at one time also works earlier.
fn last_minute(works: fn(Int) -> Bool) -> Text {
  var good = 0, bad = 24 * 60
  if not works(good) { return "no way" }
  if works(bad) { return "any time" }
  while bad - good > 1 {
    middle = (good + bad) / 2
    if works(middle) { good = middle } else { bad = middle }
  }

  time_text(good)
}

pub fn time_text(minutes: Int) -> Text {
  "{(minutes / 60).zero_pad(2)}:{(minutes % 60).zero_pad(2)}"
}

// Returns the area as it is on a day with no closures.
pub fn reopened(area: Area) -> Area {
  var open = copy area
  for id, link in area.links {
    if link.kind is :run(_) { open = open.with_run(id, is_open: true) }
  }

  open
}

// Returns how the line about closures should end, below the map.
pub fn junction_counts(area: Area, skier: Skier) -> Text {
  var cut_off = 0, earlier = 0
  for id in 0..area.junctions.size {
    today = leave_by(area, skier, id)
    if today == leave_by(reopened(area), skier, id) { continue }
    if today == "no way" { cut_off += 1 } else { earlier += 1 }
  }

  if cut_off + earlier == 0 { return "no junction's time changes." }
  "{cut_off.with_noun("junction", "junctions")} cut off, {earlier} to leave earlier."
}

// Returns how the line about closures should end, below the table of gates.
pub fn gate_counts(area: Area, home: Size) -> Text {
  lifts = area.links.filter(link => link.kind is :lift(_))
  changed = lifts.count(link => warnings(area, home, link) != warnings(reopened(area), home, link))
  "{changed} of {lifts.size}."
}

// Returns the words for a run's closing time, if it's a run that has one.
pub fn run_closing_text(link: Link) -> Text {
  if link.kind is :run(run) and run.closes is some(time) {
    ", closes {time_text(time)}"
  } else {
    ""
  }
}

// Returns the line that says what the times allow for, if there's to be one.
pub fn end_of_day_lines(area: Area) -> List<Text> {
  match (area.end_of_day.dusk, area.end_of_day.margin) {
    (none, 0) => []
    (some(dusk), 0) => ["Off the runs by {time_text(dusk)}."]
    (none, margin) => ["Times keep {margin} min in hand."]
    (some(dusk), margin) => ["Off the runs by {time_text(dusk)}. Times keep {margin} min in hand."]
  }
}
