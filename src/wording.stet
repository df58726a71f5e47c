// The words and symbols that the screen and the printed signs share.
import unicode
import ./area { Area, EndOfDay, Level, Lift, Link, Run }
import ./clock_text
import ./timetable { Departure }

// Each level has a shape, so that it can be told without color.
table level_mark(level: Level) -> Str {
  :green => "●"
  :blue  => "■"
  :red   => "▲"
  :black => "◆"
}

pub fn level_title(level: Level) -> Text { "{level_mark(level)} {level.name}" }

pub fn link_mark(link: Link) -> Str {
  match link.kind {
    :lift(_) => "╥"
    :run(run) => if run.is_open { level_mark(run.difficulty) } else { "✕" }
  }
}

pub fn link_title(link: Link) -> Text { "{link_mark(link)} {link.name}" }

// How many of some lifts or runs have each name, as a person reads it.
pub type NameCounts { by_reading: Map<Text, Int> }

pub fn NameCounts.among(area: Area, is_counted: fn(Link) -> Bool) -> NameCounts {
  var by_reading = Map<Text, Int>()
  for link in area.links {
    if is_counted(link) { by_reading.increment(reading(link.name)) }
  }

  NameCounts { by_reading }
}

pub fn NameCounts.is_shared(self, name: Str) -> Bool {
  @by_reading.get(reading(name)) is some(count) and count > 1
}

// Leaves out what can't be seen of a name: spaces at its ends, the kind and length of those between
// its words, and how its accents are encoded. Case can be seen, so this isn't `unicode.name_key`.
fn reading(name: Str) -> Text { unicode.words(unicode.nfc(name)).join(" ") }

// With its closing time, this is all that a lift's warning times depend on. So it tells apart any
// two lifts of one name whose times differ. `shown` gives the text for a junction's name.
pub fn lift_details(area: Area, link: Link, lift: Lift, shown: fn(Str) -> Text) -> Text {
  (from, to) = (area.junctions[link.from].name, area.junctions[link.to].name)
  "{shown(from)} to {shown(to)}, {link.minutes} min, queue {lift.queue} min"
}

// This goes at the end of what's said about a run. It's empty if the run has no closing time.
pub fn closing_note(run: Run) -> Text {
  if run.closes is some(time) { ", closes {clock_text.format(time)}" } else { "" }
}

// Says what the times allow for. Returns none if there's no dusk and no margin.
pub fn end_of_day_text(end_of_day: EndOfDay) -> Text? {
  var sentences = List<Text>()
  if end_of_day.dusk is some(dusk) { sentences.push("Off the runs by {clock_text.format(dusk)}.") }
  if end_of_day.margin > 0 {
    sentences.push("Times keep {end_of_day.margin} min in hand.")
  }

  if sentences.is_empty() { none } else { sentences.join(" ") }
}

pub fn departure_text(departure: Departure) -> Text {
  match departure {
    :no_way => "no way"
    :by(time) => clock_text.format(time)
    :any_time => "any time"
  }
}

// A gate's sign only says that this lift won't do. There may be another way home from its foot.
pub fn warning_text(departure: Departure) -> Text {
  if departure is :no_way { "don't ride" } else { departure_text(departure) }
}
