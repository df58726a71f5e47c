// These tests read whole screens, cell by cell and with their colors, and compare them with the
// plain search in model.tests.
import extra/tui
import ./app { App }
import ./area { Area, Junction, Level }
import ./gate_counter { GateCounter }
import ./itinerary
import ./model
import ./random_samples {
  random_resort, resort_with_invisible_differences, resort_with_long_names,
  resort_with_similar_names, resort_with_twin_lifts,
}
import ./samples { junction, run }
import ./session { Place, press, press_with_counter, words }
import ./timetable { Skier }

fn expected_place(area: Area, skier: Skier, id: Size) -> Place {
  today = model.leave_by(area, skier, id)
  mark = if today == model.leave_by(model.reopened(area), skier, id) { "" } else { "▼" }
  Place {
    label: if id == skier.home { "HOME" } else { "{mark}{today}" },
    is_shaded: today == "no way",
  }
}

// Chooses one of the villages and a level by their keys, and returns who that should be.
fn choose_skier(edit app: App, turns: u8, level: Level) -> Skier {
  villages = app.area.villages()
  _ = press(edit app, "{"v".repeat(turns % 3)}{Int(level) + 1}")
  Skier { home: villages[turns % 3 % villages.size], level }
}

test "every label, mark and shade on the map agrees with a plain search" (
  seed: u64,
  turns: u8,
  level: Level,
) {
  var app = App.new(random_resort(seed))
  skier = choose_skier(edit app, turns, level)
  screen = press(edit app, "")
  for id, junction in app.area.junctions {
    expect screen.place(junction.name) == expected_place(app.area, skier, id)
  }
}

test "the labels and the shade agree with a plain search when the map has scrolled" (
  seed: u64,
  level: Level,
) {
  var app = App.new(random_resort(seed))
  skier = choose_skier(edit app, 0, level)
  expected = List.filled_by(6, id => expected_place(app.area, skier, id))

  // This leaves the map a single row of spots.
  size = (35, 10 + model.end_of_day_lines(app.area).size)
  for _ in 0..6 {
    screen = press(edit app, "\t", size)
    for id, junction in app.area.junctions {
      shown = screen.place(junction.name)
      expect shown == expected[id] or (shown is none and junction.spot != app.cursor)
    }
  }
}

type Edit =
  | next_junction
  | next_link
  | close_or_open
  | delete
  | undo
  | next_village
  | set_dusk
  | clear_dusk

table key(made: Edit) -> Str {
  :next_junction => "\t"
  :next_link     => " "
  :close_or_open => " c"
  :delete        => "d"
  :undo          => "u"
  :next_village  => "v"
  :set_dusk      => "t16:40\r7\r"
  :clear_dusk    => "tnone\r0\r"
}

type Edits = List<Edit> where it.size <= 12

test "the map is up to date after every edit" (seed: u64, level: Level, edits: Edits) {
  var app = App.new(random_resort(seed))
  _ = choose_skier(edit app, 0, level)
  for made in edits {
    screen = press(edit app, key(made))
    skier = app.skier() else continue
    for id, junction in app.area.junctions {
      expect screen.place(junction.name) == expected_place(app.area, skier, id)
    }
  }
}

test "shade doesn't spill onto a neighbor that has a way home" {
  var area = Area.new()
  area.add_junction(Junction { ..junction("Vale", 0, 6, 1000), is_village: true })
  area.add_junction(junction("Trap", 3, 2, 2000))
  (x, y) = each((3, 1), (3, 3), (2, 2), (4, 2))
  area.add_junction(junction("Safe", x, y, 2000))
  area.add_link(run("Way", 2, 0, :green, 5))

  var app = App.new(area)
  screen = press(edit app, "")
  expect screen.place("Trap") == Place { label: "no way", is_shaded: true }
  expect screen.place("Safe") == Place { label: "any time", is_shaded: false }
}

const titles = ["● green", "■ blue", "▲ red", "◆ black"]

fn by_level(time: fn(Level) -> Text) -> Text {
  Level.all.map(level => "{titles[Int(level)]} {time(level)}").join(" ")
}

test "the header and the rows below the map agree with a plain search" (
  seed: u64,
  turns: u8,
  level: Level,
) {
  area = random_resort(seed)
  var app = App.new(area)
  skier = choose_skier(edit app, turns, level)
  screen = press(edit app, "\t".repeat(turns % 7))
  id = app.junction() else panic("Tab goes to a junction")
  expect screen.rows()[0].contains("Home: {area.junctions[skier.home].name} (v)")

  // The three rows of details are just below the map.
  details = 19 - model.end_of_day_lines(area).size
  expect screen.rows()[details + 3..22] == model.end_of_day_lines(area)
  expect screen.rows()[details + 1]
    == "Leave by {by_level(it => model.leave_by(area, Skier { ..skier, level: it }, id))}"

  // The chosen level stands out, in the header and among the times.
  (today, title) = (model.leave_by(area, skier, id), titles[Int(level)])
  highlighted = screen.highlighted_text.lines().map(line => words(line))
  expect highlighted[0] == "{Int(level) + 1} {title}" and highlighted.last() == "{title} {today}"

  usual = model.leave_by(model.reopened(area), skier, id)
  expect screen.rows()[details].ends_with("({usual} with every run open)") == (usual != today)

  for link in area.links.filter(link => link.from == id) {
    shown = press(edit app, " ").rows()
    expect shown[details].starts_with(
      "{link.name} to {area.junctions[link.to].name}: {link.minutes} min"
    )
    expect shown[details].ends_with(model.run_closing_text(link))
    expect shown[details + 1]
      == "Take it by {by_level(it => model.take_by(area, Skier { ..skier, level: it }, link))}"
  }
}

test "the table of gates agrees with a plain search" (seed: u64, turns: u8, level: Level) {
  area = random_resort(seed)
  var app = App.new(area)
  skier = choose_skier(edit app, turns, level)
  var expected: List<Text> = ["Lift Closes {titles.join(" ")}"]
  for link in area.links.sorted_by(link => link.name[..]) {
    :lift(lift) = link.kind else continue
    times = model.warnings(area, skier.home, link)
    expected.push("{link.name} {model.time_text(lift.closes)} {times.join(" ")}")
    if area.links.count(other => other.name == link.name) > 1 {
      (from, to) = (area.junctions[link.from].name, area.junctions[link.to].name)
      expected.push("{from} to {to}, {link.minutes} min, queue {lift.queue} min")
    }
  }

  shown = press(edit app, "g", (80, 50)).rows()
  expect shown[1].contains("get home to {area.junctions[skier.home].name}")
  expect shown[2..46].filter(row => not row.is_empty()) == expected
  below = model.end_of_day_lines(area)
  expect shown[48 - below.size..48] == below
}

test "the count of changed gates is up to date after every edit" (seed: u64, edits: Edits) {
  var app = App.new(random_resort(seed)), counter = GateCounter.new()
  _ = press_with_counter(edit app, edit counter, ["g"])
  for made in edits {
    line = press_with_counter(edit app, edit counter, ["g{key(made)}g"]).rows()[22]
    skier = app.skier() else return
    if model.reopened(app.area) != app.area {
      expect line.ends_with(": {model.gate_counts(app.area, skier.home)}")
    }
  }
}

fn is_name_or_its_start(shown: Str, name: Str) -> Bool {
  shown == name
    or (shown.strip_suffix("…") is some(start) and start.size >= 3 and name.starts_with(start))
}

test "the line about closures is true of all that it names, and only its names are shortened" (
  seed: u64,
  turns: u8,
  level: Level,
  is_on_table: Bool,
) {
  area = each(random_resort(seed), resort_with_long_names(seed))
  var app = App.new(area)
  skier = choose_skier(edit app, turns, level)
  columns = 80 + Int(turns) % 16
  line = press(edit app, if is_on_table { "g" } else { "" }, (columns, 24)).rows()[22]
  closed = area.links.filter(link => link.kind is :run(run) and not run.is_open)
  if closed.is_empty() {
    expect line == ""
    return
  }

  (runs, verb) = if closed.size == 1 {
    ("{closed[0].name}", "is")
  } else {
    ("{closed.size} runs", "are")
  }

  (scope, counts) = if is_on_table {
    ("Gates changed for", model.gate_counts(area, skier.home))
  } else {
    ("{["Green", "Blue", "Red", "Black"][Int(level)]} to", model.junction_counts(area, skier))
  }

  village = area.junctions[skier.home].name
  whole = "{runs} {verb} closed. {scope} {village}: {counts}"
  if tui.display_width(whole) <= columns {
    expect line == whole
    return
  }

  (shown_runs, rest) = line.cut_text(" {verb} closed. {scope} ")
  expect shown_runs == runs or (closed.size == 1 and is_name_or_its_start(shown_runs, runs))
  expect rest?.strip_suffix(": {counts}") is some(shown) and is_name_or_its_start(shown, village)

  // Each name may fall a column short, since a wide letter can't be split.
  expect tui.display_width(line) >= columns - 2
}

// `about` is all that the table says of a gate, apart from its warning times.
data GateEntry { about: Text, times: Text }

test "gates that could be taken for each other in the table give the same times" (seed: u64) {
  var app = App.new(resort_with_twin_lifts(seed)), entries = List<GateEntry>()
  table_end = 197 - model.end_of_day_lines(app.area).size
  for row in press(edit app, "g", (80, 200)).rows()[3..table_end] {
    // An entry begins with the row that has its closing time.
    if row.cut_text("16:30") is (name, some(times)) {
      entries.push(GateEntry { about: name, times })
    } else if not row.is_empty() {
      entries[entries.size - 1].about.add(row)
    }
  }

  expect entries.size == app.area.links.count(link => link.kind is :lift(_))
  for entry in entries {
    expect entries.all(other => other.about != entry.about or other.times == entry.times)
  }
}

test "a gate has its details exactly if another's name reads the same, however it's spelled" (
  seed: u64,
) {
  (plain, area) = (resort_with_similar_names(seed), resort_with_invisible_differences(seed))
  lifts = List.filled_by(area.links.size, id => id).filter(id => area.links[id].kind is :lift(_))
  expected = lifts
    .sorted_by(id => area.links[id].name[..])
    .map(id => lifts.count(other => plain.links[other].name == plain.links[id].name) > 1)

  var app = App.new(area), has_details = List<Bool>()
  for row in press(edit app, "g", (80, 60)).rows() {
    if row.contains(" 16:") and not row.starts_with("Off the runs") { has_details.push(false) }
    if row.contains(" min, queue ") { has_details[has_details.size - 1] = true }
  }

  expect has_details == expected
}

test "the route that's shown is for the chosen junction, village and level" (
  seed: u64,
  turns: u8,
  level: Level,
) {
  var app = App.new(random_resort(seed))
  skier = choose_skier(edit app, turns, level)
  screen = press(edit app, "{"\t".repeat(turns % 7)}\r")
  start = app.junction() else panic("Tab goes to a junction")
  expect screen.contains("The way home for a {level.name} skier")
  shown = screen.dialog_rows()
  expected = itinerary.lines(app.area, skier, start).map(line => words(line))

  // The sentence for "no way" takes two rows if it names the margin.
  is_wrapped = expected[0].starts_with("No ") and app.area.end_of_day.margin > 0
  expect expected == if is_wrapped { [shown.join(" ")] } else { shown }
}
