// These tests read whole screens, cell by cell and with their colors, and compare them with the
// plain search in model.tests.
import random
import extra/term_ui as ui
import extra/tui { Color, Frame, Style }
import ./app { App }
import ./area { Area, Junction, Level, Link }
import ./gate_counter { GateCounter }
import ./itinerary
import ./model
import ./samples {
  accented_resort, junction, lookalike_resort, random_resort, respelled_resort, run,
}
import ./timetable { Skier }
import ./view

fn press(edit app: App, keys: Str, size: (Int, Int) = (80, 24)) -> Frame {
  var counter = GateCounter.new()
  press_with(edit app, edit counter, keys, size)
}

// This is for a test that keeps one counter from key to key, as the program does.
fn press_with(
  edit app: App,
  edit counter: GateCounter,
  keys: Str,
  size: (Int, Int) = (80, 24),
) -> Frame {
  var session = ui.Session.new(size)
  session.send_keys(keys, uses_alt: false)
  session.render((edit provider) => with ui.View = edit provider {
    view.show(edit app, edit counter)
  })
}

data Cell { char: Char, style: Style }

// Returns the first of the three rows of details, which are just below the map.
fn details_row(area: Area, frame: Frame) -> Int {
  frame.rows - 5 - model.end_of_day_lines(area).size
}

// Returns the rows between the header and the details.
fn map_cells(frame: Frame, area: Area) -> List<List<Cell>> {
  frame.runs()[1..details_row(area, frame)]
    .map(runs => runs.flat_map(run => run.text.char_list()
      .map(char => Cell { char, style: run.style })))
}

fn text_of(cells: [Cell]) -> Text {
  var text = ""
  for cell in cells { text.push_char(cell.char) }
  text
}

const shade = Color.numbered(252)

// What's drawn in a junction's spot, which is 11 columns by 2 rows.
data Place { label: Text, is_shaded: Bool }

// Finds the junction by its name, and returns none if that's out of sight.
fn place(cells: [List<Cell>], name: Str) -> Place? {
  for row, line in cells {
    (before, some(_)) = text_of(line).cut_text(name) else continue
    left = before.char_count() / 11 * 11
    (above, below) = (line[left..left + 11], cells[row + 1][left..left + 11])

    // A label is the only thing that's written in white.
    label = text_of(below.filter(cell => cell.style.color == :numbered(255)))
    return Place {
      label: label.trim_chars(ascii_set(" []<>^v")),
      is_shaded: (above + below).any(cell => cell.style.background == shade),
    }
  }

  none
}

fn expected_place(area: Area, skier: Skier, id: Size) -> Place {
  today = model.leave_by(area, skier, id)
  mark = if today == model.leave_by(model.reopened(area), skier, id) { "" } else { "▼" }
  Place {
    label: if id == skier.home { "HOME" } else { "{mark}{today}" },
    is_shaded: today == "no way",
  }
}

// Chooses one of the villages and a level by their keys, and returns who that should be.
fn choose_skier(edit app: App, turns: u8, level: Level) -> Skier {
  villages = app.area.villages()
  _ = press(edit app, "{"v".repeat(turns % 3)}{Int(level) + 1}")
  Skier { home: villages[turns % 3 % villages.size], level }
}

test "every label, mark and shade on the map agrees with a plain search" (
  seed: u64,
  turns: u8,
  level: Level,
) {
  var app = App.new(random_resort(seed))
  skier = choose_skier(edit app, turns, level)
  cells = map_cells(press(edit app, ""), app.area)
  for id, junction in app.area.junctions {
    expect place(cells, junction.name) == expected_place(app.area, skier, id)
  }
}

test "they still agree when the map has scrolled" (seed: u64, level: Level) {
  var app = App.new(random_resort(seed))
  skier = choose_skier(edit app, 0, level)
  expected = List.filled_by(6, id => expected_place(app.area, skier, id))

  // This leaves the map a single row of spots.
  size = (35, 10 + model.end_of_day_lines(app.area).size)
  for _ in 0..6 {
    cells = map_cells(press(edit app, "\t", size), app.area)
    for id, junction in app.area.junctions {
      shown = place(cells, junction.name)
      expect shown == expected[id] or (shown is none and junction.spot != app.cursor)
    }
  }
}

type Edit =
  | next_junction
  | next_link
  | close_or_open
  | delete
  | undo
  | next_village
  | set_dusk
  | clear_dusk

table key(made: Edit) -> Str {
  :next_junction => "\t"
  :next_link     => " "
  :close_or_open => " c"
  :delete        => "d"
  :undo          => "u"
  :next_village  => "v"
  :set_dusk      => "t16:40\r7\r"
  :clear_dusk    => "tnone\r0\r"
}

type Edits = List<Edit> where it.size <= 12

test "the map is up to date after every edit" (seed: u64, level: Level, edits: Edits) {
  var app = App.new(random_resort(seed))
  _ = choose_skier(edit app, 0, level)
  for made in edits {
    cells = map_cells(press(edit app, key(made)), app.area)
    skier = app.skier() else continue
    for id, junction in app.area.junctions {
      expect place(cells, junction.name) == expected_place(app.area, skier, id)
    }
  }
}

test "shade doesn't spill onto a neighbor that has a way home" {
  var area = Area.new()
  area.add_junction(Junction { ..junction("Vale", 0, 6, 1000), is_village: true })
  area.add_junction(junction("Trap", 3, 2, 2000))
  (x, y) = each((3, 1), (3, 3), (2, 2), (4, 2))
  area.add_junction(junction("Safe", x, y, 2000))
  area.add_link(run("Way", 2, 0, :green, 5))

  var app = App.new(area)
  cells = map_cells(press(edit app, ""), app.area)
  expect place(cells, "Trap") == Place { label: "no way", is_shaded: true }
  expect place(cells, "Safe") == Place { label: "any time", is_shaded: false }
}

// Returns the screen's rows, without borders and with one space between words.
fn rows(frame: Frame) -> List<Text> {
  frame.text().lines().map(line => words(line.replace("│", " ")))
}

fn words(line: Str) -> Text { line.words().list().join(" ") }

const titles = ["● green", "■ blue", "▲ red", "◆ black"]

fn by_level(time: fn(Level) -> Text) -> Text {
  Level.all.map(level => "{titles[Int(level)]} {time(level)}").join(" ")
}

test "the header and the rows below the map agree with a plain search" (
  seed: u64,
  turns: u8,
  level: Level,
) {
  area = random_resort(seed)
  var app = App.new(area)
  skier = choose_skier(edit app, turns, level)
  frame = press(edit app, "\t".repeat(turns % 7))
  id = app.junction() else panic("Tab goes to a junction")
  expect rows(frame)[0].contains("Home: {area.junctions[skier.home].name} (v)")
  details = details_row(area, frame)
  expect rows(frame)[details + 3..22] == model.end_of_day_lines(area)
  expect rows(frame)[details + 1]
    == "Leave by {by_level(it => model.leave_by(area, Skier { ..skier, level: it }, id))}"

  // The chosen level stands out, in the header and among the times.
  (today, title) = (model.leave_by(area, skier, id), titles[Int(level)])
  highlighted = ui.highlighted_text(frame).lines().map(line => words(line))
  expect highlighted[0] == "{Int(level) + 1} {title}" and highlighted.last() == "{title} {today}"

  usual = model.leave_by(model.reopened(area), skier, id)
  expect rows(frame)[details].ends_with("({usual} with every run open)") == (usual != today)

  for link in area.links.filter(link => link.from == id) {
    shown = rows(press(edit app, " "))
    expect shown[details].starts_with(
      "{link.name} to {area.junctions[link.to].name}: {link.minutes} min"
    )
    expect shown[details].ends_with(model.run_closing_text(link))
    expect shown[details + 1]
      == "Take it by {by_level(it => model.take_by(area, Skier { ..skier, level: it }, link))}"
  }
}

test "the table of gates agrees with a plain search" (seed: u64, turns: u8, level: Level) {
  area = random_resort(seed)
  var app = App.new(area)
  skier = choose_skier(edit app, turns, level)
  var expected: List<Text> = ["Lift Closes {titles.join(" ")}"]
  for link in area.links.sorted_by(link => link.name[..]) {
    :lift(lift) = link.kind else continue
    times = model.warnings(area, skier.home, link)
    expected.push("{link.name} {model.time_text(lift.closes)} {times.join(" ")}")
    if area.links.count(other => other.name == link.name) > 1 {
      (from, to) = (area.junctions[link.from].name, area.junctions[link.to].name)
      expected.push("{from} to {to}, {link.minutes} min, queue {lift.queue} min")
    }
  }

  shown = rows(press(edit app, "g", (80, 50)))
  expect shown[1].contains("get home to {area.junctions[skier.home].name}")
  expect shown[2..46].filter(row => not row.is_empty()) == expected
  below = model.end_of_day_lines(area)
  expect shown[48 - below.size..48] == below
}

// Returns a `random_resort` in which the names are of many lengths, and some have wide letters.
fn long_named_resort(seed: u64) -> Area {
  var rng = random.new(seed), area = random_resort(seed)
  for id, junction in copy area.junctions {
    name = junction.name + ["x", "山"][rng.below(2)].repeat(rng.below(40))
    area.change_junction(id, Junction { ..junction, name })
  }

  for id, link in copy area.links {
    name = link.name + ["y", "谷"][rng.below(2)].repeat(rng.below(40))
    area.change_link(id, Link { ..link, name })
  }

  area
}

fn junction_counts(area: Area, skier: Skier) -> Text {
  var cut_off = 0, earlier = 0
  for id in 0..area.junctions.size {
    today = model.leave_by(area, skier, id)
    if today == model.leave_by(model.reopened(area), skier, id) { continue }
    if today == "no way" { cut_off += 1 } else { earlier += 1 }
  }

  if cut_off + earlier == 0 { return "no junction's time changes." }
  "{cut_off.with_noun("junction", "junctions")} cut off, {earlier} to leave earlier."
}

fn gate_counts(area: Area, home: Size) -> Text {
  lifts = area.links.filter(link => link.kind is :lift(_))
  changed = lifts.count(
    link => model.warnings(area, home, link) != model.warnings(model.reopened(area), home, link)
  )
  "{changed} of {lifts.size}."
}

test "the count of changed gates is up to date after every edit" (seed: u64, edits: Edits) {
  var app = App.new(random_resort(seed)), counter = GateCounter.new()
  _ = press_with(edit app, edit counter, "g")
  for made in edits {
    line = rows(press_with(edit app, edit counter, "g{key(made)}g"))[22]
    skier = app.skier() else return
    if model.reopened(app.area) != app.area {
      expect line.ends_with(": {gate_counts(app.area, skier.home)}")
    }
  }
}

fn is_name_or_its_start(shown: Str, name: Str) -> Bool {
  shown == name
    or (shown.strip_suffix("…") is some(start) and start.size >= 3 and name.starts_with(start))
}

test "the line about closures is true of all that it names, and only its names are shortened" (
  seed: u64,
  turns: u8,
  level: Level,
  is_on_table: Bool,
) {
  area = each(random_resort(seed), long_named_resort(seed))
  var app = App.new(area)
  skier = choose_skier(edit app, turns, level)
  columns = 80 + Int(turns) % 16
  line = rows(press(edit app, if is_on_table { "g" } else { "" }, (columns, 24)))[22]
  closed = area.links.filter(link => link.kind is :run(run) and not run.is_open)
  if closed.is_empty() {
    expect line == ""
    return
  }

  (runs, verb) = if closed.size == 1 {
    ("{closed[0].name}", "is")
  } else {
    ("{closed.size} runs", "are")
  }

  (scope, counts) = if is_on_table {
    ("Gates changed for", gate_counts(area, skier.home))
  } else {
    ("{["Green", "Blue", "Red", "Black"][Int(level)]} to", junction_counts(area, skier))
  }

  village = area.junctions[skier.home].name
  whole = "{runs} {verb} closed. {scope} {village}: {counts}"
  if tui.display_width(whole) <= columns {
    expect line == whole
    return
  }

  (shown_runs, rest) = line.cut_text(" {verb} closed. {scope} ")
  expect shown_runs == runs or (closed.size == 1 and is_name_or_its_start(shown_runs, runs))
  expect rest?.strip_suffix(": {counts}") is some(shown) and is_name_or_its_start(shown, village)

  // Each name may fall a column short, since a wide letter can't be split.
  expect tui.display_width(line) >= columns - 2
}

// `about` is all that the table says of a gate, apart from its warning times.
data GateEntry { about: Text, times: Text }

test "gates that could be taken for each other in the table give the same times" (seed: u64) {
  var app = App.new(lookalike_resort(seed)), entries = List<GateEntry>()
  table_end = 197 - model.end_of_day_lines(app.area).size
  for row in rows(press(edit app, "g", (80, 200)))[3..table_end] {
    // An entry begins with the row that has its closing time.
    if row.cut_text("16:30") is (name, some(times)) {
      entries.push(GateEntry { about: name, times })
    } else if not row.is_empty() {
      entries[entries.size - 1].about.add(row)
    }
  }

  expect entries.size == app.area.links.count(link => link.kind is :lift(_))
  for entry in entries {
    expect entries.all(other => other.about != entry.about or other.times == entry.times)
  }
}

test "a gate has its details exactly if another's name reads the same, however it's spelled" (
  seed: u64,
) {
  (plain, area) = (accented_resort(seed), respelled_resort(seed))
  lifts = List.filled_by(area.links.size, id => id).filter(id => area.links[id].kind is :lift(_))
  expected = lifts
    .sorted_by(id => area.links[id].name[..])
    .map(id => lifts.count(other => plain.links[other].name == plain.links[id].name) > 1)

  var app = App.new(area), has_details = List<Bool>()
  for row in rows(press(edit app, "g", (80, 60))) {
    if row.contains(" 16:") and not row.starts_with("Off the runs") { has_details.push(false) }
    if row.contains(" min, queue ") { has_details[has_details.size - 1] = true }
  }

  expect has_details == expected
}

test "the route that's shown is for the chosen junction, village and level" (
  seed: u64,
  turns: u8,
  level: Level,
) {
  var app = App.new(random_resort(seed))
  skier = choose_skier(edit app, turns, level)
  screen = press(edit app, "{"\t".repeat(turns % 7)}\r").text()
  start = app.junction() else panic("Tab goes to a junction")
  expect screen.contains("The way home for a {level.name} skier")
  shown =
    screen.lines().filter_map(line => line.split_text("│").get(1).map(inside => words(inside)))
  expected = itinerary.lines(app.area, skier, start).map(line => words(line))

  // The sentence for "no way" takes two rows if it names the margin.
  is_wrapped = expected[0].starts_with("No ") and app.area.end_of_day.margin > 0
  expect expected == if is_wrapped { [shown.join(" ")] } else { shown }
}
