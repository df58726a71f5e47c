// These tests try the keys and the forms on examples.
import random
import ./area { Area, EndOfDay, Junction, Link, MarginMinutes, Name, Spot }
import ./area_file
import ./samples {
  clock, homeward, junction, lift, long_and_short, one_chair, run, top, two_valleys, vale,
  with_closing, with_end_of_day,
}
import ./session {
  Screen, back_tab, down, escape, left, page_down, page_up, press, press_with_counter, right, up,
}
import ./sign_layout

fn screen_after(keys: Str) -> Screen {
  var app = App.new(two_valleys())
  press(edit app, keys)
}

fn labels(screen: Screen) -> List<Text> { screen.labels(["West", "Peak", "Ledge", "East"]) }

test "every junction is labeled for the chosen village and level" {
  expect labels(screen_after("")) == ["HOME", "any time", "15:24", "15:49"]
  expect labels(screen_after("3")) == ["HOME", "any time", "15:40", "15:49"]
  expect labels(screen_after("1")) == ["HOME", "no way", "no way", "no way"]
  expect labels(screen_after("1v")) == ["16:24", "any time", "any time", "HOME"]
  expect screen_after("vv") == screen_after("")
}

test "the labels give altitudes until a junction is made a village" {
  var area = one_chair()
  area.change_junction(vale, Junction { ..area.junctions[vale], is_village: false })
  var app = App.new(area)
  screen = press(edit app, "")
  expect screen.labels(["Top", "Vale", "Low"]) == ["2000 m", "1000 m", "800 m"]
  expect not screen.contains("░")
  expect screen.has_row("Make a junction a village, to see the times for getting there.")

  expect press(edit app, "\te\r\rmaybe\r")
    .contains("Answer y if skiers can stay here, and n if not.")
  corrected = press(edit app, "\r\r\x15YES\r")
  expect corrected.label("Vale") == "HOME" and corrected.label("Low") == "15:52"
}

test "only places that have no way home are shaded" {
  expect not screen_after("").contains("░")
  expect screen_after("1").contains("░Ledge░") and not screen_after("1").contains("West░")
}

test "Tab goes through the junctions in reading order" {
  var app = App.new(two_valleys())
  for (keys, name) in [
    ("\t", "East"),
    ("\t", "Peak"),
    ("\t", "Ledge"),
    (back_tab, "Peak"),
    (back_tab, "East"),
  ] {
    _ = press(edit app, keys)
    expect app.junction() == app.area.junction_named(name)
  }
}

test "the map scrolls to the cursor, which stops at its edge" {
  var area = two_valleys()
  area.add_junction(junction("Faraway", 999, -999, 0))
  var app = App.new(area)
  expect not press(edit app, "").contains("Faraway")
  expect press(edit app, "\t\t{up}{right}").label("Faraway") == "no way"
  _ = press(edit app, "{down}{left}")
  expect app.cursor == Spot { x: 998, y: -998 }
}

test "the map's edges point to the junctions that are out of sight" {
  var area = one_chair()
  area.add_junction(junction("Far", 20, 20, 700))
  var app = App.new(area)
  from_top = press(edit app, "").exact_rows()[1..19]
  expect from_top.any(row => row.char_list().get(79) == '>') and from_top[17].contains("v")
  expect not from_top.any(row => row.contains("<") or row.contains("^"))

  from_far = press(edit app, back_tab).exact_rows()[1..19]
  expect from_far.any(row => row.starts_with("<")) and from_far[0].contains("^")
  expect not from_far.any(row => row.contains(">") or row.contains("v"))
}

test "neighbors with long names don't cover each other" {
  var area = Area.new()
  for x, name in ["Aiguille du Midi", "Bellevue Plateau"] {
    area.add_junction(junction(name, x, 0, 0))
  }

  var app = App.new(area)
  expect press(edit app, "").contains("Aiguille …" + " Bellevue …")
}

test "a screen of any size can be drawn" (columns: u8, rows: u8) {
  var app = App.new(two_valleys())
  _ = press(edit app, "1", (Int(columns), Int(rows)))
}

test "the rows below the map have the junction's time for each level" {
  screen = screen_after("\t\t\t")
  expect screen.contains("Ledge, 2000 m")
  expect screen.contains("Leave by   ● green no way  ■ blue 15:24  ▲ red 15:40  ◆ black 15:40")
  expect screen.contains("Ways out   ● Gentle  ▲ Steep")
}

test "Space goes through the ways out, and shows the times for taking each" {
  expect screen_after("\t\t\t ").contains("Gentle to East: 25 min, green")
  expect screen_after("\t\t\t  ").contains("● green no way  ■ blue no way  ▲ red 15:40")
  expect screen_after("\t\t\t   ") == screen_after("\t\t\t")
  expect screen_after(" ").contains("West chair to Peak: 12 min, queue 5 min, closes 16:30")
  expect screen_after(" {right}{left}") == screen_after("")
}

test "the list of ways out begins just before the one that's selected" {
  var area = one_chair()
  for name in ["Third", "Fourth"] { area.add_link(run(name, top, vale, :blue, 10)) }
  var app = App.new(area)
  whole = "Ways out   ■ Long  ▲ Short  ■ Third  ■ Fourth"
  for list in [
    whole,
    whole,
    "Ways out … ▲ Short  ■ Third  ■ Fourth",
    "Ways out … ■ Third  ■ Fourth",
    whole,
  ] {
    expect press(edit app, " ").exact_rows()[21] == list
  }
}

test "the rows below the map say when there's no way out, or no junction" {
  var app = App.new(one_chair())
  expect press(edit app, "\t").exact_rows()[21] == "Ways out   none"
  expect press(edit app, right).rows()[19..23] == ["Open snow", "", "", ""]
}

test "Enter shows the route, which follows the level" {
  expect screen_after("\t\t\t\r").contains("15:24  ● Gentle to East")
  expect screen_after("\t\t\t\r3").contains("15:40  ▲ Steep to East")
  expect screen_after("\r{escape}") == screen_after("")
}

test "Page Down and Page Up scroll a route that's too long for the screen" {
  var area = Area.new()
  for id in 0..=12 {
    area.add_junction(Junction { ..junction("J{id}", id, 0, 1000), is_village: id == 12 })
  }

  for id in 0..12 {
    area.add_link(lift("Lift {id}", id, id + 1, clock(16, 0), queue: 2, ride: 3))
  }

  (keys, is_at_end) = each(("", false), (page_down, true), ("{page_down}{page_up}", false))
  var app = App.new(area)
  screen = press(edit app, "\r{keys}")
  expect screen.contains("Leave J0 by 15:02.") == not is_at_end
  expect screen.contains("16:02  Home at J12.") == is_at_end
}

// Returns the words of the route from Low, where the lift closes at 00:10.
fn route_at_midnight(margin: MarginMinutes, level: Str) -> Text {
  var app = App.new(with_end_of_day(one_chair(closes: clock(0, 10)), margin: margin))
  press(edit app, "{level}\t\t\r").dialog_rows().join(" ")
}

test "a route that's only ruled out by the margin says so" {
  var app = App.new(with_end_of_day(one_chair(closes: clock(0, 10)), margin: 6))
  expect press(edit app, "").contains("░ no way ░")
  expect route_at_midnight(6, "2")
    == "No blue skier can get from Low to Vale with 6 min in hand, at any time of day."
  expect route_at_midnight(0, "2").starts_with("Leave Low by 00:02.")
  expect route_at_midnight(0, "1") == "No green skier can get from Low to Vale, at any time of day."
}

test "closing a run marks the times that it brings forward" {
  screen = screen_after("3\t\t\t  c{escape}")
  expect labels(screen) == ["HOME", "any time", "▼15:24", "15:49"]
  expect screen.contains("Ledge, 2000 m (15:40 with every run open)")
  expect screen.contains("Steep is closed. Red to West: 0 junctions cut off, 1 to leave earlier.")
}

test "closing a run shades the places that it cuts off, until it's opened again" {
  screen = screen_after("\t\t c")
  expect labels(screen) == ["HOME", "▼no way", "▼no way", "▼no way"] and screen.contains("░")
  expect screen.contains(
    "Homeward is closed. Blue to West: 3 junctions cut off, 0 to leave earlier."
  )
  expect screen_after("\t\t cc") == screen_after("\t\t ")
}

test "the map says when a closure doesn't matter to this skier" {
  expect screen_after("\t\t\t  c")
    .contains("Steep is closed. Blue to West: no junction's time changes.")
}

// Returns an app that shows the example, with just this run closed.
fn example_without(name: Str) -> App {
  area = area_file.example()
  id = area.links.find_where(link => link.name == name) else panic("the example has {name}")
  App.new(area.with_run(id, is_open: false))
}

test "what the map says of a closure names the level and the village" {
  (closed, keys, line) = each(
    ("Gorge", "v2", "Gorge is closed. Blue to Roche: no junction's time changes."),
    ("Gorge", "v3", "Gorge is closed. Red to Roche: 7 junctions cut off, 0 to leave earlier."),
    ("Forest", "v3", "Forest is closed. Red to Roche: 0 junctions cut off, 1 to leave earlier."),
  )
  var app = example_without(closed)
  expect press(edit app, keys).has_row(line)
}

test "the table of gates counts the gates that a closure changes, whichever level is chosen" {
  (closed, keys, line) = each(
    ("Gorge", "v", "Gorge is closed. Gates changed for Roche: 4 of 6."),
    ("Gorge", "", "Gorge is closed. Gates changed for Sapins: 0 of 6."),
    ("Forest", "v", "Forest is closed. Gates changed for Roche: 0 of 6."),
  )
  var app = example_without(closed)
  expect press(edit app, "{keys}{each(1..5)}g").has_row(line)
}

test "only a run can be closed, and the notice goes at the next key" {
  expect screen_after(each("c", " c")).contains("To close a run")
  expect screen_after("c2") == screen_after("")
}

test "a junction is placed, with what was typed or else what was suggested" {
  var app = App.new(Area.new())
  screen = press(edit app, "jTop\r2800\r\r{down}{down}j\r\ry\r")
  expect app.area.junctions == [
    junction("Top", 3, 1, 2800),
    Junction { ..junction("Junction 1", 3, 3, 2250), is_village: true },
  ]
  expect screen.label("Top") == "no way" and screen.label("Junction 1") == "HOME"
}

test "a form that's refused says why, and can be corrected or canceled" {
  var app = App.new(two_valleys())
  expect press(edit app, "e\r9001\r\r").contains("from -500 to 9000")
  expect press(edit app, "\r\x152600\r\r").contains("Homeward wouldn't go downhill")
  expect press(edit app, escape) == screen_after("")
  expect screen_after("ePeak\r\r\r").contains("already a junction called Peak")

  // After a bad answer, the focus is back on its field.
  _ = press(edit app, "e\rhigh\r\r\x15900\r\r")
  expect app.area.junctions[0].altitude == 900 and app.mode is :map
}

test "home stays put when it's renamed, and moves on when it stops being a village" {
  expect screen_after("v\teOrient\r\r\r").contains("Home: Orient")
  expect screen_after("v\te\r\rn\r").contains("Home: West")
  expect screen_after("d").contains("Home: East")
  expect screen_after("d\td").contains("Home: no village yet")
}

test "a junction can be moved, but not onto another" {
  var app = App.new(two_valleys())
  expect press(edit app, "m\t\r").contains("East is already on that spot.")
  expect labels(press(edit app, "{down}{left}\r")) == labels(screen_after(""))
  expect app.area.junctions[0].spot == Spot { x: 4, y: 7 }
}

test "an area is drawn from nothing, and gets its times" {
  var app = App.new(Area.new())
  _ = press(edit app, "jTop\r\r\r{down}{down}{left}jVale\r\ry\r{right}{right}jHut\r\r\r")
  _ = press(edit app, "l\t\rChair\r15:45\r7\r6\r")
  screen = press(edit app, "r\t\rLong\rRed\r14\r\r3")
  expect app.area.links == [lift("Chair", 2, 0, clock(15, 45), 7, 6), run("Long", 0, 1, :red, 14)]
  expect screen.labels(["Vale", "Top", "Hut"]).join(", ") == "HOME, any time, 15:37"
}

test "l, r and m each say where to take the cursor" {
  var app = App.new(one_chair())
  for (keys, prompt) in [
    ("l", "Go to the end of the lift from Top, and press Enter."),
    ("{escape}r", "Go to the foot of the run from Top, and press Enter."),
    ("{escape}m", "Go to the new spot for Top, and press Enter."),
  ] {
    expect press(edit app, keys).has_row(prompt)
  }
}

test "a link needs another junction to end at, and a run needs a lower one" {
  expect screen_after("r\t\r").contains("has to end below 1000 m")
  expect screen_after("l\r").contains("at the other end")
  expect screen_after("l{up}\r").contains("no junction here")
  expect screen_after("{up}l").contains("Go to a junction first")
  expect screen_after("l{escape}") == screen_after("")
}

test "editing a lift changes the times" {
  expect screen_after("\t e\r15:00\r20\r\r").label("East") == "14:39"
}

test "a closed run stays closed when it's edited" {
  expect screen_after("\t\t ce\r1\r\r\r").contains("Homeward to West: 20 min, green, closed")
}

test "each of a link's numbers is checked" {
  expect screen_after(" e\r24:00\r\r\r").contains("such as 16:30")
  expect screen_after(" e\r\r{each("-1", "1440", "2.5")}\r\r").contains("from 0 to 1439")
  expect screen_after(" e\r\r\r0\r").contains("from 1 to 1439")
  expect screen_after("\t\t e\r5\r\r\r").contains("green, blue, red or black")
}

test "a run's form asks for its closing time last, which stays until it's cleared" {
  var app = App.new(two_valleys())
  expect press(edit app, "\t\t e").contains("Closes at       none")
  expect press(edit app, "\r\r\r16:20\r").contains("Homeward to West: 20 min, blue, closes 16:20")
  _ = press(edit app, "e\r\r\r\r")
  expect app.area == with_closing(two_valleys(), homeward, clock(16, 20))
  _ = press(edit app, "e\r\r\r{each("none", " None ")}\r")
  expect app.area == two_valleys()
}

test "a run's closing time is checked, and a lift has to have one" {
  var app = App.new(two_valleys())
  screen = press(edit app, "\t\t e\r\r\r{each("24:00", "1620", "no")}\r")
  expect screen.contains("from 00:00 to 23:59, or none") and app.area == two_valleys()
  expect screen_after(" e\rnone\r\r\r").contains("such as 16:30")
}

fn top_and_low(screen: Screen) -> List<Text> { screen.labels(["Top", "Low"]) }

test "a closing time isn't marked as a closure, and outlasts one" {
  var app = App.new(long_and_short())
  expect top_and_low(press(edit app, " e\r\r\r15:30\r e\r\r\r16:05\r")) == ["16:04", "15:49"]
  expect top_and_low(press(edit app, "1")) == ["15:29", "15:14"]

  screen = press(edit app, "2c")
  expect top_and_low(screen) == ["▼15:29", "▼15:14"]
  expect screen.contains("Short to Vale: 9 min, blue, closed, closes 16:05")
  expect top_and_low(press(edit app, "c")) == ["16:04", "15:49"]
}

test "t asks for dusk and the margin, which stay until they're cleared" {
  var app = App.new(two_valleys())
  screen = press(edit app, "t")
  expect screen.contains(each("End of the day", "Dusk            none", "Margin (min)    0"))
  _ = press(edit app, "23:59\r120\rt\r\r")
  expect app.area.end_of_day == EndOfDay { dusk: clock(23, 59), margin: 120 }
  _ = press(edit app, "tnone\r0\r")
  expect app.area == two_valleys() and screen_after("t9:00\r5{escape}") == screen_after("")
}

test "a bad dusk or margin changes neither, and the form says why" {
  var app = App.new(two_valleys())
  (answers, why) = each(
    ("24:00\r10\r", "from 00:00 to 23:59, or none"),
    ("17:00\r121\r", "from 0 to 120"),
    ("17:00\r-1\r", "from 0 to 120"),
    ("17:00\rnone\r", "from 0 to 120"),
  )
  expect press(edit app, "t{answers}").contains(why)
  expect app.area == two_valleys() and app.mode is :form(_)
}

test "the end of the day brings the example's times forward, and one u takes it back" {
  var app = App.new(area_file.example())
  screen = press(edit app, "t16:45\r10\r")
  expect screen.labels(["Mont Clair", "Larches", "Lac Noir", "Roche"])
    == ["16:01", "16:20", "15:37", "15:08"]
  expect screen.has_row("Off the runs by 16:45. Times keep 10 min in hand.")
  expect not screen.contains("▼")
  expect press(edit app, "u").label("Mont Clair") == "any time" and app.area == area_file.example()
}

test "a run's closing time adds to dusk and the margin, until it's cleared" {
  var app = App.new(area_file.example())
  _ = press(edit app, "t16:45\r10\r")
  without = press(edit app, "\t\t\t\t\t ")
  screen = press(edit app, "e\r\r\r16:00\r")
  expect screen.contains("Wolf to Larches: 12 min, blue, closes 16:00")
  expect screen.labels(["Col du Loup", "Mont Clair", "Lac Noir", "Roche", "Moulin"])
    == ["15:49", "15:42", "15:27", "14:58", "15:16"]
  expect press(edit app, "4").label("Mont Clair") == "16:11"
  expect press(edit app, "2e\r\r\rnone\r") == without
}

test "what the times allow for hides no warning, summary or notice, and isn't hidden by one" {
  var app = App.new(two_valleys())
  (keys, summary) = each(
    ("", "Blue to West: 3 junctions cut off, 0 to leave earlier."),
    ("g", "Gates changed for West: 2 of 2."),
  )
  _ = press(edit app, "t17:00\r120\r\t\t c{keys}")
  app.has_file_changed = true
  screen = press(edit app, "")
  line = "Off the runs by 17:00. Times keep 120 min in hand."
  expect screen.has_row(line) and screen.contains("The file has changed.")
  expect screen.has_row("Homeward is closed. {summary}")

  app.save_problem = "the disk is full"
  app.notice = "Not printed."
  expect [line, "Not saved: the disk is full", "Not printed."].all(
    row => press(edit app, "").has_row(row)
  )
}

test "a dusk and a margin that are set on the empty map stay for the example" {
  var app = App.new(Area.new())
  expect press(edit app, "t16:45\r10\rx").label("Mont Clair") == "16:01"
}

test "deleting a link leaves its junctions" {
  screen = screen_after("\t d")
  expect screen.contains("Deleted East chair.")
  expect labels(screen) == ["HOME", "any time", "no way", "no way"]
}

test "d names the junction that it deleted, or says that there's none" {
  var app = App.new(one_chair())
  expect press(edit app, "\t{right}d").has_row("There's nothing here to delete.")
  expect press(edit app, "{left}d")
    .has_row("Deleted Vale, with its lifts and runs. Press u to undo.")
}

test "u takes back each kind of edit" {
  var app = App.new(two_valleys())
  keys = each(
    "d",
    " d",
    "m{up}\r",
    "eNew\r\r\r",
    " e\r\r9\r\r",
    "{up}j\r\r\r",
    "l\t\r\r\r\r\r",
    "\t\t c",
    "\t\t e\r\r\r16:00\r",
    "t17:00\r\r",
    "t\r10\r",
  )
  _ = press(edit app, keys)
  expect app.area != two_valleys()
  _ = press(edit app, "u")
  expect app.area == two_valleys() and press(edit app, "u").contains("nothing to undo")
}

test "u takes back one edit at a time" {
  var app = App.new(two_valleys()), earlier = List<Area>()
  for keys in ["\t\t c", "e\r1\r\r\r", "d", "eTop\r\r\r", "m{right}\r", "d"] {
    earlier.push(app.area)
    _ = press(edit app, keys)
    expect app.area != earlier[earlier.size - 1]
  }

  for area in reverse earlier {
    _ = press(edit app, "u")
    expect app.area == area
  }
}

test "undoing the renaming of home leaves it as home" {
  expect screen_after("v\teOrient\r\r\ru").contains("Home: East")
}

test "undoing the renaming of a village that has since been chosen leaves it as home" {
  expect screen_after("\teOrient\r\r\rvu").contains("Home: East")
}

// These choose home, undo, and rename, make, unmake and delete villages.
const village_moves: [Str] = ["v", "u", "\teNew\r\r\r", "\te\r\ry\r", "eOld\r\rn\r", "d"]

// Returns how many villages there are, and which of them is home.
fn home_among_villages(app: App) -> (Size, Size?) {
  villages = app.area.villages()
  (villages.size, villages.find_where(id => app.skier()?.home == some(id)))
}

test "home only moves if another is chosen, or a village comes or goes" {
  var app = App.new(two_valleys())
  for _ in 0..4 {
    (keys, before) = (village_moves[each(0..village_moves.size)], home_among_villages(app))
    _ = press(edit app, "{keys}{escape}", (20, 8))
    after = home_among_villages(app)
    expect keys == "v" or after.0 != before.0 or after == before
  }
}

// Each is a key, or the few keys that get through a form.
const moves: [Str] = [
  up,
  down,
  left,
  right,
  "\t",
  back_tab,
  " ",
  "\r",
  escape,
  "j",
  "e",
  "l",
  "r",
  "m",
  "d",
  "c",
  "u",
  "v",
  "x",
  "g",
  "1",
  "4",
  "y",
  "\r\r\r",
  "j\r\ry\r",
  "l\t\r\r\r\r\r",
  "r\t\r\r\r\r\r",
  " e\r\r\r16:00\r",
  " c",
  " d",
  "t",
  "t17:00\r10\r",
]

test "after any keys, the area can be saved and read back, and undone to the start" (seed: u64) {
  var rng = random.new(seed), app = App.new(two_valleys()), counter = GateCounter.new()
  groups = List.filled_by(40, _ => moves[rng.below(moves.size)])
  _ = press_with_counter(edit app, edit counter, groups, (40, 16))

  read = area_file.decode(area_file.encode(app.area))
  expect read.junctions == app.area.junctions and read.end_of_day == app.area.end_of_day
  expect read.links == app.area.links.sorted_by(link => link.kind is :run(_))

  for _ in 0..40 { app.undo() }
  expect app.area == two_valleys()
}

test "g lists every gate's warning times for the chosen village" {
  expect screen_after("g").has_row("East chair 16:00 don't ride 15:49 15:49 15:49")
  expect screen_after("gv").has_row("West chair 16:30 16:24 16:24 16:24 16:24")
  expect screen_after("\t\t cg")
    .has_row("West chair 16:30 don't ride don't ride don't ride don't ride")
  expect screen_after("gg") == screen_after("")
  expect screen_after("d\tdg").contains("Make a junction a village first.")
}

test "the table of gates tells apart two lifts that were given the same suggested name" {
  var app = App.new(two_valleys())
  _ = press(edit app, "l\t\t\t\r\r\r\r\r{back_tab}{back_tab}l\t\t\r\r\r\r\r")
  expect app.area.links.count(link => link.name == "Ledge lift") == 2

  screen = press(edit app, "g")
  expect screen.contains("West to Ledge") and screen.contains("East to Ledge")
}

// Returns the first four rows of the table of gates, for `one_chair` with a second lift.
fn rows_for_two_lifts(take first: Name, take second: Name) -> List<Text> {
  var area = one_chair()
  area.change_link(0, Link { ..area.links[0], name: first })
  area.add_junction(junction("Far", 2, 7, 700))
  area.add_link(lift(second, 3, top, closes: clock(16, 0), queue: 25, ride: 10))
  var app = App.new(area)
  press(edit app, "g").exact_rows()[3..7].map(row => row.replace("│", "").trim())
}

test "the table of gates tells apart names that differ only in a space or an accent's encoding" {
  (first, second) = each(("Chair", "Chair "), ("Fl\u{e9}g\u{e8}re", "Fle\u{301}ge\u{300}re"))
  rows = rows_for_two_lifts(first, second)
  for (time, details) in [
    ("15:52", "Low to Top, 10 min, queue 7 min"),
    ("15:34", "Far to Top, 10 min, queue 25 min"),
  ] {
    expect rows.find_where(row => row.contains(time)) is some(at) and rows.get(at + 1) == details
  }

  expect rows_for_two_lifts("Chair", "Chair 2")[2..].all(row => row.is_empty())
}

test "the table of gates shows the end of a long name" {
  screen = screen_after(" eGrande Rochette express north\r\r\r\rg")
  expect screen.contains("north")
}

test "the screen is to the minute, though the signs are rounded" {
  var app = App.new(one_chair())
  expect press(edit app, "").label("Low") == "15:52"
  expect press(edit app, "g").contains("don't ride  15:52       15:52       15:52")
  expect press(edit app, "g\t\t").contains("■ blue 15:52")
  expect press(edit app, "\r").contains("Leave Low by 15:52.")
}

test "a lift that closes after midnight gives that morning's times, in the table and on the signs" {
  var app = App.new(one_chair())
  screen = press(edit app, " d dl\t\rNight gondola\r00:45\r5\r10\rg")
  expect screen.has_row("Chair 16:00 00:22 00:22 00:22 00:22")
  expect screen.has_row("Night gondola 00:45 00:39 00:39 00:39 00:39")

  printed =
    (sign_layout.text(app.area) else "").lines().filter(line => line.starts_with("Vale")).join("\n")
  expect printed == """
    Vale          00:20    00:20   00:20  00:20
    Vale          00:35    00:35   00:35  00:35
    """
}

test "? shows all of the help, and the line of keys fits in 80 columns" {
  for line in help_text.lines() { expect screen_after("?").contains(line) }
  expect screen_after("?").contains("rounded down to a five-minute mark")
  expect screen_after("??") == screen_after("")
  expect screen_after(each("", " ", "\t\t ", up, "g")).rows()[23].ends_with("q quit")
}
