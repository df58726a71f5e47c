import ./area { Junction, Name }
import ./area_file
import ./model
import ./random_samples {
  random_resort, resort_with_invisible_differences, resort_with_prefixed_names,
  resort_with_similar_names, resort_with_twin_lifts, resort_with_twin_runs,
}
import ./samples {
  clock, four_levels, homeward, lift, long, long_and_short, low, one_chair, peak, run, short, steep,
  two_valleys, vale, west, with_closing, with_end_of_day,
}
import ./session { words }
import ./wording { warning_text }

test "a sign has a row for each village and a column for each level" {
  expect text(two_valleys()) == """
    ========================================================================
    East chair, closes at 16:00
    East to Peak, 8 min, queue 10 min

    To ride this lift and still get home, join the queue no later than:

    Home village  ● green     ■ blue  ▲ red  ◆ black
    West          don't ride  15:45   15:45  15:45
    East          15:45       15:45   15:45  15:45

    These times are for a day with every run open.

    ========================================================================
    West chair, closes at 16:30
    West to Peak, 12 min, queue 5 min

    To ride this lift and still get home, join the queue no later than:

    Home village  ● green     ■ blue  ▲ red  ◆ black
    West          don't ride  16:20   16:20  16:20
    East          16:20       16:20   16:20  16:20

    These times are for a day with every run open.

    """
}

test "each sign allows for the closed runs, and names them" {
  signs =
    text(two_valleys().with_run(homeward, is_open: false).with_run(steep, is_open: false)) else ""
  expect signs.count("Closed runs: Homeward, Steep.") == 2
  expect signs.count("West          don't ride  don't ride  don't ride  don't ride") == 2
}

test "each sign allows for dusk and the margin, and says so just above its last line" {
  signs = text(with_end_of_day(area_file.example(), dusk: clock(16, 45), margin: 10)) else ""
  clair_chair = signs.split_text(rule).first_where(sign => sign.contains("Clair chair")) else ""
  expect clair_chair.contains("Sapins        don't ride  15:40       15:40  15:50")
  ending = """
    Off the runs by 16:45. Times keep 10 min in hand.
    These times are for a day with every run open.
    """
  expect signs.count(ending) == 6
}

fn last_line(area: Area) -> Text { (text(area) else "").lines().last() else "" }

test "a closed run that shares its name is given with its ends, difficulty and minutes" {
  var area = long_and_short()
  for id in [long, short] {
    area.change_link(id, Link { ..area.links[id], name: "Vale run" })
  }

  area = area.with_run(short, is_open: false)
  expect last_line(area) == "Closed runs: Vale run (Top to Vale, blue, 9 min)."

  area = area.with_run(long, is_open: false)
  expect last_line(area)
    == "Closed runs: Vale run (Top to Vale, green, 55 min), Vale run (Top to Vale, blue, 9 min)."
}

test "a closed run has its details if its name differs from another's only by a no-break space" {
  var area = one_chair().with_run(long, is_open: false)
  area.change_link(long, Link { ..area.links[long], name: "Vale run" })
  area.change_link(short, Link { ..area.links[short], name: "Vale\u{a0}run" })
  expect last_line(area) == "Closed runs: Vale run (Top to Vale, blue, 33 min)."
}

test "the details of a closed run that shares its name include its closing time" {
  var area = with_closing(long_and_short(), short, clock(16, 5)).with_run(short, is_open: false)
  expect last_line(area) == "Closed runs: Short."

  for id in [long, short] {
    area.change_link(id, Link { ..area.links[id], name: "Vale run" })
  }

  expect (text(area) else "").ends_with(
    "15:50\n\nClosed runs: Vale run (Top to Vale, blue, 9 min, closes 16:05).\n"
  )
}

test "a closed run that only shares its name with a lift is given by that name" {
  var area = long_and_short().with_run(short, is_open: false)
  area.change_link(short, Link { ..area.links[short], name: "Chair" })
  expect last_line(area) == "Closed runs: Chair."
}

test "two lifts that run side by side under one name have different headings" {
  var area = two_valleys()
  area.add_link(lift("West chair", west, peak, closes: clock(16, 30), queue: 25, ride: 12))
  expect Set.of(all_signs(area).map(sign => heading(area, sign.gate))).size == 3
}

test "signs that could be taken for each other give the same times" (seed: u64) {
  var times_by_heading = Map<Text, Text>()
  for sign in (text(resort_with_twin_lifts(seed)) else "").split_text(rule) {
    (top, some(times)) = sign.cut_text("Home village") else continue
    expect times_by_heading.get_or_insert(top, times.trim()) == times.trim()
  }
}

test "signs that list the same closures are for the same closed runs" (seed: u64) {
  open = model.reopened(resort_with_twin_runs(seed))
  var closed_by_line = Map<Text, Link>()
  for id, link in open.links {
    if link.kind is :lift(_) { continue }
    signs = text(open.with_run(id, is_open: false)) else return
    expect closed_by_line.get_or_insert(signs.lines().last() else "", link) == link
  }
}

test "a closed run has its details exactly if another's name reads the same, however it's spelled" (
  seed: u64,
) {
  (plain, open) =
    (resort_with_similar_names(seed), model.reopened(resort_with_invisible_differences(seed)))
  for id, link in open.links {
    if link.kind is :lift(_) { continue }
    signs = text(open.with_run(id, is_open: false)) else return
    name = plain.links[id].name
    is_shared = plain.links.count(other => other.kind is :run(_) and other.name == name) > 1
    expect signs.contains("Closed runs: {link.name}{if is_shared { " (" } else { "." }}")
  }
}

test "there are no signs without both a lift and a village" {
  expect text(Area.new()) is none

  var area = two_valleys()
  for _ in 0..2 { area.remove_link(0) }
  expect text(area) is none
}

test "each level's time is in its own column" {
  signs = text(four_levels()) else ""
  expect signs.contains("""
    Spur drag, closes at 17:00
    Peak to Spur, 5 min, queue 2 min

    To ride this lift and still get home, join the queue no later than:

    Home village  ● green  ■ blue  ▲ red  ◆ black
    West          15:00    15:10   15:20  15:30
    East          16:55    16:55   16:55  16:55
    """)
}

// Returns what a sign should call each closed run.
fn model_closures(area: Area) -> List<Text> {
  var closed = List<Text>()
  for id, link in area.links {
    :run(run) = link.kind else continue
    if run.is_open { continue }

    others = area.links[..id] + area.links[id + 1..]
    (from, to) = (area.junctions[link.from].name, area.junctions[link.to].name)
    if others.any(other => other.kind is :run(_) and other.name == link.name) {
      closing = model.run_closing_text(link)
      closed.push(
        "{link.name} ({from} to {to}, {run.difficulty.name}, {link.minutes} min{closing})"
      )
    } else {
      closed.push(link.name)
    }
  }

  closed
}

test "every line of every sign agrees with a plain search" (seed: u64) {
  area = each(random_resort(seed), resort_with_twin_runs(seed))
  closed = model_closures(area)
  var expected = List<Text>()
  for link in area.links.sorted_by(link => link.name[..]) {
    :lift(lift) = link.kind else continue
    (from, to) = (area.junctions[link.from].name, area.junctions[link.to].name)
    expected.push("=".repeat(72))
    expected.push("{link.name}, closes at {model.time_text(lift.closes)}")
    expected.push("{from} to {to}, {link.minutes} min, queue {lift.queue} min")
    expected.push("To ride this lift and still get home, join the queue no later than:")
    expected.push("Home village ● green ■ blue ▲ red ◆ black")
    for home, junction in area.junctions {
      if junction.is_village {
        expected.push("{junction.name} {model.printed_warnings(area, home, link).join(" ")}")
      }
    }

    expected.append(model.end_of_day_lines(area))
    expected.push(
      if closed.is_empty() {
        "These times are for a day with every run open."
      } else {
        "Closed runs: {closed.join(", ")}."
      }
    )
  }

  signs = text(area) else ""
  printed = signs.lines().filter(line => not line.is_blank())
  expect printed.map(line => words(line)) == expected
}

// By Unicode's rules, what's between U+2068 and U+2069 takes its own direction, and can't move
// anything around it. test/directions.py lays out such lines, where ICU is installed.
test "right-to-left text is kept apart from the rest of a sign, and nothing else changes" (
  seed: u64,
) {
  word = each("فاريا", "חרמון", "١٢٣٤٥", "𞤀𞤣𞤤𞤢𞤥")
  latin = text(resort_with_prefixed_names(seed, "Zzzzz")) else return
  signs = text(resort_with_prefixed_names(seed, word)) else ""
  for piece in signs.split_text("\u{2069}") {
    (outside, inside) = piece.cut_text("\u{2068}")
    expect not outside.contains(word)
    if inside is some(name) { expect name.starts_with(word) and name.words().count() <= 3 }
  }

  var visible = ""
  for char in signs.chars {
    if not unicode.is_default_ignorable(char) { visible.push_char(char) }
  }

  expect visible == latin.replace("Zzzzz", word)
}

test "whatever a village is called, its times start in the same columns as the levels" (
  name: Name,
) {
  var area = one_chair()
  area.change_junction(vale, Junction { ..area.junctions[vale], name }) catch _ { return }
  lines = (text(area) else "").lines()
  titles = lines[6].strip_suffix("● green     ■ blue  ▲ red  ◆ black") else panic("it has titles")
  village = lines[7].strip_suffix("don't ride  15:50   15:50  15:50") else panic("it has times")
  expect unicode.display_width(village) == unicode.display_width(titles) and village.contains(name)
}

test "signs with no right-to-left text have no marks of direction" (seed: u64) {
  signs = text(resort_with_prefixed_names(seed, each("Flégère", "Эльбрус", "白馬", "\u{feff}Ski")))
    else ""
  expect signs.lines().all(line => not line.chars.any(char => char.is_unsafe_to_print()))
}

// Returns a village's times on the first sign, from green to black.
fn printed_row(area: Area, village: Str) -> Text {
  (_, some(rows)) = (text(area) else "").cut_text("Home village") else panic("there's a sign")
  row = rows.lines().first_where(line => line.starts_with(village)) else panic("it has a row")
  words(row.trim_prefix(village))
}

// Returns the first gate's times for Vale, as the table of gates has them.
fn exact_row(area: Area) -> Text {
  gates.for_village(area, vale)[0].times.map(time => warning_text(time)).join(" ")
}

test "a sign's times are on five-minute marks, and one that's on a mark stays there" {
  (queue, exact) = each((7, "15:52"), (8, "15:51"), (9, "15:50"))
  expect exact_row(one_chair(queue: queue)) == "don't ride {exact} {exact} {exact}"
  expect printed_row(one_chair(queue: queue), "Vale") == "don't ride 15:50 15:50 15:50"
}

test "a time isn't rounded up, even to a nearer mark, since the lift would be shut" {
  (queue, exact, printed) =
    each((6, "15:53", "15:50"), (5, "15:54", "15:50"), (1, "15:58", "15:55"), (0, "15:59", "15:55"))

  expect exact_row(one_chair(queue: queue)) == "don't ride {exact} {exact} {exact}"
  expect printed_row(one_chair(queue: queue), "Vale") == "don't ride {printed} {printed} {printed}"
}

test "a sign's heading is to the minute" {
  area = one_chair(closes: clock(16, 9))
  expect (text(area) else "").lines()[1..3]
    == ["Chair, closes at 16:09", "Low to Top, 10 min, queue 7 min"]
  expect exact_row(area) == "don't ride 16:01 16:01 16:01"
  expect printed_row(area, "Vale") == "don't ride 16:00 16:00 16:00"
}

fn chair_at_dusk() -> Area { with_end_of_day(one_chair(), dusk: clock(16, 33), margin: 6) }

test "times are rounded after dusk and the margin, which are given to the minute" {
  expect exact_row(chair_at_dusk()) == "don't ride 15:37 15:46 15:46"
  expect printed_row(chair_at_dusk(), "Vale") == "don't ride 15:35 15:45 15:45"
  expect (text(chair_at_dusk()) else "").lines()
    .has("Off the runs by 16:33. Times keep 6 min in hand.")
}

test "times are rounded after closures" {
  closed = chair_at_dusk().with_run(short, is_open: false)
  expect printed_row(closed, "Vale") == "don't ride 15:35 15:35 15:35"
  expect last_line(closed) == "Closed runs: Short."
  expect text(closed.with_run(short, is_open: true)) == text(chair_at_dusk())
}

test "every village's times are rounded" {
  var area = chair_at_dusk()
  area.change_junction(low, Junction { ..area.junctions[low], is_village: true })
  area.add_link(run("Lane", vale, low, :green, 12))
  expect printed_row(area, "Vale") == "don't ride 15:35 15:45 15:45"
  expect printed_row(area, "Low") == "don't ride 15:25 15:45 15:45"
}

test "rounding stays within the day, and neither adds nor removes a \"don't ride\"" {
  (closes, queue, exact, printed) = each(
    (clock(0, 10), 7, "00:02", "00:00"),
    (clock(0, 8), 7, "00:00", "00:00"),
    (clock(0, 7), 7, "don't ride", "don't ride"),
    (clock(23, 59), 0, "23:58", "23:55"),
  )

  area = one_chair(closes, queue)
  expect exact_row(area) == "don't ride {exact} {exact} {exact}"
  expect printed_row(area, "Vale") == "don't ride {printed} {printed} {printed}"
}
