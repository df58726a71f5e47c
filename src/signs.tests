import ./area { Link }
import ./area_file
import ./model
import ./samples {
  clock, four_levels, homeward, lift, long, long_and_short, lookalike_resort, namesake_resort, peak,
  random_resort, short, steep, two_valleys, west, with_closing, with_end_of_day,
}

test "a sign has a row for each village and a column for each level" {
  expect text(two_valleys()) == """
    ========================================================================
    East chair, closes at 16:00
    East to Peak, 8 min, queue 10 min

    To ride this lift and still get home, join the queue no later than:

    Home village  ● green     ■ blue  ▲ red  ◆ black
    West          don't ride  15:49   15:49  15:49
    East          15:49       15:49   15:49  15:49

    These times are for a day with every run open.

    ========================================================================
    West chair, closes at 16:30
    West to Peak, 12 min, queue 5 min

    To ride this lift and still get home, join the queue no later than:

    Home village  ● green     ■ blue  ▲ red  ◆ black
    West          don't ride  16:24   16:24  16:24
    East          16:24       16:24   16:24  16:24

    These times are for a day with every run open.

    """
}

test "each sign allows for the closed runs, and names them" {
  signs =
    text(two_valleys().with_run(homeward, is_open: false).with_run(steep, is_open: false)) else ""
  expect signs.count("Closed runs: Homeward, Steep.") == 2
  expect signs.count("West          don't ride  don't ride  don't ride  don't ride") == 2
}

test "each sign allows for dusk and the margin, and says so just above its last line" {
  signs = text(with_end_of_day(area_file.example(), dusk: clock(16, 45), margin: 10)) else ""
  clair_chair = signs.split_text(rule).first_where(sign => sign.contains("Clair chair")) else ""
  expect clair_chair.contains("Sapins        don't ride  15:42       15:42  15:52")
  ending = """
    Off the runs by 16:45. Times keep 10 min in hand.
    These times are for a day with every run open.
    """
  expect signs.count(ending) == 6
}

fn last_line(area: Area) -> Text { (text(area) else "").lines().last() else "" }

test "a closed run that shares its name is given with its ends, difficulty and minutes" {
  var area = long_and_short()
  for id in [long, short] {
    area.change_link(id, Link { ..area.links[id], name: "Vale run" })
  }

  area = area.with_run(short, is_open: false)
  expect last_line(area) == "Closed runs: Vale run (Top to Vale, blue, 9 min)."

  area = area.with_run(long, is_open: false)
  expect last_line(area)
    == "Closed runs: Vale run (Top to Vale, green, 55 min), Vale run (Top to Vale, blue, 9 min)."
}

test "those details include its closing time" {
  var area = with_closing(long_and_short(), short, clock(16, 5)).with_run(short, is_open: false)
  expect last_line(area) == "Closed runs: Short."

  for id in [long, short] {
    area.change_link(id, Link { ..area.links[id], name: "Vale run" })
  }

  expect (text(area) else "").ends_with(
    "15:54\n\nClosed runs: Vale run (Top to Vale, blue, 9 min, closes 16:05).\n"
  )
}

test "a closed run that only shares its name with a lift is given by that name" {
  var area = long_and_short().with_run(short, is_open: false)
  area.change_link(short, Link { ..area.links[short], name: "Chair" })
  expect last_line(area) == "Closed runs: Chair."
}

test "two lifts that run side by side under one name have different headings" {
  var area = two_valleys()
  area.add_link(lift("West chair", west, peak, closes: clock(16, 30), queue: 25, ride: 12))
  expect Set.of(all_signs(area).map(sign => heading(area, sign.gate))).size == 3
}

test "signs that could be taken for each other give the same times" (seed: u64) {
  var times_by_heading = Map<Text, Text>()
  for sign in (text(lookalike_resort(seed)) else "").split_text(rule) {
    (top, some(times)) = sign.cut_text("Home village") else continue
    expect times_by_heading.get_or_insert(top, times.trim()) == times.trim()
  }
}

test "signs that list the same closures are for the same closed runs" (seed: u64) {
  open = model.reopened(namesake_resort(seed))
  var closed_by_line = Map<Text, Link>()
  for id, link in open.links {
    if link.kind is :lift(_) { continue }
    signs = text(open.with_run(id, is_open: false)) else return
    expect closed_by_line.get_or_insert(signs.lines().last() else "", link) == link
  }
}

test "there are no signs without both a lift and a village" {
  expect text(Area.new()) is none

  var area = two_valleys()
  for _ in 0..2 { area.remove_link(0) }
  expect text(area) is none
}

test "each level's time is in its own column" {
  signs = text(four_levels()) else ""
  expect signs.contains("""
    Spur drag, closes at 17:00
    Peak to Spur, 5 min, queue 2 min

    To ride this lift and still get home, join the queue no later than:

    Home village  ● green  ■ blue  ▲ red  ◆ black
    West          15:02    15:12   15:22  15:32
    East          16:57    16:57   16:57  16:57
    """)
}

// Returns what a sign should call each closed run.
fn model_closures(area: Area) -> List<Text> {
  var closed = List<Text>()
  for id, link in area.links {
    :run(run) = link.kind else continue
    if run.is_open { continue }

    others = area.links[..id] + area.links[id + 1..]
    (from, to) = (area.junctions[link.from].name, area.junctions[link.to].name)
    if others.any(other => other.kind is :run(_) and other.name == link.name) {
      closing = model.run_closing_text(link)
      closed.push(
        "{link.name} ({from} to {to}, {run.difficulty.name}, {link.minutes} min{closing})"
      )
    } else {
      closed.push(link.name)
    }
  }

  closed
}

test "every line of every sign agrees with a plain search" (seed: u64) {
  area = each(random_resort(seed), namesake_resort(seed))
  closed = model_closures(area)
  var expected = List<Text>()
  for link in area.links.sorted_by(link => link.name[..]) {
    :lift(lift) = link.kind else continue
    (from, to) = (area.junctions[link.from].name, area.junctions[link.to].name)
    expected.push("=".repeat(72))
    expected.push("{link.name}, closes at {model.time_text(lift.closes)}")
    expected.push("{from} to {to}, {link.minutes} min, queue {lift.queue} min")
    expected.push("To ride this lift and still get home, join the queue no later than:")
    expected.push("Home village ● green ■ blue ▲ red ◆ black")
    for home, junction in area.junctions {
      if junction.is_village {
        expected.push("{junction.name} {model.warnings(area, home, link).join(" ")}")
      }
    }

    expected.append(model.end_of_day_lines(area))
    expected.push(
      if closed.is_empty() {
        "These times are for a day with every run open."
      } else {
        "Closed runs: {closed.join(", ")}."
      }
    )
  }

  signs = text(area) else ""
  printed = signs.lines().filter(line => not line.is_blank())
  expect printed.map(line => line.words().list().join(" ")) == expected
}
