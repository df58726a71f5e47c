import random
import ./area { Junction }
import ./itinerary
import ./model
import ./random_samples { random_resort }
import ./samples { clock, junction, lift, long_and_short, run, steep, two_valleys }

fn drawn(app: App) -> Frame {
  var frame = Frame.new((80, 18))
  draw(edit frame, app)
  frame
}

fn picture(app: App) -> Text { drawn(app).text() }

// Returns the marks of the links that are drawn in this way, in the order of the help's legend.
fn marks(app: App, is_wanted: fn(Style) -> Bool) -> Text {
  wanted = drawn(app).runs().flat_map(row => row).filter(run => is_wanted(run.style))
  text = wanted.map(run => run.text).join("")
  ["╥", "●", "■", "▲", "◆", "✕"].map(mark => mark.repeat(text.count(mark))).join("")
}

// Returns an app whose cursor is on Ledge.
fn at_ledge(take area: Area, level: Level) -> App {
  var app = App.new(area)
  app.move_cursor(4, -4)
  app.level = level
  app
}

test "the way home is marked in yellow, and no other link is" {
  (level, expected) = each((Level.green, ""), (Level.blue, "╥●■"), (Level.red, "╥■▲"))
  expect marks(at_ledge(two_valleys(), level), style => style.background == route_color) == expected
}

test "the yellow way home goes round a closed run" {
  app = at_ledge(two_valleys().with_run(steep, is_open: false), :red)
  expect marks(app, style => style.background == route_color) == "╥●■"
}

test "the yellow way home takes the quicker of two runs" {
  var app = App.new(long_and_short())
  app.move_cursor(1, 4)
  expect marks(app, style => style.background == route_color) == "╥■"
}

test "the yellow way home has the same links as the steps" (seed: u64, level: Level) {
  var app = App.new(random_resort(seed))
  app.level = level
  for _ in 0..6 {
    app.jump(is_forward: true)
    (some(skier), some(start)) = (app.skier(), app.junction()) else panic("a route has two ends")
    steps = itinerary.lines(app.area, skier, start).filter(
      line => line.contains(" to ") and line.contains(" min") and not line.starts_with("No ")
    )
    Highlight { links: yellow, color } = choose_highlight(app)
    expect color == route_color and yellow.size == steps.size
    for id in yellow {
      link = app.area.links[id]
      step = "{link.name} to {app.area.junctions[link.to].name}, {link.minutes} min"
      expect steps.any(line => line.ends_with(step + model.run_closing_text(link)))
    }
  }
}

test "a run is faint if it's closed or too hard, and otherwise has its own color" {
  closed = two_valleys().with_run(steep, is_open: false)
  expect marks(at_ledge(two_valleys(), :green), style => style.color == faint_ink) == "■▲"
  expect marks(at_ledge(two_valleys(), :red), style => style.color == faint_ink) == ""
  expect marks(at_ledge(closed, :red), style => style.color == faint_ink) == "✕"
  expect marks(at_ledge(two_valleys(), :red), style => style.color == :numbered(160)) == "▲"
}

test "a lift and a run between a junction and the one just below it are shown beside the labels" {
  var area = Area.new()
  area.add_junction(junction("Top", 3, 3, 2000))
  area.add_junction(Junction { ..junction("Vale", 3, 4, 1000), is_village: true })
  area.add_link(lift("Chair", 1, 0, closes: clock(16, 0), queue: 7, ride: 10))
  area.add_link(run("Long", 0, 1, :blue, 33))

  app = App.new(area)
  expect ["╥↑", "■↓", "Top", "[any time]", "⌂ Vale", "HOME"].all(it => picture(app).contains(it))
  expect marks(app, style => style.background == route_color) == "■"
  expect picture(App.new(area.with_run(1, is_open: false))).contains("✕↓")
}

// Returns an area whose first two junctions are close together, with lifts and runs between them.
// The second is home. Any third is halfway between them, or beside the first. Names are of any
// length, and there are no more links than there's sure to be room for.
fn close_pair(seed: u64) -> Area {
  var rng = random.new(seed), area = Area.new()
  (across, down, most_links) =
    [(0, 1, 8), (0, 1, 8), (0, 2, 4), (1, 1, 2), (1, 0, 1), (2, 0, 2), (2, 2, 2)][rng.below(7)]
  (x, y) = (rng.below(7 - across), rng.below(7))
  var spots: List<(Int, Int)> = [(x, y), (x + across, y + down)]
  if across == 1 and rng.below(2) == 0 { spots = [(x + 1, y), (x, y + down)] }
  if rng.below(2) == 0 { spots.reverse() }

  var link_count = 1 + rng.below(most_links)
  if across % 2 == 0 and down % 2 == 0 {
    spots.push((x + across / 2, y + down / 2))
  } else if across == 0 and 0 < x < 6 and rng.below(2) == 0 {
    spots.push((x + [-1, 1][rng.below(2)], spots[0].1))
    link_count = min(link_count, 3)
  }

  for id, spot in spots {
    name = "{id}{["x", "山"][rng.below(2)].repeat(rng.below(24))}"
    area.add_junction(Junction { ..junction(name, spot.0, spot.1, 900 - id), is_village: id == 1 })
  }

  for id in 0..link_count {
    from = rng.below(2)
    if rng.below(3) == 0 {
      area.add_link(lift("Lift", from, 1 - from, clock(16, 0), queue: 5, ride: 10))
    } else {
      area.add_link(run("Run", 0, 1, Level.all[rng.below(4)], 1 + rng.below(20)))
      if rng.below(4) == 0 { area = area.with_run(id, is_open: false) }
    }
  }

  area
}

// Returns each mark that's on the map with the cell after it, and whether it's in yellow.
fn drawn_marks(app: App) -> List<(Text, Bool)> {
  var found = List<(Text, Bool)>()
  for runs in drawn(app).runs() {
    cells = runs.flat_map(run => run.text.char_list().map(char => (char, run.style.background)))
    for at, (char, ground) in cells {
      if "╥●■▲◆✕".contains("{char}") {
        found.push(("{char}{cells.get(at + 1)?.0 else ' '}", ground == route_color))
      }
    }
  }

  found
}

test "no label hides a link's mark, arrow or yellow where there's room beside it" (
  seed: u64,
  level: Level,
) {
  area = close_pair(seed)
  var app = App.new(area)
  app.level = level
  skier = app.skier() else panic("there's a village")
  route = solve(area, skier).route(area, skier, 0)

  var expected = List<(Text, Bool)>()
  for id, link in area.links {
    (from, to) = (area.junctions[link.from].spot, area.junctions[link.to].spot)

    // A spot is much wider than it's high, so a diagonal is nearly level.
    arrow = if to.x > from.x {
      "→"
    } else if to.x < from.x {
      "←"
    } else if to.y > from.y {
      "↓"
    } else {
      "↑"
    }

    expected.push(("{link_mark(link)}{arrow}", route.has(id)))
  }

  expect drawn_marks(app).sorted() == expected.sorted()

  // Nor is any of a label lost.
  shown = picture(app)
  expect shown.contains("HOME") and shown.contains("{model.leave_by(area, skier, 0)}]")
  var bare = copy area
  for _ in 0..area.links.size { bare.remove_link(0) }
  expect letters_of_names(shown) == letters_of_names(picture(App.new(bare)))
}

fn letters_of_names(shown: Str) -> List<Size> { ["x", "山", "⌂", "…"].map(it => shown.count(it)) }

test "where there's no room for a mark, the labels are whole and it isn't put past a neighbor" {
  var area = Area.new()
  for id in 0..6 {
    place = junction("Junction {id}", 2 + id % 3, 3 + id / 3, 2000 - id)
    area.add_junction(Junction { ..place, is_village: id == 5 })
  }

  for id in 0..5 { area.add_link(run("Lane", id, id + 1, :green, 5)) }
  area.add_link(run("Drop", 1, 4, :black, 5))
  shown = picture(App.new(area))
  expect not shown.contains("◆↓") and shown.count("any time") == 5
  for id in 0..5 { expect shown.contains("Junction {id}") }
}
