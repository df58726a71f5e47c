import ./area { Junction }
import ./itinerary
import ./model
import ./samples { clock, junction, lift, long_and_short, random_resort, run, steep, two_valleys }

// Returns the marks of the links that are drawn in this way, in the order of the help's legend.
fn marks(app: App, is_wanted: fn(Style) -> Bool) -> Text {
  var frame = Frame.new((80, 18))
  draw(edit frame, app)
  wanted = frame.runs().flat_map(row => row).filter(run => is_wanted(run.style))
  text = wanted.map(run => run.text).join("")
  ["╥", "●", "■", "▲", "◆", "✕"].map(mark => mark.repeat(text.count(mark))).join("")
}

// Returns an app whose cursor is on Ledge.
fn at_ledge(take area: Area, level: Level) -> App {
  var app = App.new(area)
  app.move_cursor(4, -4)
  app.level = level
  app
}

test "the way home is marked in yellow, and no other link is" {
  (level, expected) = each((Level.green, ""), (Level.blue, "╥●■"), (Level.red, "╥■▲"))
  expect marks(at_ledge(two_valleys(), level), style => style.background == route_color) == expected
}

test "the yellow way home goes round a closed run" {
  app = at_ledge(two_valleys().with_run(steep, is_open: false), :red)
  expect marks(app, style => style.background == route_color) == "╥●■"
}

test "the yellow way home takes the quicker of two runs" {
  var app = App.new(long_and_short())
  app.move_cursor(-3, 7)
  expect marks(app, style => style.background == route_color) == "╥■"
}

test "the yellow way home has the same links as the steps" (seed: u64, level: Level) {
  var app = App.new(random_resort(seed))
  app.level = level
  for _ in 0..6 {
    app.jump(is_forward: true)
    (some(skier), some(start)) = (app.skier(), app.junction()) else panic("a route has two ends")
    steps = itinerary.lines(app.area, skier, start)
      .filter(line => line.contains(" to ") and line.contains(" min"))
    (yellow, color) = highlight(app)
    expect color == route_color and yellow.size == steps.size
    for id in yellow {
      link = app.area.links[id]
      step = "{link.name} to {app.area.junctions[link.to].name}, {link.minutes} min"
      expect steps.any(line => line.ends_with(step + model.run_closing_text(link)))
    }
  }
}

test "a run is faint if it's closed or too hard, and otherwise has its own color" {
  closed = two_valleys().with_run(steep, is_open: false)
  expect marks(at_ledge(two_valleys(), :green), style => style.color == faint_ink) == "■▲"
  expect marks(at_ledge(two_valleys(), :red), style => style.color == faint_ink) == ""
  expect marks(at_ledge(closed, :red), style => style.color == faint_ink) == "✕"
  expect marks(at_ledge(two_valleys(), :red), style => style.color == :numbered(160)) == "▲"
}

fn picture(app: App) -> Text {
  var frame = Frame.new((80, 18))
  draw(edit frame, app)
  frame.text()
}

test "a lift and a run between a junction and the one just below it are shown beside the labels" {
  var area = Area.new()
  area.add_junction(junction("Top", 3, 3, 2000))
  area.add_junction(Junction { ..junction("Vale", 3, 4, 1000), is_village: true })
  area.add_link(lift("Chair", 1, 0, closes: clock(16, 0), queue: 7, ride: 10))
  area.add_link(run("Long", 0, 1, :blue, 33))

  app = App.new(area)
  expect ["╥↑", "■↓", "Top", "[any time]", "⌂ Vale", " HOME "].all(it => picture(app).contains(it))
  expect marks(app, style => style.background == route_color) == "■"
  expect picture(App.new(area.with_run(1, is_open: false))).contains("✕↓")
}
