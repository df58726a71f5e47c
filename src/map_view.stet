// Draws the piste map: snow, shade, lifts and runs, and each junction's label. A `Spot` is a square
// of the map and a `Cell` is a character of the screen, and a `Window` turns one into the other.
import extra/tui { Color, Frame, Style }
import ./app { App }
import ./area { Area, Coordinate, Level, Link, Spot }
import ./closures { Effect }
import ./marks { Mark, Room }
import ./sketch { Cell, Curve, Pen, Point, Sketch }
import ./timetable { Departure, solve }
import ./wording { departure_text, link_mark }

// A spot has a row for a junction's name and one for its time, so labels never overlap.
const spot_columns = 11
const spot_rows = 2

const snow = Color.numbered(255)
const shade = Color.numbered(252)
const ink = Color.numbered(16)
const faint_ink = Color.numbered(245)
const lift_color = Color.numbered(94)
const route_color = Color.numbered(227)
const selection_color = Color.numbered(219)

table run_color(level: Level) -> Color {
  :green => :numbered(28)
  :blue  => :numbered(26)
  :red   => :numbered(160)
  :black => ink
}

table label_color(departure: Departure) -> Color {
  :no_way   => :numbered(240)
  :by(_)    => :numbered(24)
  :any_time => :numbered(29)
}

// The spots that fit in the frame. `left` and `top` are the coordinates of the first.
data Window { left: Int, top: Int, width: Int, height: Int }

fn Window.new(app: App, frame: Frame) -> Window {
  (width, height) = (max(frame.columns / spot_columns, 1), max(frame.rows / spot_rows, 1))
  spots = app.area.junctions.map(junction => junction.spot)
  Window {
    left: first_shown(spots.map(spot => Int(spot.x)), app.cursor.x, width),
    top: first_shown(spots.map(spot => Int(spot.y)), app.cursor.y, height),
    width,
    height,
  }
}

// Along one axis, the map stays still if it all fits, and otherwise scrolls to follow the cursor.
fn first_shown(used: [Int], cursor: Int, count: Int) -> Int {
  ends = [0, cursor, used.min() else cursor, used.max() else cursor].sorted()
  max(ends[0], min(cursor - count / 2, ends[3] + 1 - count))
}

fn Window.shows(self, x: Int, y: Int) -> Bool {
  @left <= x < @left + @width and @top <= y < @top + @height
}

// Returns the cell at the middle of a spot's time.
fn Window.cell(self, spot: Spot) -> Cell {
  Cell {
    column: (spot.x - @left) * spot_columns + spot_columns / 2,
    row: (spot.y - @top) * spot_rows + 1,
  }
}

// Returns the spot that this cell is in, or none if it's past the edge of the map.
fn Window.spot_at(self, cell: Cell) -> Spot? {
  x = try Coordinate.of(@left + cell.column.floor_div(spot_columns))
  y = try Coordinate.of(@top + cell.row.floor_div(spot_rows))
  Spot { x, y }
}

fn Window.point(self, spot: Spot) -> Point { @cell(spot).center() }

// Text that's drawn over the links, from `start` to the right.
data Label { start: Cell, text: Text, style: Style }

// The links that stand out, and the color behind them.
data Highlight { links: Set<Size>, color: Color }

// Each layer covers the ones before it.
pub fn draw(edit frame: Frame, app: App) {
  window = Window(app, frame)
  effects = app.skier().map(skier => closures.effects(app.area, skier))
  shaded = if effects is some(all) { shaded_cells(app.area, all, window) } else { Set() }
  draw_ground(edit frame, shaded)

  (curves, highlight) = (link_curves(app.area, window), choose_highlight(app))
  var sketch = Sketch.new(frame.columns, frame.rows)
  draw_links(edit sketch, app, curves, highlight)
  draw_line_to_cursor(edit sketch, app, window)
  sketch.paint(edit frame, cell => ground_color(shaded, cell))

  // The labels are drawn last, but the marks have to keep clear of them.
  var labels = List<Label>()
  for id, _ in app.area.junctions {
    labels.append(junction_labels(app, window, id, effects.map(all => all[id])))
  }

  labels.append(scroll_labels(frame, app.area, window))
  room = room_for_marks(frame, app.area, window, labels)
  draw_marks(edit frame, app, curves, room, highlight, shaded)

  if app.junction() is none {
    Cell { column, row } = window.cell(app.cursor)
    frame.put(column - 1, row, " + ", Style { color: ink, background: snow, reverse: true })
  }

  for Label { start, text, style } in labels { frame.put(start.column, start.row, text, style) }
}

fn draw_ground(edit frame: Frame, shaded: Set<Cell>) {
  for row in 0..frame.rows {
    frame.put(0, row, " ".repeat(frame.columns), Style { background: snow })
  }

  for Cell { column, row } in shaded {
    frame.put(column, row, "░", Style { color: :numbered(250), background: shade })
  }
}

fn ground_color(shaded: Set<Cell>, cell: Cell) -> Color {
  if shaded.has(cell) { shade } else { snow }
}

// Returns the cells in an oval around each junction that has no way home. An oval is larger than a
// spot, so it leaves out the spots of the neighbors that do have a way.
fn shaded_cells(area: Area, effects: [Effect], window: Window) -> Set<Cell> {
  require effects.size == area.junctions.size

  claim every id, junction in area.junctions {
    if effects[id].today is :no_way {
      not window.shows(junction.spot.x, junction.spot.y) or result.has(window.cell(junction.spot))
    } else {
      every cell in result { window.spot_at(cell) != some(junction.spot) }
    }
  }

  var shaded = Set<Cell>(), clear = Set<Spot>()
  for id, junction in area.junctions {
    invariant every done in 0..id {
      spot = area.junctions[done].spot
      if effects[done].today is :no_way {
        not window.shows(spot.x, spot.y) or shaded.has(window.cell(spot))
      } else {
        clear.has(spot)
      }
    }

    invariant every other in 0..area.junctions.size {
      spot = area.junctions[other].spot
      effects[other].today is not :no_way or not clear.has(spot)
    }

    if effects[id].today is not :no_way {
      clear.add(junction.spot)
    } else if window.shows(junction.spot.x, junction.spot.y) {
      shaded.extend(oval(window.cell(junction.spot)))
    }
  }

  shaded.retain(cell => not (window.spot_at(cell) is some(spot) and clear.has(spot)))
  shaded
}

fn oval(center: Cell) -> List<Cell> {
  claim result.has(center)

  var cells = List<Cell>()
  for line, half_width in [4, 7, 7, 4] {
    invariant line <= 2 or cells.has(center)

    for across in -half_width..=half_width { cells.push(center.moved(across, line - 2)) }
  }

  cells
}

fn draw_links(edit sketch: Sketch, app: App, curves: [Curve], highlight: Highlight) {
  for id, link in app.area.links { sketch.draw(curves[id], link_pen(link, app.level)) }
  for id in highlight.links {
    pen = Pen { ..link_pen(app.area.links[id], app.level), highlight: highlight.color }
    sketch.draw(curves[id], pen)
  }
}

// This line follows the cursor while the planner chooses a spot.
fn draw_line_to_cursor(edit sketch: Sketch, app: App, window: Window) {
  if app.mode is :placing(placing) and app.junction() != some(placing.start) {
    start = window.point(app.area.junctions[placing.start].spot)
    pen = Pen { stroke: :thin, color: ink, highlight: selection_color }
    sketch.draw(Curve.between(start, window.point(app.cursor), 0.0), pen)
  }
}

fn draw_marks(
  edit frame: Frame,
  app: App,
  curves: [Curve],
  take room: Room,
  highlight: Highlight,
  shaded: Set<Cell>,
) {
  for Mark { id, cell } in marks.place(curves, room) {
    link = app.area.links[id]
    pen = link_pen(link, app.level)
    for (at, text) in [(cell, link_mark(link)), (cell.moved(1, 0), curves[id].arrow())] {
      ground = if highlight.links.has(id) { highlight.color } else { ground_color(shaded, at) }
      frame.put(at.column, at.row, text, Style { color: pen.color, background: ground, bold: true })
    }
  }
}

fn room_for_marks(frame: Frame, area: Area, window: Window, labels: [Label]) -> Room {
  var taken = Set<Cell>()
  for label in labels {
    for across in 0..tui.display_width(label.text) { taken.add(label.start.moved(across, 0)) }
  }

  spots = area.junctions.map(junction => junction.spot).filter(spot => window.shows(spot.x, spot.y))
  Room {
    columns: frame.columns,
    rows: frame.rows,
    taken,
    junctions: spots.map(spot => window.cell(spot)),
  }
}

// Picks the selected link, or else the way home from the cursor.
fn choose_highlight(app: App) -> Highlight {
  nothing = Highlight { links: Set(), color: route_color }
  if app.mode is :placing(_) { return nothing }
  if app.selected_link is some(id) {
    return Highlight { links: Set.of([id]), color: selection_color }
  }

  (some(skier), some(start)) = (app.skier(), app.junction()) else return nothing
  route = solve(app.area, skier).route(app.area, skier, start)
  Highlight { links: Set.of(route), color: route_color }
}

// A lift is straight and a run bends a little. Links that join the same two junctions bend further
// and further, to either side, so that each can be seen.
fn link_curves(area: Area, window: Window) -> List<Curve> {
  var lanes_taken = Map<(Size, Size), Set<Int>>(), curves = List<Curve>()
  for link in area.links {
    edit taken =
      lanes_taken.get_or_insert((min(link.from, link.to), max(link.from, link.to)), Set())
    var lane = if link.kind is :lift(_) { 0 } else { 1 }
    while taken.has(lane) {
      lane = if lane > 0 { -lane } else { 1 - lane }
    }

    taken.add(lane)

    side = if link.from < link.to { 1 } else { -1 }
    (start, end) =
      (window.point(area.junctions[link.from].spot), window.point(area.junctions[link.to].spot))
    curves.push(Curve.between(start, end, F64(lane * side) * 4.0))
  }

  curves
}

// A run that this skier can't take is faint.
fn link_pen(link: Link, level: Level) -> Pen {
  match link.kind {
    :lift(_) => Pen { stroke: :thick, color: lift_color }
    :run(run) if run.suits(level) => Pen { stroke: :thin, color: run_color(run.difficulty) }
    :run(_) => Pen { stroke: :dotted, color: faint_ink }
  }
}

// Returns its name and its time, if it's in sight.
fn junction_labels(app: App, window: Window, id: Size, effect: Effect?) -> List<Label> {
  junction = app.area.junctions[id]
  Spot { x, y } = junction.spot
  if not window.shows(x, y) { return [] }

  // A long name may spread into the spots beside it, if they're both empty.
  has_room = [x - 1, x + 1].all(
    beside => window.shows(beside, y)
      and not app.area.junctions.any(other => other.spot.x == beside and other.spot.y == y)
  )
  title = if junction.is_village { "⌂ {junction.name}" } else { "{junction.name}" }
  name = tui.truncate(title, if has_room { 2 * spot_columns - 1 } else { spot_columns - 1 })

  (time, background) = match effect {
    none => ("{junction.altitude} m", faint_ink)
    _ if app.skier()?.home == some(id) => ("HOME", Color.numbered(22))
    some(it) if it.is_worse() => ("▼{departure_text(it.today)}", Color.numbered(166))
    some(it) => (departure_text(it.today), label_color(it.today))
  }

  Cell { column, row } = window.cell(junction.spot)
  is_selected = junction.spot == app.cursor
  ground = if effect?.today is some(:no_way) { shade } else { snow }
  name_style = Style { color: ink, background: ground, bold: true, reverse: is_selected }
  time_style = Style { color: snow, background, bold: true }
  [
    centered(column, row - 1, name, name_style),
    centered(column, row, if is_selected { "[{time}]" } else { " {time} " }, time_style),
  ]
}

fn centered(column: Int, row: Int, text: Str, style: Style) -> Label {
  Label { start: Cell { column: column - tui.display_width(text) / 2, row }, text, style }
}

// These point to each side on which there are junctions out of sight.
fn scroll_labels(frame: Frame, area: Area, window: Window) -> List<Label> {
  spots = area.junctions.map(junction => junction.spot)
  style = Style { color: snow, background: ink }
  var labels = List<Label>()

  // This column is between two spots' labels.
  column = window.width / 2 * spot_columns - 1
  if spots.any(spot => spot.x < window.left) {
    labels.push(centered(0, frame.rows / 2, "<", style))
  }

  if spots.any(spot => spot.y < window.top) { labels.push(centered(column, 0, "^", style)) }
  if spots.any(spot => spot.x >= window.left + window.width) {
    labels.push(centered(frame.columns - 1, frame.rows / 2, ">", style))
  }

  if spots.any(spot => spot.y >= window.top + window.height) {
    labels.push(centered(column, frame.rows - 1, "v", style))
  }

  labels
}
