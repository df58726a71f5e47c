// What the planner is looking at, and what she can do to it. This module knows nothing about the
// screen or the keys. It keeps no times, so none that's shown can be out of date.
import ./area { Area, Coordinate, Junction, Level, Name, Refusal, Spot, is_downhill }
import ./area_file
import ./form { BadAnswer, Form }
import ./timetable { Skier }

// What the keys are being used for.
pub type Mode = map | route | gates | help | form(Form) | placing(Placing)

// The cursor is choosing a spot, for something that began at junction `start`.
pub data Placing { purpose: Purpose, start: Size }
pub type Purpose = move | lift | run

pub type App {
  pub readonly area: Area,
  pub readonly cursor: Spot,
  // One of the ways out of the junction that's under the cursor.
  pub readonly selected_link: Size? = none,
  pub mode: Mode = :map,
  // Why the last key did nothing, or what it did. The next key clears it.
  pub notice: Text = "",
  // Why the area isn't saved. This stays until it is.
  pub save_problem: Text? = none,
  // Something else has changed the area's file, so what's shown may be out of date.
  pub has_file_changed: Bool = false,
  // This asks main to write the signs, since it has the files.
  pub wants_signs: Bool = false,
  pub level: Level = :blue,
  // This is a name, since a junction's position changes when another is removed.
  chosen_village: Name? = none,
  history: List<Frozen<Snapshot>> = [],
}
  // Every change to the area can be undone, and only an undo takes anything from the history.
  claim every pub method except [undo] {
    (@area == old @area and @history == old @history)
      or is_one_edit_later(old @area, old @history, @history)
  }

// Says whether `later` is this history, followed by a snapshot of this area.
spec fn is_one_edit_later(
  area: Area,
  history: [Frozen<Snapshot>],
  later: [Frozen<Snapshot>],
) -> Bool {
  later.size == history.size + 1
    and later[..history.size] == history
    and later[history.size].area == area
}

// How things stood before an edit.
data Snapshot { area: Area, cursor: Spot, chosen_village: Name? }

pub fn App.new(take area: Area) -> App {
  cursor = area.junctions.first()?.spot else Spot { x: 3, y: 1 }
  App { area, cursor }
}

// An empty map may already have a dusk or a margin, which the example doesn't take away.
pub fn App.use_example(edit self) {
  @remember(@snapshot())
  var example = area_file.example()
  example.set_end_of_day(@area.end_of_day)
  @area = example
  @cursor = @area.junctions[0].spot
}

// Home is the village that was chosen, or else the first one. It's none if there are no villages.
pub fn App.skier(self) -> Skier? {
  claim match result {
    some(skier) => skier.level == @level
      and skier.home < @area.junctions.size
      and @area.junctions[skier.home].is_village
    none => every junction in @area.junctions { not junction.is_village }
  }

  villages = @area.villages()
  chosen = villages.first_where(id => @chosen_village == some(@area.junctions[id].name))
  Skier { home: try (chosen else villages.first()), level: @level }
}

pub fn App.choose_next_village(edit self) {
  skier = @skier() else return
  villages = @area.villages()
  next = villages.first_where(id => id > skier.home) else villages[0]
  @chosen_village = @area.junctions[next].name
}

// Returns the junction that's under the cursor.
pub fn App.junction(self) -> Size? { @area.junction_at(@cursor) }

pub fn App.open_gates(edit self) {
  if @skier() is none { return @notice.add("Make a junction a village first.") }
  @mode = :gates
}

pub fn App.ways_out(self) -> List<Size> {
  here = @junction()
  var ways = List<Size>()
  for id, link in @area.links {
    if here == some(link.from) { ways.push(id) }
  }

  ways
}

// After the last way out, the junction itself is selected again.
pub fn App.select_next_link(edit self) {
  @selected_link = @ways_out().first_where(id => id > (@selected_link else -1))
}

pub fn App.select_junction(edit self) { @selected_link = none }

// Closes the selected run, or opens it again.
pub fn App.toggle_run(edit self) {
  claim if old @selected_link is some(id) and (old @area).links.get(id)?.kind is some(:run(run)) {
    @area == (old @area).with_run(id, is_open: not run.is_open)
  } else {
    @area == old @area
  }

  if @selected_link is some(id) and @area.links[id].kind is :run(run) {
    @remember(@snapshot())
    @area = @area.with_run(id, is_open: not run.is_open)
  } else {
    @notice = "To close a run, go to its top and press Space until it's selected."
  }
}

fn App.move_to(edit self, spot: Spot) {
  @cursor = spot
  @selected_link = none
}

// The cursor stops at the edges of the map.
pub fn App.move_cursor(edit self, across: Int, down: Int) {
  x = Coordinate.of(@cursor.x + across) else return
  y = Coordinate.of(@cursor.y + down) else return
  @move_to(Spot { x, y })
}

// Moves to the next junction in reading order, or the one before, and goes round at the ends.
pub fn App.jump(edit self, is_forward: Bool) {
  sign = if is_forward { 1 } else { -1 }
  here = (sign * @cursor.y, sign * @cursor.x)
  next = @area.junctions.min_by(junction => {
    there = (sign * junction.spot.y, sign * junction.spot.x)
    (there <= here, there)
  }) else return

  @move_to(next.spot)
}

// Opens the form for what's selected, or for a new junction if nothing is.
pub fn App.open_form(edit self) {
  @mode = :form(match (@selected_link, @junction()) {
    (some(link), _) => form.for_link(@area, link)
    (none, some(junction)) => form.for_junction(@area, junction)
    (none, none) => form.new_junction(@area, @cursor)
  })
}

pub fn App.open_end_of_day(edit self) { @mode = :form(form.for_end_of_day(@area)) }

// If the form is refused, it stays open and says why. Returns the question to go back to, if any.
pub fn App.submit_form(edit self) -> form.Question? {
  (before, home) = (@snapshot(), @skier()?.home)
  :form(open) = edit @mode else panic("a form is open")
  open.apply(edit @area) catch e {
    match e {
      BadAnswer(bad) => {
        open.problem = bad.question.rule
        return bad.question
      }
      Refusal(refusal) => {
        open.problem = refusal.message()
        return none
      }
    }
  }

  if @area != before.area { @remember(before) }

  // Home stays where it was, even if it has been renamed or another village now comes first.
  @chosen_village = home.map(id => @area.junctions[id].name)
  @mode = :map
  none
}

pub fn App.start_placing(edit self, purpose: Purpose) {
  start = @junction() else return @notice.add("Go to a junction first. Tab jumps to the next one.")
  @selected_link = none
  @mode = :placing(Placing { purpose, start })
}

// If the spot under the cursor won't do, the planner can go on to choose another.
pub fn App.finish_placing(edit self, placing: Placing) {
  start = placing.start
  if placing.purpose is :move { return @move_junction(start) }

  end = @junction() else return @notice.add("There's no junction here. Tab jumps to the next one.")
  if end == start {
    return @notice.add("Go to the junction at the other end. Tab jumps to the next one.")
  }

  if placing.purpose is :lift {
    @mode = :form(form.new_lift(@area, start, end))
  } else if is_downhill(@area.junctions[start], @area.junctions[end]) {
    @mode = :form(form.new_run(@area, start, end))
  } else {
    @notice =
      "A run has to go downhill, so it has to end below {@area.junctions[start].altitude} m."
  }
}

fn App.move_junction(edit self, id: Size) {
  before = Snapshot { ..@snapshot(), cursor: @area.junctions[id].spot }
  moved = Junction { ..@area.junctions[id], spot: @cursor }
  @area.change_junction(id, moved) catch refusal { return @notice.add(refusal.message()) }

  if @area != before.area { @remember(before) }
  @mode = :map
}

pub fn App.delete(edit self) {
  if @selected_link.take() is some(link) {
    @remember(@snapshot())
    @notice = "Deleted {@area.links[link].name}. Press u to undo."
    return @area.remove_link(link)
  }

  id = @junction() else return @notice.add("There's nothing here to delete.")
  @remember(@snapshot())
  @notice = "Deleted {@area.junctions[id].name}, with its lifts and runs. Press u to undo."
  @area.remove_junction(id)
}

// Takes back the last edit, and puts the cursor where that was made.
pub fn App.undo(edit self) {
  claim if (old @history).is_empty() {
    @area == old @area
  } else {
    is_one_edit_later(@area, @history, old @history)
  }

  before = @history.pop() else return @notice.add("There's nothing to undo.")

  // If the edit renamed the village, it had its old name on the same spot. If the edit added it,
  // the earlier choice comes back.
  if @chosen_village is some(name)
      and @area.junction_named(name) is some(id)
      and before.area.junction_named(name) is none {
    renamed = before.area.junction_at(@area.junctions[id].spot)
    @chosen_village = renamed.map(at => before.area.junctions[at].name) else before.chosen_village
  }

  @area = before.area
  @move_to(before.cursor)
}

fn App.snapshot(self) -> Snapshot {
  Snapshot { area: @area, cursor: @cursor, chosen_village: @chosen_village }
}

fn App.remember(edit self, take before: Snapshot) { @history.push(Frozen.of(before)) }
