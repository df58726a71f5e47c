// What the screen shows, and what each key does.
import extra/term_ui as ui
import extra/tui { Run, Style }
import ./app { App, Placing }
import ./area { Level }
import ./closure_line
import ./closures
import ./details_view
import ./form_view
import ./gate_counter { GateCounter }
import ./gates_view
import ./itinerary
import ./map_view
import ./wording { end_of_day_text, level_title }

const help_text: Str = embed "help.txt"

// This runs several times for each key, so `app` is changed only inside a handler. `counter` only
// saves time, and is brought up to date before anything is drawn.
pub fn show(edit app: App, edit counter: GateCounter) {
  ui.intercept_keys(_ => {
    app.notice.clear()
    false
  })

  changed_gates = count_changed_gates(app, edit counter)
  draw(app, changed_gates)
  match app.mode {
    :map => map_keys(edit app)
    :route => route_dialog(edit app)
    :gates => gates_keys(edit app)
    :help => help_dialog(edit app)
    :form(_) => form_dialog(edit app)
    :placing(placing) => placing_keys(edit app, placing)
  }
}

// Returns none unless the table of gates is open and a run is closed.
fn count_changed_gates(app: App, edit counter: GateCounter) -> Size? {
  if app.mode is not :gates or closures.closed_runs(app.area).is_empty() { return none }
  counter.count(app.area, (try app.skier()).home)
}

// Draws all but the dialogs, which come with their keys.
fn draw(app: App, changed_gates: Size?) {
  header(app)
  if app.mode is :gates and app.skier() is some(skier) {
    gates_view.show(app.area, skier)
  } else {
    ui.canvas((edit frame) => map_view.draw(edit frame, app))
    details_view.show(app)
  }

  if end_of_day_text(app.area.end_of_day) is some(text) { ui.label(text) }
  status_line(app, changed_gates)
  ui.key_help()
}

fn map_keys(edit app: App) {
  if ui.is_pressed(:char('?'), help: "help") { app.mode = :help }
  if app.area.junctions.is_empty() { welcome(edit app) }
  cursor_keys(edit app)
  if not app.ways_out().is_empty() and ui.is_pressed(:char(' '), help: "select") {
    app.select_next_link()
  }

  if ui.is_pressed(:escape) { app.select_junction() }
  if app.junction() is not none
      and app.skier() is not none
      and ui.is_pressed(:enter, help: "route") {
    app.mode = :route
  }

  editing_keys(edit app)
  if ui.is_pressed(:char('g'), help: "gates") { app.open_gates() }
  if ui.is_pressed(:char('p')) { app.wants_signs = true }
  skier_keys(edit app)
  if ui.is_pressed(:char('q'), help: "quit") { ui.quit() }
}

// The line of keys has room only for those that suit what's selected. The rest still say why they
// can't be used.
fn editing_keys(edit app: App) {
  is_on_junction = app.junction() is not none and app.selected_link is none
  is_on_run = app.selected_link is some(id) and app.area.links[id].kind is :run(_)
  if app.junction() is none and ui.is_pressed(:char('j'), help: "new junction") { app.open_form() }
  if ui.is_pressed(:char('l'), help: listed_if(is_on_junction, "lift")) { app.start_placing(:lift) }
  if ui.is_pressed(:char('r'), help: listed_if(is_on_junction, "run")) { app.start_placing(:run) }
  if ui.is_pressed(:char('c'), help: listed_if(is_on_run, "close/open")) { app.toggle_run() }
  if app.junction() is not none and ui.is_pressed(:char('e'), help: "edit") { app.open_form() }
  if ui.is_pressed(:char('m')) { app.start_placing(:move) }
  if ui.is_pressed(:char('d')) { app.delete() }
  if ui.is_pressed(:char('t')) { app.open_end_of_day() }
  if ui.is_pressed(:char('u')) { app.undo() }
}

fn listed_if(is_listed: Bool, help: Str) -> Str {
  if is_listed { help } else { "" }
}

fn gates_keys(edit app: App) {
  if ui.is_pressed(:char('p'), help: "print signs") { app.wants_signs = true }
  skier_keys(edit app)
  if ui.is_pressed(:escape, help: "back") or ui.is_pressed(:char('g')) { app.mode = :map }
  if ui.is_pressed(:char('q'), help: "quit") { ui.quit() }
}

fn placing_keys(edit app: App, placing: Placing) {
  cursor_keys(edit app)
  if ui.is_pressed(:enter, help: "here") { app.finish_placing(placing) }
  if ui.is_pressed(:escape, help: "cancel") { app.mode = :map }
}

fn form_dialog(edit app: App) {
  :form(form) = edit app.mode else panic("a form is open")
  match form_view.show(edit form) {
    :editing => {}
    :canceled => app.mode = :map
    :submitted => if app.submit_form() is some(question) { ui.focus(question.name) }
  }
}

fn help_dialog(edit app: App) {
  ui.dialog("help", "Keys and symbols", width: :fixed(76), () => {
    ui.text(help_text.trim_end())
    if ui.is_pressed(:escape, help: "back") or ui.is_pressed(:char('?')) { app.mode = :map }
  })
}

fn route_dialog(edit app: App) {
  (some(skier), some(start)) = (app.skier(), app.junction()) else panic("a route has two ends")
  lines = itinerary.lines(app.area, skier, start)
  ui.dialog("route", "The way home for a {skier.level.name} skier", width: :fixed(64), () => {
    ui.text(lines.join("\n"))
    skier_keys(edit app)
    if ui.is_pressed(:escape, help: "back") or ui.is_pressed(:enter) { app.mode = :map }
  })
}

fn header(app: App) {
  home = if app.skier() is some(skier) {
    app.area.junctions[skier.home].name[..]
  } else {
    "no village yet"
  }

  ui.row(gap: 1, () => {
    ui.label("Last Lift Home", style: Style { bold: true })
    ui.label("Home: {home} (v)", align: :center, width: :fill)
    var levels = List<Run>()
    for index, level in Level.all {
      style = Style { reverse: level == app.level }
      levels.push(Run { text: " {index + 1} {level_title(level)} ", style })
    }

    ui.styled_text(levels, wraps: false)
  })
}

fn status_line(app: App, changed_gates: Size?) {
  warning = Style { color: :red, bold: true }
  if app.save_problem is some(problem) {
    ui.label("Not saved: {problem}", style: warning)
  } else if app.has_file_changed {
    ui.label("The file has changed. Quit and reopen it to see the changes.", style: warning)
  }

  if not app.notice.is_empty() {
    return ui.label(app.notice, style: Style { color: :cyan, bold: true })
  }

  ui.with_size(height: :fixed(1), (columns, _) => {
    ui.label(status(app, changed_gates, columns), style: Style { color: :yellow, bold: true })
  })
}

fn status(app: App, changed_gates: Size?, columns: Size) -> Text {
  if app.mode is :placing(Placing { purpose, start }) {
    name = app.area.junctions[start].name
    return match purpose {
      :move => "Go to the new spot for {name}, and press Enter."
      :lift => "Go to the end of the lift from {name}, and press Enter."
      :run => "Go to the foot of the run from {name}, and press Enter."
    }
  }

  skier = app.skier() else return ""
  if changed_gates is some(count) {
    return closure_line.for_gates(app.area, skier.home, count, columns)
  }

  closure_line.for_map(app.area, skier, columns) else ""
}

fn welcome(edit app: App) {
  ui.overlay(:center, () => ui.panel("An empty map", padding: (1, 0), () => {
    ui.label("j  place the first junction")
    ui.label("x  begin with an example area")
  }))

  if ui.is_pressed(:char('x')) { app.use_example() }
}

fn cursor_keys(edit app: App) {
  if ui.is_pressed(:left) { app.move_cursor(-1, 0) }
  if ui.is_pressed(:right) { app.move_cursor(1, 0) }
  if ui.is_pressed(:up) { app.move_cursor(0, -1) }
  if ui.is_pressed(:down) { app.move_cursor(0, 1) }
  if ui.is_pressed(:tab) { app.jump(is_forward: true) }
  if ui.is_pressed(:tab, mods: :shift) { app.jump(is_forward: false) }
}

fn skier_keys(edit app: App) {
  if ui.is_pressed(:char('v')) { app.choose_next_village() }
  for index, digit in "1234".char_list() {
    if ui.is_pressed(:char(digit)) { app.level = Level.all[index] }
  }
}
