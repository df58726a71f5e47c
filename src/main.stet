// last-lift-home [--signs OUT] FILE
//
// Shows the ski area in FILE, with the latest time to leave each junction and still get home.
// Changes are saved there as they're made.
import cli
import io
import screen_io { ScreenIo }
import tasks
import terminal
import extra/term_ui as ui
import ./app { App }
import ./area { Area }
import ./area_file
import ./gate_counter { GateCounter }
import ./printing { Paths, print_signs }
import ./store { Failure, Store, keep_copy }
import ./view
import ./watch { Lookout, Watch }

// The area's file is only written by the store, which looks at what's there first.
claim never uses files except [
  Store.open,
  store.read,
  Store.is_safe_to_leave,
  Store.save,
  keep_copy,
  print_signs,
]

// Draws a ski area, and shows the latest time to leave any spot and still get home.
data Options {
  file: cli.File,
  signs: cli.File?,  // print the gate signs to OUT, and not to gate-signs.txt
}

Options is cli.Cli { file as "FILE", signs as "--signs OUT" }

// How long the program has to finish after a signal such as SIGTERM.
const time_to_stop = 5s

// Every command is a single key, so Esc and a quick letter are two keys.
const screen_options = ui.Options { uses_mouse: false, uses_alt: false, redraw_on: watch.news }

// How soon a change is saved, and how often a save that fails is tried again.
const save_interval = 250ms

type State { app: App, store: Store, gate_counter: GateCounter = GateCounter.new() }

fn autosave(path: Path, edit state: State) {
  if not state.store.holds(state.app.area) and ui.every("save", save_interval) {
    state.store.save(path, state.app.area) catch e { state.app.save_problem = "{e.message}" }
  }

  // Printing the signs can save the area too.
  if state.app.save_problem is not none and state.store.holds(state.app.area) {
    state.app.save_problem = none
  }
}

// This is the view, with all that it does to files.
fn show(paths: Paths, edit state: State) {
  watch.catch_up(paths.area, edit state.store)
  state.app.has_file_changed = state.store.file_state() is :changed
  view.show(edit state.app, edit state.gate_counter)
  if replace(edit state.app.wants_signs, false) {
    state.app.notice = print_signs(paths, state.app.area, edit state.store)
  }

  autosave(paths.area, edit state)
}

// Takes over the terminal, runs the view until it ends, and then puts the terminal back.
fn run_on_screen(paths: Paths, edit state: State) -> ui.Ending {
  (ending, received) = terminal.full_screen(
    time_to_stop,
    screen => with ScreenIo = screen.io(), Watch = Lookout.new() {
      tasks.cancel_when(
        () => ui.run(
          edit state,
          screen_options,
          (edit draft, edit provider) => with ui.View = edit provider { show(paths, edit draft) },
        ),
        () => watch.run(paths.area),
      )
    },
  ) catch e {
    fail Failure { message: "can't use the terminal: {e}" }
  }

  // If a signal stopped the program, it exits by that signal once main has returned.
  if received is some(signal) { Signals.exit_with_signal(signal) }
  ending
}

// Puts an area that can't be saved where the planner can get it back, and returns what to tell her.
fn rescue(area: Area) -> LogLine {
  // The copy comes first, since the terminal may be gone.
  whereabouts: LogLine = {
    "It's printed above, and kept in {keep_copy(area)}."
  } catch e {
    "It's only printed above, since a copy failed too: {e}"
  }

  Console.print(area_file.encode(area))
  whereabouts
}

fn run(options: Options) -> ui.Ending {
  path = options.file.path()
  store = Store.open(path)
  var state = State { app: App.new(store.area), store }
  signs_path: Path = if options.signs is some(file) { file.path() } else { "gate-signs.txt" }
  ending = run_on_screen(Paths { area: path, signs: signs_path }, edit state)
  if state.store.is_safe_to_leave(path, state.app.area) { return ending }

  state.store.save(path, state.app.area) catch e {
    whereabouts = rescue(state.app.area)
    fail Failure { message: "can't save the area: {e.message}. {whereabouts}" }
  }

  ending
}

fn main() -> u8 {
  options = cli.read<Options>("last-lift-home") catch e { return cli.report(e) }
  ending = run(options) catch e { return io.report(1, "last-lift-home: {e.message}") }
  match ending {
    :quit => 0
    :interrupted => 130  // as a shell reports Ctrl-C
  }
}
