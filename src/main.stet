// last-lift-home FILE
//
// Shows the ski area in FILE, with the latest time to leave each junction and still get home.
import cli
import io
import screen_io { ScreenIo }
import system
import terminal
import extra/term_ui as ui
import ./app { App }
import ./area { Area }
import ./area_file
import ./view

// Draws a ski area, and shows the latest time to leave any spot and still get home.
data Options { file: cli.File }

Options is cli.Cli { file as "FILE" }

// How long the program has to finish after a signal such as SIGTERM.
const time_to_stop = 5s

// Every command is a single key, so Esc and a quick letter are two keys.
const screen_options = ui.Options { uses_mouse: false, uses_alt: false }

type Failure { message: LogLine }

// Returns none if there's no such file.
fn load(path: Path) -> Area? {
  bytes = io.read(path) catch e {
    if e.reason is :missing { return none }
    fail Failure { message: "can't read the area: {e}" }
  }

  area_file.decode(bytes) catch e {
    fail Failure {
      message: "that file doesn't hold a valid area: {system.unquoted_line(e.reason)}",
    }
  }
}

fn run(options: Options) -> ui.Ending {
  var app = App.new(load(options.file.path()) else Area.new())
  (ending, received) = terminal.full_screen(time_to_stop, screen => with ScreenIo = screen.io() {
    ui.run(edit app, screen_options, (edit draft, edit provider) => with ui.View = edit provider {
      view.show(edit draft)
    })
  }) catch e {
    fail Failure { message: "can't use the terminal: {e}" }
  }

  // If a signal stopped the program, it exits by that signal once main has returned.
  if received is some(signal) { Signals.exit_with_signal(signal) }
  ending
}

fn main() -> u8 {
  options = cli.read<Options>("last-lift-home") catch e { return cli.report(e) }
  ending = run(options) catch e { return io.report(1, "last-lift-home: {e.message}") }
  match ending {
    :quit => 0
    :interrupted => 130  // as a shell reports Ctrl-C
  }
}
