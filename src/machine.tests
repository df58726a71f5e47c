// Helpers that run the real main on a simulated machine, with a disk that can fail.
import extra/tui
import server/scenarios { HostProcess, becomes_true, read_file, start_command, write_file }
import ./area { Area }
import ./area_file
import ./main
import ./samples { two_valleys }

// The keys that close these runs, from where the cursor starts.
pub const close_homeward = "\t\t c"
pub const close_far_side = "\t\t  c"

pub fn start() -> HostProcess { start_command("area.json", has_terminal: true) }

pub fn screen(program: HostProcess) -> Text {
  var pane = tui.Pane.new(80, 24, 0)
  _ = pane.push(program.terminal_output().bytes)
  pane.frame(0).text()
}

pub fn shows(program: HostProcess, text: Str) -> Bool {
  becomes_true(2s, () => screen(program).contains(text))
}

pub fn saved_area() -> Area {
  area_file.decode(read_file("area.json") else panic("the file is there"))
}

// Runs the scene on a machine where area.json holds `two_valleys`.
pub fn with_area_file(scene: fn()) {
  scenarios.run(
    main.main,
    autostart: false,
    files: [("area.json", area_file.encode(two_valleys()).bytes)],
    scene,
  )
}

pub const wolf: Size = 8

pub fn example_file(is_wolf_open: Bool) -> Text {
  area_file.encode(area_file.example().with_run(wolf, is_open: is_wolf_open))
}

// Runs the scene once the program is showing the example area.
pub fn with_example_open(scene: fn(HostProcess)) {
  with_area_file(() => {
    write_file("area.json", example_file(is_wolf_open: true))
    program = start()
    expect shows(program, "HOME")
    scene(program)
  })
}
