// These tests run the real main on a simulated machine, with a disk that can fail.
import random
import tasks
import extra/tui
import server/scenarios {
  HostProcess, becomes_true, count_files_containing, main_host, read_file, read_file_bytes,
  remove_file, run_command, start_command, write_file,
}
import ./area { Area, Junction }
import ./area_file
import ./main
import ./sign_layout
import ./samples {
  clock, far_side, homeward, junction, one_chair, two_valleys, west, with_closing, with_end_of_day,
}

// The keys that close these runs, from where the cursor starts.
const close_homeward = "\t\t c"
const close_far_side = "\t\t  c"

fn start() -> HostProcess { start_command("area.json", has_terminal: true) }

fn screen(program: HostProcess) -> Text {
  var pane = tui.Pane.new(80, 24, 0)
  _ = pane.push(program.terminal_output().bytes)
  pane.frame(0).text()
}

fn shows(program: HostProcess, text: Str) -> Bool {
  becomes_true(2s, () => screen(program).contains(text))
}

fn saved_area() -> Area {
  area_file.decode(read_file("area.json") else panic("the file is there"))
}

// Runs the scene on a machine where area.json holds `two_valleys`.
fn with_area_file(scene: fn()) {
  scenarios.run(
    main.main,
    autostart: false,
    files: [("area.json", area_file.encode(two_valleys()).bytes)],
    scene,
  )
}

test "a change is saved however the program ends" with scenarios {
  with_area_file(() => {
    program = start()
    program.type_text(close_homeward)
    expect shows(program, "Homeward is closed")
    match each(0..4) {
      0 => program.type_text("q")
      1 => program.type_text("\x03")
      2 => program.signal(:term)
      else => {
        _ = tasks.sleep(1s)
        program.signal(:kill)
      }
    }

    expect program.wait_for_exit(5s) is not none
    expect saved_area() == two_valleys().with_run(homeward, is_open: false)
    expect shows(start(), "Homeward is closed")
  })
}

test "a change that's only just been made is saved when the program is stopped" with scenarios {
  with_area_file(() => {
    program = start()
    expect shows(program, "HOME")
    program.type_text(close_homeward)
    _ = tasks.sleep(50ms)
    expect saved_area() == two_valleys()
    match each(0..3) {
      0 => program.signal(:hup)
      1 => program.signal(:term)
      else => program.close_input()
    }

    expect program.wait_for_exit(10s) is not none
    expect saved_area() == two_valleys().with_run(homeward, is_open: false)
  })
}

test "a change is saved while a dialog is open" with scenarios {
  with_area_file(() => {
    program = start()
    program.type_text("{close_homeward}{each("?", "\r", "e", "g", "m")}")
    _ = tasks.sleep(1s)
    expect saved_area() == two_valleys().with_run(homeward, is_open: false)
  })
}

test "an edit by hand isn't written over, and the unsaved area is printed whole" with scenarios {
  with_area_file(() => {
    program = start()
    program.type_text(close_homeward)
    _ = tasks.sleep(1s)

    // Putting back what the file held at first counts as a change too.
    by_hand = each("half an edit", area_file.encode(two_valleys()))
    write_file("area.json", by_hand)
    program.type_text(" cq")
    expect program.wait_for_exit(5s) == 1 and read_file("area.json") == by_hand

    unsaved = two_valleys().with_run(homeward, is_open: false).with_run(far_side, is_open: false)
    expect program.terminal_output().replace("\r\n", "\n").contains(area_file.encode(unsaved))
  })
}

test "work that was saved and then written over is reported at the end" with scenarios {
  with_area_file(() => {
    program = start()
    program.type_text(close_homeward)
    _ = tasks.sleep(1s)

    // An editor that still has the old area open saves it.
    write_file("area.json", area_file.encode(two_valleys()))
    program.type_text("q")
    expect program.wait_for_exit(5s) == 1 and saved_area() == two_valleys()

    drawn = two_valleys().with_run(homeward, is_open: false)
    expect program.terminal_output().replace("\r\n", "\n").contains(area_file.encode(drawn))
  })
}

// What the planner does, and what something else does to her file meanwhile.
type Event = rename | print | pause | overwrite | remove

// `other_contents` is what something else has left in the file, if that's still there.
data Outcome { drawn: Area, other_contents: Text? = none }

fn play(program: HostProcess, events: [Event]) -> Outcome {
  expect shows(program, "HOME")
  var outcome = Outcome { drawn: two_valleys() }
  for number, event in events {
    match event {
      :rename => {
        program.type_text("eWest {number}\r\r\r")
        renamed = Junction { ..outcome.drawn.junctions[west], name: "West {number}" }
        outcome.drawn.change_junction(west, renamed)
      }
      :print => program.type_text("p")
      :pause => _ = tasks.sleep(1s)
      :overwrite => {
        contents = "edit {number}"
        write_file("area.json", contents)
        outcome.other_contents = contents
      }
      :remove => {
        remove_file("area.json")
        outcome.other_contents = none
      }
    }

    _ = tasks.sleep(30ms)
  }

  outcome
}

test "whatever is done to the file, and whenever, nobody's work is lost" with scenarios {
  with_area_file(() => {
    events = [each(Event.all), each(Event.all), each(Event.all)]
    signs_path = each("signs.txt", "area.json")
    program = start_command("--signs {signs_path} area.json", has_terminal: true)
    Outcome { drawn, other_contents } = play(program, events)
    program.type_text("q")
    exit_code = program.wait_for_exit(5s)

    if other_contents is not none { expect read_file("area.json") == other_contents }
    if not events.has(:rename) {
      expect exit_code == 0
    } else if other_contents is none {
      expect exit_code == 0 and saved_area() == drawn
    } else {
      expect exit_code == 1
      expect program.terminal_output().replace("\r\n", "\n").contains(area_file.encode(drawn))
    }
  })
}

test "of two planners who change the file at once, one is saved and the other is told"
    with scenarios {
  with_area_file(() => {
    (first, second) = (start(), start())
    expect shows(first, "HOME") and shows(second, "HOME")
    first.type_text(close_homeward)
    second.type_text(close_far_side)
    _ = tasks.sleep(3s)

    has_first_won = saved_area() == two_valleys().with_run(homeward, is_open: false)
    expect has_first_won or saved_area() == two_valleys().with_run(far_side, is_open: false)
    (winner, loser) = if has_first_won { (first, second) } else { (second, first) }
    expect shows(loser, "Not saved: something else has changed the file")

    winner.type_text("q")
    loser.type_text("q")
    expect winner.wait_for_exit(5s) == 0 and loser.wait_for_exit(5s) == 1
    expect loser.terminal_output().contains(`"closed": true`)
  })
}

test "areas that can't be saved are each kept in a file, however their sessions end"
    with scenarios {
  with_area_file(() => {
    path = each("area.json", "no-such-folder/area.json")
    remove_file("area.json")
    programs = List.filled_by(3, _ => start_command(path, has_terminal: true))
    expect programs.all(program => shows(program, "An empty map"))
    write_file("area.json", "someone else's")
    for number, program in programs { program.type_text("jDrawn by {number}\r\r\r") }
    expect programs.all(program => shows(program, "Not saved"))

    // They all end at once.
    ending = each(0..5)
    for program in programs {
      match ending {
        0 => program.type_text("q")
        1 => program.type_text("\x03")
        2 => program.signal(:term)
        3 => program.signal(:hup)
        else => program.close_input()
      }
    }

    for number, program in programs {
      expect program.wait_for_exit(10s) is some(code) and code != 0

      var drawn = Area.new()
      drawn.add_junction(junction("Drawn by {number}", 3, 1, 2750))
      expect count_files_containing(area_file.encode(drawn)) == 1
    }

    expect read_file("area.json") == "someone else's"
  })
}

test "the last message says where an unsaved area is, even if no copy could be made"
    with scenarios {
  with_area_file(() => {
    program = start()
    expect shows(program, "HOME")
    write_file("area.json", "someone else's")
    write_file("unsaved-areas/1.json", "an earlier copy")
    is_full = each(false, true)
    if is_full { main_host().edit_disk(disk => disk.free_bytes = 0) }
    program.type_text("{close_homeward}q")
    expect program.wait_for_exit(5s) == 1

    unsaved = area_file.encode(two_valleys().with_run(homeward, is_open: false))
    expect program.terminal_output().replace("\r\n", "\n").contains(unsaved)
    expect read_file("unsaved-areas/1.json") == "an earlier copy"
    if is_full {
      expect program.stderr().contains("It's only printed above")
    } else {
      expect program.stderr().contains("unsaved-areas/2.json")
      expect read_file("unsaved-areas/2.json") == unsaved
    }
  })
}

test "a save that fails on a full disk is tried again" with scenarios {
  with_area_file(() => {
    main_host().edit_disk(disk => disk.free_bytes = 0)
    program = start()
    program.type_text(close_homeward)
    expect shows(program, "Not saved") and saved_area() == two_valleys()

    main_host().edit_disk(disk => disk.free_bytes = 1 << 20)
    _ = tasks.sleep(1s)
    expect not shows(program, "Not saved")
    expect saved_area() == two_valleys().with_run(homeward, is_open: false)
  })
}

test "whatever fails, the file holds the old area or the new one" with scenarios {
  with_area_file(() => {
    var exit_code: Int? = none
    simulate(() => {
      program = start()
      program.type_text("{close_homeward}q")
      exit_code = program.wait_for_exit(60s)
    })

    expect saved_area() == two_valleys().with_run(homeward, is_open: false)
      or (saved_area() == two_valleys() and exit_code != 0)
  })
}

test "looking at an area doesn't write to its file" with scenarios {
  with_area_file(() => {
    by_hand = area_file.encode(two_valleys()).replace("\n", "")
    write_file("area.json", by_hand)
    program = start()
    program.type_text("v3\t q")
    expect program.wait_for_exit(5s) == 0 and read_file("area.json") == by_hand
  })
}

test "p prints the signs for the area as it is now" with scenarios {
  with_area_file(() => {
    (arguments, path) =
      each(("area.json", "gate-signs.txt"), ("--signs out.txt area.json", "out.txt"))
    program = start_command(arguments, has_terminal: true)
    program.type_text("p{close_homeward}gp")
    expect shows(program, "don't ride") and shows(program, "The signs are in {path}.")
    expect read_file(path) == sign_layout.text(two_valleys().with_run(homeward, is_open: false))
  })
}

test "old signs stay when there's nothing left to print" with scenarios {
  with_area_file(() => {
    write_file("area.json", area_file.encode(one_chair()))
    program = start()
    program.type_text("p")
    expect shows(program, "The signs are in")
    earlier = read_file_bytes("gate-signs.txt") else panic("the signs were printed")

    program.type_text("\t\t dp")
    expect shows(program, "There are no signs until there's a lift and a village.")
    expect read_file_bytes("gate-signs.txt") == earlier
  })
}

test "the signs never replace the area's file, even a new one" with scenarios {
  with_area_file(() => {
    path = each("area.json", "new.json")
    program = start_command("--signs {path} {path}", has_terminal: true)
    program.type_text("xp")
    expect shows(program, "Not printed: the signs would replace")
    expect not area_file.decode(read_file(path) else "").links.is_empty()
  })
}

test "the signs don't take the place of an area's file that's been removed" with scenarios {
  with_area_file(() => {
    program = start_command("--signs area.json area.json", has_terminal: true)
    expect shows(program, "HOME")
    remove_file("area.json")
    program.type_text("p")
    expect shows(program, "Not printed: the signs would replace") and saved_area() == two_valleys()
  })
}

test "with the two paths swapped, the signs don't replace the area" with scenarios {
  with_area_file(() => {
    program = start_command("--signs area.json signs.txt", has_terminal: true)
    program.type_text("xp")
    _ = tasks.sleep(1s)
    expect read_file("area.json") == area_file.encode(two_valleys())
    expect shows(program, "Not printed: there's something other than signs in area.json.")
  })
}

test "a note in gate-signs.txt is left alone, but an empty file and old signs are replaced"
    with scenarios {
  with_area_file(() => {
    write_file("gate-signs.txt", "Ring the printer")
    program = start()
    program.type_text("p")
    expect shows(program, "Not printed:") and read_file("gate-signs.txt") == "Ring the printer"

    write_file("gate-signs.txt", "")
    program.type_text("p")
    expect shows(program, "The signs are in")
    expect read_file("gate-signs.txt") == sign_layout.text(two_valleys())

    program.type_text("{close_homeward}p")
    closed = two_valleys().with_run(homeward, is_open: false)
    expect becomes_true(2s, () => read_file("gate-signs.txt") == sign_layout.text(closed))
  })
}

// Returns what might be in the signs' file. Much of it only just misses being signs.
fn random_contents(edit rng: random.Rng) -> List<u8> {
  before = ["", "", "", "", " ", "\n", "\u{feff}", "Notes\n"][rng.below(8)]
  row = "=".repeat([0, 1, 71, 72, 72, 72, 73, 144][rng.below(8)])
  after = ["", "\n", "\r\n", "\r", " \n", " Notes\n"][rng.below(6)]
  rest = List.filled_by([0, 0, 1, 200][rng.below(4)], _ => u8(rng.below(256)))
  concat([before, row, after, rest])
}

test "each printing replaces what's there exactly if it's signs or an empty file" (seed: u64)
    with scenarios {
  with_area_file(() => {
    var rng = random.new(seed)
    (arguments, path) =
      [("area.json", "gate-signs.txt"), ("--signs out.txt area.json", "out.txt")][rng.below(2)]
    program = start_command(arguments, has_terminal: true)
    expect shows(program, "HOME")
    for _ in 0..6 {
      contents = random_contents(edit rng)
      write_file(path, contents)
      program.type_text("p")
      _ = tasks.sleep(1s)
      if contents.is_empty() or contents.utf8_lossy().lines().first() == "=".repeat(72) {
        expect read_file(path) == sign_layout.text(two_valleys())
        expect screen(program).contains("The signs are in")
      } else {
        expect read_file_bytes(path) == contents and screen(program).contains("Not printed: ")
      }
    }
  })
}

test "the signs don't go to a file that can't be read, a folder or a device" with scenarios {
  with_area_file(() => {
    (path, reason) = each(
      ("secret.txt", "access is denied"),
      ("folder", "it's a folder"),
      ("/dev/printer", "it's a pipe"),
    )
    names = ["secret.txt", "folder/notes.txt", "/dev/printer"]
    for name in names { write_file(name, "") }
    main_host().edit_disk(disk => disk.denied = ["secret.txt"])
    program = start_command("--signs {path} area.json", has_terminal: true)
    program.type_text("p")
    expect shows(program, "Not printed: ") and shows(program, reason)

    main_host().edit_disk(disk => disk.denied = [])
    expect names.all(name => read_file(name) == "")
  })
}

test "it says so if the signs can't be written" with scenarios {
  with_area_file(() => {
    main_host().edit_disk(disk => disk.free_bytes = 0)
    program = start()
    program.type_text("p")
    expect shows(program, "Not printed")
  })
}

test "the warning goes once a new area is saved, even if printing the signs saved it"
    with scenarios {
  with_area_file(() => {
    main_host().edit_disk(disk => disk.free_bytes = 0)
    program = start_command("new.json", has_terminal: true)
    program.type_text("x")
    expect shows(program, "Not saved")

    main_host().edit_disk(disk => disk.free_bytes = 1 << 20)
    program.type_text("p")
    _ = tasks.sleep(1s)
    expect read_file("new.json") == area_file.encode(area_file.example())
    expect shows(program, "The signs are in") and not shows(program, "Not saved")
  })
}

const change_warning = "The file has changed. Quit and reopen it to see the changes."
const refusal = "Not printed: something else has changed the area's file."

const wolf: Size = 8

fn example_file(is_wolf_open: Bool) -> Text {
  area_file.encode(area_file.example().with_run(wolf, is_open: is_wolf_open))
}

// Runs the scene once the program is showing the example area.
fn with_example_open(scene: fn(HostProcess)) {
  with_area_file(() => {
    write_file("area.json", example_file(is_wolf_open: true))
    program = start()
    expect shows(program, "HOME")
    scene(program)
  })
}

test "signs aren't printed once a run has been closed from outside, until the file is reopened"
    with scenarios {
  with_example_open(program => {
    program.type_text("p")
    expect shows(program, "The signs are in")
    earlier = read_file("gate-signs.txt")

    write_file("area.json", example_file(is_wolf_open: false))
    program.type_text("p")
    expect shows(program, refusal) and read_file("gate-signs.txt") == earlier

    program.type_text("q")
    expect program.wait_for_exit(5s) == 0
    expect read_file("area.json") == example_file(is_wolf_open: false)

    expect run_command("area.json", input: "pq", has_terminal: true).exit_code == 0
    (_, some(sign)) = (read_file("gate-signs.txt") else "").cut_text("Loup chair")
      else panic("Loup chair has a sign")
    expect sign.lines().first_where(line => line.starts_with("Sapins"))
      == "Sapins        don't ride  don't ride  don't ride  don't ride"
  })
}

test "the map and the gates warn of a change from outside, until the file is put back"
    with scenarios {
  with_example_open(program => {
    program.type_text(each("", "g"))
    _ = tasks.sleep(1s)
    before = screen(program)

    write_file("area.json", example_file(is_wolf_open: false))
    _ = tasks.sleep(2s)
    expect screen(program).contains(change_warning) and not screen(program).contains("is closed")

    write_file("area.json", example_file(is_wolf_open: true))
    _ = tasks.sleep(2s)
    expect screen(program) == before

    program.type_text("p")
    expect shows(program, "The signs are in")
    expect read_file("gate-signs.txt") == sign_layout.text(area_file.example())
  })
}

test "the planner's own change is printed, and never warned of" with scenarios {
  with_example_open(program => {
    program.type_text("\t\t\t\t\t cp")
    _ = tasks.sleep(3s)
    expect (read_file("gate-signs.txt") else "").ends_with("Closed runs: Wolf.\n")
    expect read_file("area.json") == example_file(is_wolf_open: false)
    expect not program.terminal_output().contains("changed")
  })
}

test "the signs aren't printed while the area's file can't be read" with scenarios {
  with_example_open(program => {
    main_host().edit_disk(disk => disk.denied = ["area.json"])
    program.type_text("p")
    expect shows(program, `Not printed: can't read the area: "area.json": access is denied`)
    expect read_file("gate-signs.txt") is none
  })
}

// `revert` writes what the file held when it was opened, and `put_back` what the program last read
// or saved. They differ once there's been a save.
type Move = rename | print | pause | overwrite | revert | put_back | remove

// What the program last read or saved, and what something else last left in the file.
type FileHistory { own: Text, outside: Text? = none }

// Anything in the file that the test didn't put there is the program's own save.
fn FileHistory.is_changed(edit self) -> Bool {
  contents = read_file("area.json") else return false
  if @outside != contents { @own = contents }
  contents != @own
}

fn FileHistory.write(edit self, take contents: Text?) {
  if contents is some(text) { write_file("area.json", text) } else { remove_file("area.json") }
  @outside = contents
}

fn expect_signs_unless(is_changed: Bool, program: HostProcess, drawn: Area) {
  earlier = "{"=".repeat(72)}\nearlier signs"
  write_file("gate-signs.txt", earlier)
  program.type_text("p")
  _ = tasks.sleep(30ms)
  expect read_file("gate-signs.txt") == if is_changed { earlier } else { sign_layout.text(drawn) }
  expect screen(program).contains(if is_changed { refusal } else { "The signs are in" })
}

test "whatever is done to the file, there's a warning and no signs exactly while it's changed"
    with scenarios {
  set_time_limit(120s)
  with_area_file(() => {
    program = start()
    expect shows(program, "HOME")
    var drawn = two_valleys(), history = FileHistory { own: area_file.encode(two_valleys()) }
    for number in 0..3 {
      is_changed = history.is_changed()
      match each(Move.all) {
        :rename => {
          program.type_text("eWest {number}\r\r\r")
          drawn.change_junction(west, Junction { ..drawn.junctions[west], name: "West {number}" })
        }
        :print => expect_signs_unless(is_changed, program, drawn)
        :pause => _ = tasks.sleep(1s)
        :overwrite => history.write("edit {number}")
        :revert => history.write(area_file.encode(two_valleys()))
        :put_back => history.write(history.own)
        :remove => history.write(none)
      }

      _ = tasks.sleep(30ms)
    }

    _ = tasks.sleep(1970ms)
    is_changed = history.is_changed()
    is_unsaved = history.own != area_file.encode(drawn)
    shown = screen(program)
    expect shown.contains("Not saved") == is_unsaved
    expect shown.contains(change_warning) == (is_changed and not is_unsaved)
    expect_signs_unless(is_changed, program, drawn)
  })
}

test "a change from outside is noticed even if it matches an earlier save that failed"
    with scenarios {
  with_area_file(() => {
    main_host().edit_disk(disk => disk.free_bytes = 0)
    program = start()
    program.type_text(close_homeward)
    expect shows(program, "Not saved")
    program.type_text("c c")
    _ = tasks.sleep(1s)

    by_colleague = area_file.encode(two_valleys().with_run(homeward, is_open: false))
    main_host().edit_disk(disk => disk.free_bytes = 1 << 20)
    write_file("area.json", by_colleague)
    program.type_text("p")
    expect shows(program, refusal) and read_file("gate-signs.txt") is none
    expect read_file("area.json") == by_colleague
  })
}

test "a save that fails at any step isn't taken for a change from outside" with scenarios {
  with_example_open(program => {
    step = each(0..10)
    main_host().edit_disk(disk => disk.failing_changes = [step])
    program.type_text("\t\t\t\t\t c")
    _ = tasks.sleep(300ms)
    program.type_text("p")
    _ = tasks.sleep(2s)
    expect read_file("area.json") == example_file(is_wolf_open: false)
    expect not program.terminal_output().contains("changed")
  })
}

test "dusk, the margin and a run's closing time are saved, and give the same times when reopened"
    with scenarios {
  with_example_open(program => {
    program.type_text("t16:45\r10\r\t\t\t\t\t e\r\r\r16:00\r ")
    expect shows(program, "15:49")
    _ = tasks.sleep(1s)
    before = screen(program)
    program.type_text("q")
    expect program.wait_for_exit(5s) == 0
    expect saved_area()
      == with_end_of_day(with_closing(area_file.example(), wolf, clock(16, 0)), clock(16, 45), 10)

    reopened = start()
    reopened.type_text("\t\t\t\t\t  ")
    expect becomes_true(2s, () => screen(reopened) == before)
  })
}

test "a file with a bad dusk, margin or closing time is refused with the reason, and left alone"
    with scenarios {
  (before, added, reason) = each(
    (`"runs"`, `"dusk": "late", `, "Dusk has to be a time such as 17:00."),
    (`"runs"`, `"margin_minutes": 121, `, "must be 0 to 120"),
    (`"minutes": 20`, `"closes": "25:00", `, "Homeward needs a closing time such as 16:30."),
  )
  bad = area_file.encode(two_valleys()).replace(before, "{added}{before}")
  with_area_file(() => {
    write_file("area.json", bad)
    program = start()
    expect program.wait_for_exit(5s) == 1 and program.terminal_output().contains(reason)
    expect read_file("area.json") == bad
  })
}
