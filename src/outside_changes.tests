// In these tests, something else changes the area's file while the program has it open.
import tasks
import server/scenarios {
  HostProcess, main_host, read_file, remove_file, run_command, start_command, write_file,
}
import ./area { Area, Junction, Name }
import ./area_file
import ./machine {
  close_far_side, close_homeward, example_file, saved_area, screen, shows, start, with_area_file,
  with_example_open,
}
import ./samples { far_side, homeward, two_valleys, west }
import ./sign_layout

const change_warning = "The file has changed. Quit and reopen it to see the changes."
const refusal = "Not printed: something else has changed the area's file."

test "an edit by hand isn't written over, and the unsaved area is printed whole" with scenarios {
  with_area_file(() => {
    program = start()
    program.type_text(close_homeward)
    _ = tasks.sleep(1s)

    // Putting back what the file held at first counts as a change too.
    by_hand = each("half an edit", area_file.encode(two_valleys()))
    write_file("area.json", by_hand)
    program.type_text(" cq")
    expect program.wait_for_exit(5s) == 1 and read_file("area.json") == by_hand

    unsaved = two_valleys().with_run(homeward, is_open: false).with_run(far_side, is_open: false)
    expect program.terminal_output().replace("\r\n", "\n").contains(area_file.encode(unsaved))
  })
}

test "work that was saved and then written over is reported at the end" with scenarios {
  with_area_file(() => {
    program = start()
    program.type_text(close_homeward)
    _ = tasks.sleep(1s)

    // An editor that still has the old area open saves it.
    write_file("area.json", area_file.encode(two_valleys()))
    program.type_text("q")
    expect program.wait_for_exit(5s) == 1 and saved_area() == two_valleys()

    drawn = two_valleys().with_run(homeward, is_open: false)
    expect program.terminal_output().replace("\r\n", "\n").contains(area_file.encode(drawn))
  })
}

test "of two planners who change the file at once, one is saved and the other is told"
    with scenarios {
  with_area_file(() => {
    (first, second) = (start(), start())
    expect shows(first, "HOME") and shows(second, "HOME")
    first.type_text(close_homeward)
    second.type_text(close_far_side)
    _ = tasks.sleep(3s)

    has_first_won = saved_area() == two_valleys().with_run(homeward, is_open: false)
    expect has_first_won or saved_area() == two_valleys().with_run(far_side, is_open: false)
    (winner, loser) = if has_first_won { (first, second) } else { (second, first) }
    expect shows(loser, "Not saved: something else has changed the file")

    winner.type_text("q")
    loser.type_text("q")
    expect winner.wait_for_exit(5s) == 0 and loser.wait_for_exit(5s) == 1
    expect loser.terminal_output().contains(`"closed": true`)
  })
}

test "signs aren't printed once a run has been closed from outside, until the file is reopened"
    with scenarios {
  with_example_open(program => {
    program.type_text("p")
    expect shows(program, "The signs are in")
    earlier = read_file("gate-signs.txt")

    write_file("area.json", example_file(is_wolf_open: false))
    program.type_text("p")
    expect shows(program, refusal) and read_file("gate-signs.txt") == earlier

    program.type_text("q")
    expect program.wait_for_exit(5s) == 0
    expect read_file("area.json") == example_file(is_wolf_open: false)

    expect run_command("area.json", input: "pq", has_terminal: true).exit_code == 0
    (_, some(sign)) = (read_file("gate-signs.txt") else "").cut_text("Loup chair")
      else panic("Loup chair has a sign")
    expect sign.lines().first_where(line => line.starts_with("Sapins"))
      == "Sapins        don't ride  don't ride  don't ride  don't ride"
  })
}

test "the map and the gates warn of a change from outside, until the file is put back"
    with scenarios {
  with_example_open(program => {
    program.type_text(each("", "g"))
    _ = tasks.sleep(1s)
    before = screen(program)

    write_file("area.json", example_file(is_wolf_open: false))
    _ = tasks.sleep(2s)
    expect screen(program).contains(change_warning) and not screen(program).contains("is closed")

    write_file("area.json", example_file(is_wolf_open: true))
    _ = tasks.sleep(2s)
    expect screen(program) == before

    program.type_text("p")
    expect shows(program, "The signs are in")
    expect read_file("gate-signs.txt") == sign_layout.text(area_file.example())
  })
}

test "the planner's own change is printed, and never warned of" with scenarios {
  with_example_open(program => {
    program.type_text("\t\t\t\t\t cp")
    _ = tasks.sleep(3s)
    expect (read_file("gate-signs.txt") else "").ends_with("Closed runs: Wolf.\n")
    expect read_file("area.json") == example_file(is_wolf_open: false)
    expect not program.terminal_output().contains("changed")
  })
}

test "a change from outside is noticed even if it matches an earlier save that failed"
    with scenarios {
  with_area_file(() => {
    main_host().edit_disk(disk => disk.free_bytes = 0)
    program = start()
    program.type_text(close_homeward)
    expect shows(program, "Not saved")
    program.type_text("c c")
    _ = tasks.sleep(1s)

    by_colleague = area_file.encode(two_valleys().with_run(homeward, is_open: false))
    main_host().edit_disk(disk => disk.free_bytes = 1 << 20)
    write_file("area.json", by_colleague)
    program.type_text("p")
    expect shows(program, refusal) and read_file("gate-signs.txt") is none
    expect read_file("area.json") == by_colleague
  })
}

test "a save that fails at any step isn't taken for a change from outside" with scenarios {
  with_example_open(program => {
    step = each(0..10)
    main_host().edit_disk(disk => disk.failing_changes = [step])
    program.type_text("\t\t\t\t\t c")
    _ = tasks.sleep(300ms)
    program.type_text("p")
    _ = tasks.sleep(2s)
    expect read_file("area.json") == example_file(is_wolf_open: false)
    expect not program.terminal_output().contains("changed")
  })
}

// What the planner does, and what something else does to her file meanwhile. `revert` writes what
// the file held when it was opened, and `put_back` what the program last read or saved. They differ
// once there's been a save.
type Event = rename | print | pause | overwrite | remove | revert | put_back

// What has come of the events so far.
type History {
  events_played: Size = 0,
  // The area as the planner has drawn it.
  drawn: Area,
  // What the program last read or saved.
  own: Text,
  // What something else last left in the file.
  outside: Text? = none,
}

fn History.new() -> History {
  History { drawn: two_valleys(), own: area_file.encode(two_valleys()) }
}

fn History.play(edit self, program: HostProcess, event: Event) {
  @notice_any_save()
  match event {
    :rename => {
      name: Name = "West {@events_played}"
      program.type_text("e{name}\r\r\r")
      @drawn.change_junction(west, Junction { ..@drawn.junctions[west], name })
    }
    :print => program.type_text("p")
    :pause => _ = tasks.sleep(1s)
    :overwrite => @write("edit {@events_played}")
    :remove => @write(none)
    :revert => @write(area_file.encode(two_valleys()))
    :put_back => @write(@own)
  }

  @events_played += 1
  _ = tasks.sleep(30ms)
}

fn History.write(edit self, take contents: Text?) {
  if contents is some(text) { write_file("area.json", text) } else { remove_file("area.json") }
  @outside = contents
}

// Anything in the file that the test didn't put there is the program's own save.
fn History.notice_any_save(edit self) {
  if read_file("area.json") is some(contents) and @outside != contents { @own = contents }
}

fn History.is_changed(edit self) -> Bool {
  @notice_any_save()
  read_file("area.json") is some(contents) and contents != @own
}

test "whatever is done to the file, and whenever, nobody's work is lost" with scenarios {
  with_area_file(() => {
    // After any of these, what's left from outside can't be taken for the program's own save.
    events = List.filled_by(3, _ => each(Event.rename, :print, :pause, :overwrite, :remove))
    signs_path = each("signs.txt", "area.json")
    program = start_command("--signs {signs_path} area.json", has_terminal: true)
    expect shows(program, "HOME")
    var history = History.new()
    for event in events { history.play(program, event) }
    program.type_text("q")
    exit_code = program.wait_for_exit(5s)

    History { drawn, outside, .. } = history
    if outside is not none { expect read_file("area.json") == outside }
    if not events.has(:rename) {
      expect exit_code == 0
    } else if outside is none {
      expect exit_code == 0 and saved_area() == drawn
    } else {
      expect exit_code == 1
      expect program.terminal_output().replace("\r\n", "\n").contains(area_file.encode(drawn))
    }
  })
}

fn expect_signs_unless_changed(program: HostProcess, edit history: History) {
  is_changed = history.is_changed()
  earlier = "{"=".repeat(72)}\nearlier signs"
  write_file("gate-signs.txt", earlier)
  history.play(program, :print)
  expect read_file("gate-signs.txt")
    == if is_changed { earlier } else { sign_layout.text(history.drawn) }
  expect screen(program).contains(if is_changed { refusal } else { "The signs are in" })
}

test "whatever is done to the file, there's a warning and no signs exactly while it's changed"
    with scenarios {
  set_time_limit(120s)
  with_area_file(() => {
    program = start()
    expect shows(program, "HOME")
    var history = History.new()
    for _ in 0..3 {
      match each(Event.all) {
        :print => expect_signs_unless_changed(program, edit history)
        event => history.play(program, event)
      }
    }

    _ = tasks.sleep(1970ms)
    is_changed = history.is_changed()
    is_unsaved = history.own != area_file.encode(history.drawn)
    shown = screen(program)
    expect shown.contains("Not saved") == is_unsaved
    expect shown.contains(change_warning) == (is_changed and not is_unsaved)
    expect_signs_unless_changed(program, edit history)
  })
}
