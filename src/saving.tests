// These tests check that the area is saved, whatever fails and however the program ends.
import tasks
import server/scenarios {
  becomes_true, count_files_containing, main_host, read_file, remove_file, start_command,
  write_file,
}
import ./area { Area }
import ./area_file
import ./machine {
  close_homeward, saved_area, screen, shows, start, with_area_file, with_example_open, wolf,
}
import ./samples { clock, homeward, junction, two_valleys, with_closing, with_end_of_day }

test "a change is saved however the program ends" with scenarios {
  with_area_file(() => {
    program = start()
    program.type_text(close_homeward)
    expect shows(program, "Homeward is closed")
    match each(0..4) {
      0 => program.type_text("q")
      1 => program.type_text("\x03")
      2 => program.signal(:term)
      else => {
        _ = tasks.sleep(1s)
        program.signal(:kill)
      }
    }

    expect program.wait_for_exit(5s) is not none
    expect saved_area() == two_valleys().with_run(homeward, is_open: false)
    expect shows(start(), "Homeward is closed")
  })
}

test "a change that's only just been made is saved when the program is stopped" with scenarios {
  with_area_file(() => {
    program = start()
    expect shows(program, "HOME")
    program.type_text(close_homeward)
    _ = tasks.sleep(50ms)
    expect saved_area() == two_valleys()
    match each(0..3) {
      0 => program.signal(:hup)
      1 => program.signal(:term)
      else => program.close_input()
    }

    expect program.wait_for_exit(10s) is not none
    expect saved_area() == two_valleys().with_run(homeward, is_open: false)
  })
}

test "a change is saved while a dialog is open" with scenarios {
  with_area_file(() => {
    program = start()
    program.type_text("{close_homeward}{each("?", "\r", "e", "g", "m")}")
    _ = tasks.sleep(1s)
    expect saved_area() == two_valleys().with_run(homeward, is_open: false)
  })
}

test "areas that can't be saved are each kept in a file, however their sessions end"
    with scenarios {
  with_area_file(() => {
    path = each("area.json", "no-such-folder/area.json")
    remove_file("area.json")
    programs = List.filled_by(3, _ => start_command(path, has_terminal: true))
    expect programs.all(program => shows(program, "An empty map"))
    write_file("area.json", "someone else's")
    for number, program in programs { program.type_text("jDrawn by {number}\r\r\r") }
    expect programs.all(program => shows(program, "Not saved"))

    // They all end at once.
    ending = each(0..5)
    for program in programs {
      match ending {
        0 => program.type_text("q")
        1 => program.type_text("\x03")
        2 => program.signal(:term)
        3 => program.signal(:hup)
        else => program.close_input()
      }
    }

    for number, program in programs {
      expect program.wait_for_exit(10s) is some(code) and code != 0

      var drawn = Area.new()
      drawn.add_junction(junction("Drawn by {number}", 3, 1, 2750))
      expect count_files_containing(area_file.encode(drawn)) == 1
    }

    expect read_file("area.json") == "someone else's"
  })
}

test "the last message says where an unsaved area is, even if no copy could be made"
    with scenarios {
  with_area_file(() => {
    program = start()
    expect shows(program, "HOME")
    write_file("area.json", "someone else's")
    write_file("unsaved-areas/1.json", "an earlier copy")
    is_full = each(false, true)
    if is_full { main_host().edit_disk(disk => disk.free_bytes = 0) }
    program.type_text("{close_homeward}q")
    expect program.wait_for_exit(5s) == 1

    unsaved = area_file.encode(two_valleys().with_run(homeward, is_open: false))
    expect program.terminal_output().replace("\r\n", "\n").contains(unsaved)
    expect read_file("unsaved-areas/1.json") == "an earlier copy"
    if is_full {
      expect program.stderr().contains("It's only printed above")
    } else {
      expect program.stderr().contains("unsaved-areas/2.json")
      expect read_file("unsaved-areas/2.json") == unsaved
    }
  })
}

test "a save that fails on a full disk is tried again" with scenarios {
  with_area_file(() => {
    main_host().edit_disk(disk => disk.free_bytes = 0)
    program = start()
    program.type_text(close_homeward)
    expect shows(program, "Not saved") and saved_area() == two_valleys()

    main_host().edit_disk(disk => disk.free_bytes = 1 << 20)
    _ = tasks.sleep(1s)
    expect not shows(program, "Not saved")
    expect saved_area() == two_valleys().with_run(homeward, is_open: false)
  })
}

test "whatever fails, the file holds the old area or the new one" with scenarios {
  with_area_file(() => {
    var exit_code: Int? = none
    simulate(() => {
      program = start()
      program.type_text("{close_homeward}q")
      exit_code = program.wait_for_exit(60s)
    })

    expect saved_area() == two_valleys().with_run(homeward, is_open: false)
      or (saved_area() == two_valleys() and exit_code != 0)
  })
}

test "looking at an area doesn't write to its file" with scenarios {
  with_area_file(() => {
    by_hand = area_file.encode(two_valleys()).replace("\n", "")
    write_file("area.json", by_hand)
    program = start()
    program.type_text("v3\t q")
    expect program.wait_for_exit(5s) == 0 and read_file("area.json") == by_hand
  })
}

test "dusk, the margin and a run's closing time are saved, and give the same times when reopened"
    with scenarios {
  with_example_open(program => {
    program.type_text("t16:45\r10\r\t\t\t\t\t e\r\r\r16:00\r ")
    expect shows(program, "15:49")
    _ = tasks.sleep(1s)
    before = screen(program)
    program.type_text("q")
    expect program.wait_for_exit(5s) == 0
    expect saved_area()
      == with_end_of_day(with_closing(area_file.example(), wolf, clock(16, 0)), clock(16, 45), 10)

    reopened = start()
    reopened.type_text("\t\t\t\t\t  ")
    expect becomes_true(2s, () => screen(reopened) == before)
  })
}

test "a file with a bad dusk, margin or closing time is refused with the reason, and left alone"
    with scenarios {
  (before, added, reason) = each(
    (`"runs"`, `"dusk": "late", `, "Dusk has to be a time such as 17:00."),
    (`"runs"`, `"margin_minutes": 121, `, "must be 0 to 120"),
    (`"minutes": 20`, `"closes": "25:00", `, "Homeward needs a closing time such as 16:30."),
  )
  bad = area_file.encode(two_valleys()).replace(before, "{added}{before}")
  with_area_file(() => {
    write_file("area.json", bad)
    program = start()
    expect program.wait_for_exit(5s) == 1 and program.terminal_output().contains(reason)
    expect read_file("area.json") == bad
  })
}
