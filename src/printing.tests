import random
import tasks
import server/scenarios {
  becomes_true, main_host, read_file, read_file_bytes, remove_file, start_command, write_file,
}
import ./area_file
import ./machine {
  close_homeward, saved_area, screen, shows, start, with_area_file, with_example_open,
}
import ./samples { homeward, one_chair, two_valleys }

test "signs that an editor has saved with a byte-order mark and CR LF may still be replaced" {
  saved = "\u{feff}{(sign_layout.text(two_valleys()) else "").replace("\n", "\r\n")}"
  expect may_replace(saved.bytes[..start_size])
}

test "p prints the signs for the area as it is now" with scenarios {
  with_area_file(() => {
    (arguments, path) =
      each(("area.json", "gate-signs.txt"), ("--signs out.txt area.json", "out.txt"))
    program = start_command(arguments, has_terminal: true)
    program.type_text("p{close_homeward}gp")
    expect shows(program, "don't ride") and shows(program, "The signs are in {path}.")
    expect read_file(path) == sign_layout.text(two_valleys().with_run(homeward, is_open: false))
  })
}

test "old signs stay when there's nothing left to print" with scenarios {
  with_area_file(() => {
    write_file("area.json", area_file.encode(one_chair()))
    program = start()
    program.type_text("p")
    expect shows(program, "The signs are in")
    earlier = read_file_bytes("gate-signs.txt") else panic("the signs were printed")

    program.type_text("\t\t dp")
    expect shows(program, "There are no signs until there's a lift and a village.")
    expect read_file_bytes("gate-signs.txt") == earlier
  })
}

test "the signs never replace the area's file, even a new one" with scenarios {
  with_area_file(() => {
    path = each("area.json", "new.json")
    program = start_command("--signs {path} {path}", has_terminal: true)
    program.type_text("xp")
    expect shows(program, "Not printed: the signs would replace")
    expect not area_file.decode(read_file(path) else "").links.is_empty()
  })
}

test "the signs don't take the place of an area's file that's been removed" with scenarios {
  with_area_file(() => {
    program = start_command("--signs area.json area.json", has_terminal: true)
    expect shows(program, "HOME")
    remove_file("area.json")
    program.type_text("p")
    expect shows(program, "Not printed: the signs would replace") and saved_area() == two_valleys()
  })
}

test "with the two paths swapped, the signs don't replace the area" with scenarios {
  with_area_file(() => {
    program = start_command("--signs area.json signs.txt", has_terminal: true)
    program.type_text("xp")
    _ = tasks.sleep(1s)
    expect read_file("area.json") == area_file.encode(two_valleys())
    expect shows(program, "Not printed: there's something other than signs in area.json.")
  })
}

test "a note in gate-signs.txt is left alone, but an empty file and old signs are replaced"
    with scenarios {
  with_area_file(() => {
    write_file("gate-signs.txt", "Ring the printer")
    program = start()
    program.type_text("p")
    expect shows(program, "Not printed:") and read_file("gate-signs.txt") == "Ring the printer"

    write_file("gate-signs.txt", "")
    program.type_text("p")
    expect shows(program, "The signs are in")
    expect read_file("gate-signs.txt") == sign_layout.text(two_valleys())

    program.type_text("{close_homeward}p")
    closed = two_valleys().with_run(homeward, is_open: false)
    expect becomes_true(2s, () => read_file("gate-signs.txt") == sign_layout.text(closed))
  })
}

// Returns what might be in the signs' file. Much of it only just misses being signs.
fn random_contents(edit rng: random.Rng) -> List<u8> {
  before = ["", "", "", "", " ", "\n", "\u{feff}", "Notes\n"][rng.below(8)]
  row = "=".repeat([0, 1, 71, 72, 72, 72, 73, 144][rng.below(8)])
  after = ["", "\n", "\r\n", "\r", " \n", " Notes\n"][rng.below(6)]
  rest = List.filled_by([0, 0, 1, 200][rng.below(4)], _ => u8(rng.below(256)))
  concat([before, row, after, rest])
}

test "each printing replaces what's there exactly if it's signs or an empty file" (seed: u64)
    with scenarios {
  with_area_file(() => {
    var rng = random.new(seed)
    (arguments, path) =
      [("area.json", "gate-signs.txt"), ("--signs out.txt area.json", "out.txt")][rng.below(2)]
    program = start_command(arguments, has_terminal: true)
    expect shows(program, "HOME")
    for _ in 0..6 {
      contents = random_contents(edit rng)
      write_file(path, contents)
      program.type_text("p")
      _ = tasks.sleep(1s)
      if contents.is_empty() or contents.utf8_lossy().lines().first() == "=".repeat(72) {
        expect read_file(path) == sign_layout.text(two_valleys())
        expect screen(program).contains("The signs are in")
      } else {
        expect read_file_bytes(path) == contents and screen(program).contains("Not printed: ")
      }
    }
  })
}

test "the signs don't go to a file that can't be read, a folder or a device" with scenarios {
  with_area_file(() => {
    (path, reason) = each(
      ("secret.txt", "access is denied"),
      ("folder", "it's a folder"),
      ("/dev/printer", "it's a pipe"),
    )
    names = ["secret.txt", "folder/notes.txt", "/dev/printer"]
    for name in names { write_file(name, "") }
    main_host().edit_disk(disk => disk.denied = ["secret.txt"])
    program = start_command("--signs {path} area.json", has_terminal: true)
    program.type_text("p")
    expect shows(program, "Not printed: ") and shows(program, reason)

    main_host().edit_disk(disk => disk.denied = [])
    expect names.all(name => read_file(name) == "")
  })
}

test "the screen says so if the signs can't be written" with scenarios {
  with_area_file(() => {
    main_host().edit_disk(disk => disk.free_bytes = 0)
    program = start()
    program.type_text("p")
    expect shows(program, "Not printed")
  })
}

test "\"Not saved\" goes once a new area is saved, even if printing the signs saved it"
    with scenarios {
  with_area_file(() => {
    main_host().edit_disk(disk => disk.free_bytes = 0)
    program = start_command("new.json", has_terminal: true)
    program.type_text("x")
    expect shows(program, "Not saved")

    main_host().edit_disk(disk => disk.free_bytes = 1 << 20)
    program.type_text("p")
    _ = tasks.sleep(1s)
    expect read_file("new.json") == area_file.encode(area_file.example())
    expect shows(program, "The signs are in") and not shows(program, "Not saved")
  })
}

test "the signs aren't printed while the area's file can't be read" with scenarios {
  with_example_open(program => {
    main_host().edit_disk(disk => disk.denied = ["area.json"])
    program.type_text("p")
    expect shows(program, `Not printed: can't read the area: "area.json": access is denied`)
    expect read_file("gate-signs.txt") is none
  })
}
