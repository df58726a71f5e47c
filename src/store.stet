// Keeps an area in its file, and never writes over what someone else has put there.
import io
import system
import ./area { Area }
import ./area_file

pub type Store {
  // The area as it was last read or saved.
  pub readonly area: Area,
  // What the file may hold if nobody else has touched it. A save that fails may still have taken
  // effect, so there can be more than one.
  own_contents: List<List<u8>>,
  has_failed: Bool = false,
  // Until a change has been saved, the file holds none of this session's work.
  has_saved_work: Bool = false,
}

pub data Failure { message: LogLine }

// How long a save waits for another copy of the program to finish saving the same file.
const longest_wait = 1s

// A missing file is an empty area. The file isn't made until there's something to save.
pub fn Store.open(path: Path) -> Store {
  bytes = io.read(path) catch e {
    if e.reason is :missing { return Store { area: Area.new(), own_contents: [] } }
    fail Failure { message: "can't read the area: {e}" }
  }

  area = area_file.decode(bytes) catch e {
    fail Failure {
      message: "that file doesn't hold a valid area: {system.unquoted_line(e.reason)}",
    }
  }

  Store { area, own_contents: [bytes] }
}

// Returns whether the file held this area when it was last read or saved.
pub fn Store.holds(self, area: Area) -> Bool { @area == area and not @has_failed }

// Returns whether the program can end now without losing any work. It looks at the file, which
// something else may have replaced or removed.
pub fn Store.is_safe_to_leave(self, path: Path, area: Area) -> Bool {
  if not @holds(area) { return false }
  if not @has_saved_work { return true }

  contents = io.read(path) catch _ { return false }
  @own_contents.has(contents)
}

pub fn Store.save(edit self, path: Path, area: Area) {
  // Something else may have changed the file since the last save, so no save takes it on trust.
  claim if succeeds { io.update returned _ }

  bytes = area_file.encode(area).into_bytes()
  @has_failed = true
  io.update(path, wait: longest_wait, found => {
    if found is some(contents) and not @own_contents.any(own => own == contents) {
      fail Failure { message: "something else has changed the file" }
    }

    @own_contents.push_unique(bytes)
    bytes
  }) catch io.Error(e) {
    fail Failure { message: "{e}" }
  }

  self = Store { area, own_contents: [bytes], has_saved_work: @has_saved_work or area != @area }
}

// Saves an area that its own file can't take, under the first number that's free. Returns where.
pub fn keep_copy(area: Area) -> Path {
  // A copy never replaces an earlier one, or any other file.
  claim never uses files except [io.make_folders, io.save_new]

  io.make_folders("unsaved-areas")
  text = area_file.encode(area)
  var number = 1
  loop {
    path: Path = "unsaved-areas/{number}.json"
    io.save_new(path, text, wait: longest_wait) catch io.Error { reason: :exists, .. } {
      number += 1
      continue
    }

    return path
  }
}
