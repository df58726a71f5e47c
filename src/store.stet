// Keeps an area in its file. It can tell what someone else has put there, and never writes over it.
import io
import system
import ./area { Area }
import ./area_file

pub type Store {
  // The area as it was last read or saved.
  pub readonly area: Area,
  // What the file may hold if nobody else has touched it. A save that fails may still have taken
  // effect, so there can be more than one.
  own_contents: List<List<u8>>,
  // What the file held at the last look or save, or none if it was missing.
  pub readonly last_seen: List<u8>?,
  has_failed: Bool = false,
  // Until a change has been saved, the file holds none of this session's work.
  has_saved_work: Bool = false,
}

pub data Failure { message: LogLine }

// How long a save waits for another copy of the program to finish saving the same file.
const longest_wait = 1s

// A missing file is an empty area. The file isn't made until there's something to save.
pub fn Store.open(path: Path) -> Store {
  bytes = io.read(path) catch e {
    if e.reason is :missing {
      return Store { area: Area.new(), own_contents: [], last_seen: none }
    }

    fail Failure { message: "can't read the area: {e}" }
  }

  area = area_file.decode(bytes) catch e {
    fail Failure {
      message: "that file doesn't hold a valid area: {system.unquoted_line(e.reason)}",
    }
  }

  Store { area, own_contents: [bytes], last_seen: bytes }
}

// Returns whether the file held this area when it was last read or saved.
pub fn Store.holds(self, area: Area) -> Bool { @area == area and not @has_failed }

// A file is `changed` if it holds something other than what this session last read or saved.
pub type FileState = missing | unchanged | changed

// Returns how the file stood at the last look or save.
pub fn Store.file_state(self) -> FileState {
  contents = @last_seen else return :missing
  if @own_contents.has(contents) { :unchanged } else { :changed }
}

// Returns how the file stands now.
pub fn Store.look(edit self, path: Path) -> FileState {
  claim if succeeds {
    (result is :missing
        and (io.stat(path) returned none
          or io.read(path, _) failed io.Error { reason: :missing, .. }))
      or any io.read(from, _) returned contents {
        from == path
          and result == if @own_contents.has(contents) { FileState.unchanged } else { :changed }
      }
  }

  claim @own_contents == old @own_contents

  @last_seen = read(path)
  @file_state()
}

// Returns what a file that was opened earlier holds now, or none if it's missing.
pub fn read(path: Path) -> List<u8>? {
  claim never uses files except [io.stat, io.read]

  {
    if not has_plain_file(path, if_folder: :not_file) { return none }
    io.read(path)
  } catch e {
    if e.reason is :missing { return none }
    fail Failure { message: "can't read the area: {e}" }
  }
}

// Returns false if nothing is there. It fails for anything but a plain file, since a read of a pipe
// could wait forever. `if_folder` is the reason that it gives for a folder.
pub fn has_plain_file(path: Path, if_folder: system.FsError) -> Bool {
  found = io.stat(path) else return false
  if found.kind is :folder { fail io.error(path, if_folder) }
  if found.kind is not :file { fail io.error(path, :not_file) }
  true
}

// Returns whether the program can end now without losing any work. It looks at the file, which
// something else may have replaced or removed.
pub fn Store.is_safe_to_leave(self, path: Path, area: Area) -> Bool {
  if not @holds(area) { return false }
  if not @has_saved_work { return true }

  contents = io.read(path) catch _ { return false }
  @own_contents.has(contents)
}

pub fn Store.save(edit self, path: Path, area: Area) {
  // Something else may have changed the file since the last save, so no save takes it on trust.
  claim if succeeds { io.update returned _ }

  bytes = area_file.encode(area).into_bytes()
  @has_failed = true
  io.update(path, wait: longest_wait, found => {
    if found is some(contents) {
      if not @own_contents.any(own => own == contents) {
        fail Failure { message: "something else has changed the file" }
      }

      // This settles whether any earlier save that failed took effect.
      @own_contents = [copy contents]
    }

    @own_contents.push_unique(bytes)
    bytes
  }) catch io.Error(e) {
    fail Failure { message: "{e}" }
  }

  self = Store {
    area,
    own_contents: [bytes],
    last_seen: bytes,
    has_saved_work: @has_saved_work or area != @area,
  }
}

// Saves an area that its own file can't take, under the first number that's free. Returns where.
pub fn keep_copy(area: Area) -> Path {
  // A copy never replaces an earlier one, or any other file.
  claim never uses files except [io.make_folders, io.save_new]

  io.make_folders("unsaved-areas")
  text = area_file.encode(area)
  var number = 1
  loop {
    path: Path = "unsaved-areas/{number}.json"
    io.save_new(path, text, wait: longest_wait) catch io.Error { reason: :exists, .. } {
      number += 1
      continue
    }

    return path
  }
}
