// Writes the signs to their file, unless they'd be out of date or would replace something else.
import io
import ./area { Area }
import ./sign_layout { rule }
import ./store { Failure, Store }

pub data Paths { area: Path, signs: Path }

// Returns what to tell the planner.
pub fn print_signs(paths: Paths, area: Area, edit kept: Store) -> Text {
  // Each printing has its own look at the area's file, which has to find no change from outside.
  claim before io.save(_, _) {
    last Store.look(path: paths.area) returned found and found is not :changed
  }

  // The signs never take the place of the area. A missing file isn't the same as any other, so the
  // area's has to be there first.
  claim before io.save(path, _) { last io.is_same_file(paths.area, path) returned false }
  claim before io.is_same_file(path, _) {
    Store.look(path: path) returned :unchanged or Store.save(path: path) returned _
  }

  // Nor do they replace any other file, unless this printing has found it empty or holding signs.
  claim before io.save(path, _) { last read_start(path) returned start and may_replace(start) }

  claim never uses files except [Store.look, Store.save, io.is_same_file, read_start, io.save]

  // This can be slow, so it comes before the look at the file.
  prepared = sign_layout.text(area)
  {
    found = kept.look(paths.area)
    if found is :changed {
      return "Not printed: something else has changed the area's file."
    }

    text = prepared else return "There are no signs until there's a lift and a village."
    if found is :missing { kept.save(paths.area, area) }
    if io.is_same_file(paths.area, paths.signs) {
      return "Not printed: the signs would replace the area's own file."
    }

    if not may_replace(read_start(paths.signs)) {
      return "Not printed: there's something other than signs in {paths.signs.display()}."
    }

    io.save(paths.signs, text)
  } catch e {
    return match e {
      Failure(failure) => "Not printed: {failure.message}"
      io.Error(problem) => "Not printed: {problem}"
    }
  }

  "The signs are in {paths.signs.display()}."
}

// An editor may put this before the first line, and end that with CR LF, when it saves the signs.
const byte_order_mark = "\u{feff}"

// This much of a file is enough for `may_replace`.
const start_size = byte_order_mark.size + rule.size + "\r\n".size

// Returns whether a file that begins with these bytes is empty or holds signs.
fn may_replace(start: [u8]) -> Bool {
  line = start.strip_prefix(byte_order_mark) else start
  rest = line.strip_prefix(rule) else return start.is_empty()
  rest.is_empty() or rest.starts_with("\n") or rest.starts_with("\r\n")
}

// Returns the first bytes of the signs' file, of which a missing file has none. The rest isn't
// read, since a mistaken path may lead to a file of any size.
fn read_start(path: Path) -> List<u8> {
  claim never uses files except [files.read]

  {
    if not store.has_plain_file(path, if_folder: :is_folder) { return [] }

    var start = List.filled(start_size, u8(0))
    size = io.open(path).read_at(0, edit start)
    start.truncate(size)
    start
  } catch e {
    fail Failure { message: "can't read the signs' file: {e}" }
  }
}
