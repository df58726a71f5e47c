// Helpers that type into the view with no terminal, and read the screen back.
import extra/term_ui as ui
import extra/tui { Color, Run, Style }
import ./app { App }
import ./gate_counter { GateCounter }
import ./view

pub const up = "\x1b[A"
pub const down = "\x1b[B"
pub const right = "\x1b[C"
pub const left = "\x1b[D"
pub const escape = "\x1b"
pub const back_tab = "\x1b[Z"
pub const page_up = "\x1b[5~"
pub const page_down = "\x1b[6~"

// Two screens are equal only if their colors are too.
pub data Screen { text: Text, highlighted_text: Text, runs: List<List<Run>> }

// Types the keys. Only `app` lasts from one call to the next, so a form's focus and a dialog's
// scrolling start afresh.
pub fn press(edit app: App, keys: Str, size: (Int, Int) = (80, 24)) -> Screen {
  var counter = GateCounter.new()
  press_with_counter(edit app, edit counter, [keys], size)
}

// Types each group of keys apart, so that an Esc at the end of one doesn't run into the next. A
// test can keep `counter` from call to call, as the program does.
pub fn press_with_counter(
  edit app: App,
  edit counter: GateCounter,
  groups: [Str],
  size: (Int, Int) = (80, 24),
) -> Screen {
  var session = ui.Session.new(size)
  for keys in groups { session.send_keys(keys, uses_alt: false) }
  frame = session.render((edit provider) => with ui.View = edit provider {
    view.show(edit app, edit counter)
  })

  Screen { text: frame.text(), highlighted_text: ui.highlighted_text(frame), runs: frame.runs() }
}

pub fn Screen.contains(self, text: Str) -> Bool { @text.contains(text) }

// Returns the rows as they're drawn, without the spaces at their ends.
pub fn Screen.exact_rows(self) -> List<Text> { @text.lines().map(line => copy line.trim_end()) }

// Returns the rows without borders, and with one space between words.
pub fn Screen.rows(self) -> List<Text> { @exact_rows().map(row => words(row.replace("│", " "))) }

pub fn Screen.has_row(self, row: Str) -> Bool { @rows().any(it => it == row) }

// Returns the rows inside a dialog, with one space between words.
pub fn Screen.dialog_rows(self) -> List<Text> {
  @exact_rows().filter_map(row => row.split_text("│").get(1).map(inside => words(inside)))
}

pub fn words(line: Str) -> Text { line.words().list().join(" ") }

// What's drawn in a junction's spot, which is 11 columns by 2 rows.
pub data Place { label: Text, is_shaded: Bool }

const white = Color.numbered(255)
const shade = Color.numbered(252)

// Finds the junction by its name, and returns none if that isn't on the map.
pub fn Screen.place(self, name: Str) -> Place? {
  map = @map_glyphs()
  for row, line in map {
    (before, some(_)) = text_of(line).cut_text(name) else continue
    first = (before.char_count() + name.char_count() / 2) / 11 * 11
    (above, below) = (line[first..first + 11], map[row + 1][first..first + 11])

    // A label is the only thing that's written in white.
    label = text_of(below.filter(glyph => glyph.style.color == white))
    return Place {
      label: label.trim_chars(ascii_set(" []<>^v")),
      is_shaded: (above + below).any(glyph => glyph.style.background == shade),
    }
  }

  none
}

pub fn Screen.label(self, name: Str) -> Text {
  @place(name)?.label else panic("{name} isn't on the map")
}

pub fn Screen.labels(self, names: [Str]) -> List<Text> { names.map(name => @label(name)) }

data Glyph { char: Char, style: Style }

// The map's rows are the only ones that have a background.
fn Screen.map_glyphs(self) -> List<List<Glyph>> {
  @runs
    .filter(runs => runs.any(run => run.style.background is not :usual))
    .map(runs => runs.flat_map(run => run.text.char_list()
      .map(char => Glyph { char, style: run.style })))
}

fn text_of(glyphs: [Glyph]) -> Text {
  var text = ""
  for glyph in glyphs { text.push_char(glyph.char) }
  text
}
