// Keeps a name in a right-to-left script from reordering the line that it's in.

// Right-to-left text would draw the times and words beside it into its own direction, so such a
// name is put between Unicode's isolates, which take no room. The left-to-right marks around those
// are for viewers that don't know isolates.
pub fn isolated(name: Str) -> Text {
  if not name.chars.any(is_right_to_left) { return name }
  "\u{200e}\u{2068}{name}\u{2069}\u{200e}"
}

// These are the blocks that Unicode keeps for right-to-left scripts. They include Arabic's digits,
// which can reorder a line too.
fn is_right_to_left(char: Char) -> Bool {
  char is '\u{590}'..='\u{8ff}' | '\u{fb1d}'..='\u{fdff}' | '\u{fe70}'..='\u{fefe}'
    | '\u{10800}'..='\u{10fff}' | '\u{1e800}'..='\u{1efff}'
}
