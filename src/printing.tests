import ./samples { two_valleys }

test "signs that an editor has saved with a byte-order mark and CR LF may still be replaced" {
  saved = "\u{feff}{(sign_layout.text(two_valleys()) else "").replace("\n", "\r\n")}"
  expect may_replace(saved.bytes[..start_size])
}
