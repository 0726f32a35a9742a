// Text that's copied from elsewhere may have spaces that can't be seen, or told apart.

// Makes each run of spaces of any kind one ordinary space, and drops those at either end.
pub fn tidy(text: Str) -> Text {
  if is_plain(text) { return text }

  var tidied = "", is_in_gap = false
  for c in text.chars {
    is_space = c.is_space() or c is '\u{200b}' | '\u{feff}'
    if not is_space {
      if is_in_gap and not tidied.is_empty() { tidied.push(' ') }
      tidied.push_char(c)
    }

    is_in_gap = is_space
  }

  tidied
}

// Most names are ASCII words with one space between them, and an import compares each many times.
fn is_plain(text: Str) -> Bool {
  var previous: u8 = ' '
  for byte in text.bytes {
    if byte is not ' '..='~' or (byte == ' ' and previous == ' ') { return false }
    previous = byte
  }

  previous != ' '
}
