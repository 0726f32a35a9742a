// A ditto is a quote mark that stands alone in its cell. CSV would take it for the start of a
// quoted cell, and swallow everything up to the next quote.
import csv { Separator }
import unicode

// Where the first cell that's a ditto begins, in bytes. Quotes inside a quoted cell don't count.
pub fn find(text: Str, separator: Separator) -> Int? {
  body = text.strip_prefix("\u{feff}") else text
  var at = text.size - body.size, is_quoted = false
  for piece in pieces(body, separator) {
    quotes = piece.bytes.count(byte => byte == '"')
    if not is_quoted and quotes == 1 and piece.replace(`"`, "").is_blank() { return at }
    if (is_quoted or piece.starts_with(`"`)) and quotes % 2 == 1 { is_quoted = not is_quoted }
    at += piece.size + 1
  }

  none
}

// Whether the quote that opened this cell stood alone, as a ditto would.
pub fn may_have_opened(cell: Str, separator: Separator) -> Bool {
  parts = pieces(cell, separator)
  parts.size > 1 and parts[0].is_blank()
}

fn pieces(text: Str, separator: Separator) -> List<Str> {
  unicode.split_where(text, c => c == Char(separator) or c is '\r' | '\n')
}
