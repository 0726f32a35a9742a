// The whole rule about dittos. A ditto is a quote mark that stands alone in its cell. CSV would
// take it for the start of a quoted cell, and swallow everything up to the next quote, so:
//
// - With commas, semicolons or bars, the first row that has a ditto is bad. A real quoted cell may
//   begin just as a ditto does, and that's bad too, unless it's in an unedited download.
// - With tabs, as in pasted cells, any quote may be unescaped. So a row is bad if one of its quotes
//   has joined two cells, or if a ditto has joined two rows.
import csv { Separator }
import unicode
import ./download
import ./rows { BadRow, Rows }
import ./spaces

const lone_quote = "a cell has just a quote mark, as for a ditto. Write out what it stands for."

const run_on = "a cell begins with a quote mark, and runs on into the next. Take out that mark."

// Cuts the text into rows, as far as the first that's bad by this rule or by CSV's.
pub fn cut_rows(text: Str, separator: Separator) -> Rows {
  if separator == '\t' { return cut_pasted(text) }
  at = find(text, separator) else return rows.cut(text, separator)

  // A download quotes every cell in a row where one begins like a ditto, so a row with a real ditto
  // never passes for unedited.
  if download.is_unedited(text) { return rows.cut(text, separator) }

  // With nothing after it, the ditto is a quote that's never closed. So the reader stops at its row
  // and gives that row's number, unless it meets another problem first.
  rows.cut("{text.first_bytes(at)}\"", separator, if_unclosed: lone_quote)
}

fn cut_pasted(text: Str) -> Rows {
  var pasted = rows.cut(text, '\t')
  if pasted.good.find_where(((_, cells)) => cells.any(has_run_on)) is some(at) {
    pasted.bad = BadRow { row: pasted.good[at].0, problem: run_on }
    pasted.good.truncate(at)
  }

  pasted
}

// The cell has swallowed a tab, or the quote that opened it stood alone at the end of a row.
fn has_run_on(cell: Text) -> Bool {
  if cell.has('\t') { return true }
  parts = pieces(cell, '\t')
  parts.size > 1 and parts[0].is_blank()
}

// A ditto hides the rows below it from `csv.guess_separator`. So if a separator cuts the top line
// into headings, and leaves a ditto somewhere, it's the one to use.
pub fn hidden_separator(text: Str, are_headings: fn([Text]) -> Bool) -> Separator? {
  top = unicode.trim(text).cut('\n').0.replace(`"`, "")
  candidates: [Separator; 3] = [',', ';', '|']
  for it in candidates {
    names = top.split(it).list()
    if names.size > 1 and are_headings(names.map(spaces.tidy)) and find(text, it) is not none {
      return it
    }
  }

  none
}

// Where the first cell that's a ditto begins, in bytes. Quotes inside a quoted cell don't count.
fn find(text: Str, separator: Separator) -> Int? {
  body = text.strip_prefix("\u{feff}") else text
  var at = text.size - body.size, is_quoted = false
  for piece in pieces(body, separator) {
    quotes = piece.bytes.count(byte => byte == '"')
    if not is_quoted and quotes == 1 and piece.replace(`"`, "").is_blank() { return at }
    if (is_quoted or piece.starts_with(`"`)) and quotes % 2 == 1 { is_quoted = not is_quoted }
    at += piece.size + 1
  }

  none
}

fn pieces(text: Str, separator: Separator) -> List<Str> {
  unicode.split_where(text, c => c == Char(separator) or c is '\r' | '\n')
}
