// Reads an import's text as headings and rows, and finds a row's cells by their headings.
import csv { Separator }
import unicode
import ./dittos
import ./download { is_download }
import ./rows { BadRow, Rows }
import ./spaces
import ./spelling { same_but_for_spaces }

// The headings, and the number and cells of each row that isn't blank. The rows stop at one that's
// `unreadable`, which is only reported if those above it are good.
pub data Grid { names: List<Text>, rows: List<(Int, List<Text>)>, unreadable: BadRow? }

pub fn read_grid(text: Str) -> Grid fails BadRow {
  Rows { good, bad } = dittos.cut_rows(text, separator_of(text))
  if good.is_empty() and bad is some(top) { fail top }

  var below = good
  names: List<Text> = if below.is_empty() { [] } else { below.remove(0).1.map(spaces.tidy) }
  if not has_item(names) {
    fail BadRow {
      row: 1,
      problem: "the first row needs headings, and one of them has to be “Item”.",
    }
  }

  below.retain(((_, cells)) => cells.any(cell => not cell.is_blank()))
  Grid { names, rows: below, unreadable: bad }
}

// The guess can be misled by what's in the cells, so it's the last resort.
pub fn separator_of(text: Str) -> Separator {
  if is_download(text) { return ',' }
  dittos.hidden_separator(text, has_item) else csv.guess_separator(text)
}

fn has_item(names: [Text]) -> Bool { names.any(name => name.equals_no_case_ascii("Item")) }

pub data Row { number: Int, names: [Text], cells: [Text] }

pub fn Grid.row(self, at: Int) -> Row {
  Row { number: @rows[at].0, names: @names, cells: @rows[at].1 }
}

pub fn Row.refusal(self, problem: Str) -> BadRow { BadRow { row: @number, problem } }

pub fn Row.has_extra_cells(self) -> Bool {
  @cells[min(@names.size, @cells.size)..].any(cell => not cell.is_blank())
}

// The cells under this heading that aren't blank. Several columns may have the same heading.
pub fn Row.filled_under(self, heading: Str) -> List<Str> {
  var filled = List<Str>()
  for at, name in @names {
    cell = @cells.get(at) else break
    if name.equals_no_case_ascii(heading) and not cell.is_blank() { filled.push(cell.trim()) }
  }

  filled
}

// Returns none for a cell that's blank or missing. If there are several, they have to agree.
pub fn Row.cell(self, heading: Str) -> Text? {
  filled = @filled_under(heading)
  first = try filled.first()
  if filled[1..].any(other => not same_but_for_spaces(first, other)) {
    fail @refusal("two columns are headed “{heading}”, and their cells differ. Keep one of them.")
  }

  csv.unescape_formula(first)
}

// A name or a unit, trimmed as the forms trim it.
pub fn Row.words(self, heading: Str) -> Text? { unicode.trim(try @cell(heading)) }
