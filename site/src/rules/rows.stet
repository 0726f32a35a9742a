// Cuts text into rows of cells, as CSV has them, except that an inch mark needs no escape.
import csv { Separator }

// `row` is the number that a spreadsheet shows beside it.
pub data BadRow { row: Int, problem: Text }

// The number and cells of each row above the first that's bad.
pub data Rows { good: List<(Int, List<Text>)>, bad: BadRow? = none }

// `if_unclosed` replaces the usual words for a quote that's never closed.
pub fn cut(text: Str, separator: Separator, if_unclosed: Str? = none) -> Rows {
  repaired = csv.repair(text, separator, csv.Leniency { quotes: :allow_bare })
  var reader = csv.reader(repaired, separator), good = List<(Int, List<Text>)>()
  loop {
    has_row = reader.next() catch error {
      problem: Text = if error.kind == :unclosed_quote and if_unclosed is some(words) {
        words
      } else {
        "{error.kind.message()}."
      }

      return Rows { good, bad: BadRow { row: reader.row_number, problem } }
    }

    if not has_row { return Rows { good } }
    good.push((reader.row_number, reader.row))
  }
}
