// Reads quantities, case sizes and prices, as people type them and as spreadsheets show them.
import ./catalog { CaseSize, Money, Price, Quantity }
import ./spaces

pub fn read_quantity(cell: Str) -> Quantity? { Quantity.of(try plain_number(cell)?.to_int()) }

pub fn read_case_size(cell: Str) -> CaseSize? { CaseSize.of(try plain_number(cell)?.to_int()) }

pub fn read_price(cell: Str) -> Price? {
  Price.of(try Money.read(try plain_number(without_currency(spaces.tidy(cell)))))
}

fn without_currency(cell: Str) -> Str {
  for sign in ["$", "£", "€"] {
    if cell.strip_prefix(sign) is some(rest) { return rest }
    if cell.strip_suffix(sign) is some(rest) { return rest }
  }

  cell
}

// A spreadsheet may show 1234.5 as 1,234.50 or as 1.234,50. Returns none if a thousands mark is out
// of place, since leaving it out would make another number.
fn plain_number(written: Str) -> Text? {
  cell = spaces.tidy(written)
  has_decimal_comma =
    cell.cut_last(',') is (before, some(after)) and is_decimal_comma(before, after)
  (thousands_mark, decimal_mark) = if has_decimal_comma { (".", ",") } else { (",", ".") }
  (whole, fraction) = cell.cut_text(decimal_mark)
  groups = whole.split_text(thousands_mark).list()
  if groups.size > 1 and not are_thousands(groups) { return none }
  if fraction is some(digits) { "{groups.join("")}.{digits}" } else { groups.join("") }
}

// A group in the middle may have two digits, as it does in India.
fn are_thousands(groups: [Str]) -> Bool {
  last = groups.size - 1
  groups[0].size <= 3
    and groups[0].bytes.first() is some('1'..='9')
    and groups[1..last].all(group => group.size is 2 | 3)
    and groups[last].size == 3
}

// Whether a comma between these can't be a thousands mark.
fn is_decimal_comma(before: Str, after: Str) -> Bool {
  not after.has('.') and (after.size != 3 or before.has('.') or before is "" | "0")
}
