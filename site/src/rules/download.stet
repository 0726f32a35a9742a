// Writes the supply list as CSV, with a row for each offer, and knows that text when it comes back.
import csv
import unicode
import ./catalog { Catalog, Item, Offer, Supplier }

// These are also all the headings that an import knows.
pub const headings: List<Text> = [
  "Item", "Unit", "Needed", "Supplier", "Case size", "Case price", "Code",
]

pub fn write(catalog: Catalog) -> Text {
  var rows: List<List<Text>> = [headings]
  for _, item in catalog.items {
    if item.offers.is_empty() { rows.push(item_cells(item) + ["", "", "", ""]) }
    for id, supplier in catalog.suppliers {
      offer = item.offers.get(id) else continue
      rows.push(item_cells(item) + offer_cells(supplier, offer))
    }
  }

  as_csv(rows)
}

fn item_cells(item: Item) -> List<Text> { [item.name, item.unit, "{item.needed}"] }

fn offer_cells(supplier: Supplier, offer: Offer) -> List<Text> {
  [supplier.name, "{offer.case_size}", "{offer.case_price}", offer.code]
}

fn as_csv(rows: [List<Text>]) -> Text {
  var writer = csv.Writer.for_people(',')
  for row in rows { writer.write_row(row) }
  writer.take_text()
}

// A download is known by its headings, whatever has since been done to its rows.
pub fn is_download(text: Str) -> Bool { unicode.trim(text).starts_with(headings.join(",")) }

// Whether it's a download that's still just what `write` would make of its cells, apart from the
// ends of its lines.
pub fn is_unedited(text: Str) -> Bool {
  if not is_download(text) { return false }
  rows = csv.rows(text, ',') catch _ { return false }
  if rows.first() != headings or rows.any(row => row.size != headings.size) { return false }

  rewritten = as_csv(rows.map(row => row.map(csv.unescape_formula)))
  rewritten.trim().lines() == unicode.trim(text).lines()
}
