// Adds a spreadsheet's rows to the supply list. grid.stet reads the rows, and numbers.stet their
// numbers.
import ./catalog { Catalog, Item, ItemId, Offer, Quantity, Supplier, SupplierId }
import ./download { headings }
import ./grid { Grid, Row, read_grid }
import ./numbers { read_case_size, read_price, read_quantity }
import ./rows { BadRow }
import ./spelling { mean_the_same }
import ./worksheet { Worksheet, makes_no_double, max_suppliers, respects_record }

// Columns are numbered from 1.
pub type Column = headed(Text) | numbered(Int)

// `columns` has each column whose heading isn't known, unless all of its cells are blank.
// `code_row` is the first row that has a code but no supplier.
pub data Skipped { columns: List<Column> = [], code_row: Int? = none }

pub data Imported { sheet: Worksheet, skipped: Skipped }

// Adds these rows to the list, and splits it again if they changed it. Returns what was skipped.
pub fn import_into(edit sheet: Worksheet, text: Str) -> Skipped fails BadRow {
  // An import that's refused changes nothing.
  claim if fails { identical(sheet, old sheet) }

  // One that leaves the items and suppliers as they were moves no line.
  claim if sheet.catalog == old sheet.catalog { identical(sheet, old sheet) }

  // Every supplier keeps its terms, and the items and prices that no row names stay as they were.
  claim every id, supplier in old sheet.catalog.suppliers {
    sheet.catalog.suppliers.get(id) == supplier
  }

  claim if succeeds {
    changes_only_named(read_grid(text), old sheet.catalog, sheet.catalog)
  }

  claim sheet.letterhead == old sheet.letterhead
  claim respects_record(old sheet, sheet)
  claim makes_no_double(old sheet.catalog, sheet.catalog)

  // Quantities and case sizes are counted in an item's unit, so an item that has one keeps it.
  claim every id, item in old sheet.catalog.items {
    item.unit == "" or sheet.catalog.items.get(id)?.unit == item.unit
  }

  // A pinned item that's still needed keeps its pin and its place, and no other is pinned.
  claim every id, item in sheet.catalog.items {
    if (old sheet).has_good_pin(id) and item.needed > 0 { sheet.plan.pinned.has(id) }
  }

  claim every id in sheet.plan.pinned {
    (old sheet.plan.pinned).has(id)
      and sheet.plan.placement.get(id) == (old sheet.plan.placement).get(id)
  }

  // What it adds is ordered, if somebody stocks it.
  claim if sheet.catalog != old sheet.catalog { sheet.is_all_ordered() }

  imported = merged(copy sheet, text)
  if imported.sheet.catalog != sheet.catalog {
    sheet = imported.sheet
    sheet.resplit()
  }

  imported.skipped
}

// Returns the worksheet with these rows added. Items and suppliers are matched by name, and a blank
// cell leaves what was there. One bad or repeated row refuses them all.
pub fn merged(take sheet: Worksheet, text: Str) -> Imported fails BadRow {
  claim if succeeds { only_adds(old sheet, result.sheet) }
  claim if succeeds {
    changes_only_named(read_grid(text), old sheet.catalog, result.sheet.catalog)
  }

  grid = read_grid(text)
  var entries = Map<ItemId, List<Entry>>(), filled_columns = Set<Int>(), code_row: Int? = none
  for at in 0..grid.rows.size {
    invariant only_adds(old sheet, sheet)
    invariant changes_only_named(grid, old sheet.catalog, sheet.catalog)

    row = grid.row(at)
    if row.has_extra_cells() { fail row.refusal("there are more cells than headings.") }

    item = merge_item(edit sheet, row)
    prove only_adds(old sheet, sheet)
    supplier = merge_offer(edit sheet, item, row)
    entry = Entry { row: row.number, item, needed: read_needed(row), supplier }
    edit same_item = entries.get_or_insert(item, [])
    for earlier in same_item {
      if entry.clash_with(earlier, sheet.catalog) is some(problem) { fail row.refusal(problem) }
    }

    same_item.push(entry)
    if code_row is none and supplier is none and not row.filled_under("Code").is_empty() {
      code_row = row.number
    }

    for column, cell in row.cells {
      if not cell.is_blank() { filled_columns.add(column) }
    }
  }

  if grid.unreadable is some(bad) { fail bad }
  Imported {
    sheet,
    skipped: Skipped { columns: skipped_columns(grid.names, filled_columns), code_row },
  }
}

// No item, unit or offer is lost, no item is renamed, no name is doubled, and no supplier, pin or
// letterhead is touched.
spec fn only_adds(before: Worksheet, after: Worksheet) -> Bool {
  identical(after, Worksheet { ..before, catalog: after.catalog, last_id: after.last_id })
    and makes_no_double(before.catalog, after.catalog)
    and (every id, supplier in before.catalog.suppliers {
      after.catalog.suppliers.get(id) == supplier
    })
    and every id, item in before.catalog.items {
      after.catalog.items.get(id) is some(kept)
        and kept.name == item.name
        and (item.unit == "" or kept.unit == item.unit)
        and every supplier, _ in item.offers { kept.offers.has(supplier) }
    }
}

// An item changes only if a row names it, and its offer only if that row names the supplier too.
spec fn changes_only_named(grid: Grid, before: Catalog, after: Catalog) -> Bool {
  every id, item in before.items {
    after.items.get(id) is some(now)
      and (identical(now, item)
        or any at in 0..grid.rows.size { gives(grid.row(at), "Item", item.name) })
      and every seller, supplier in before.suppliers {
        now.offers.get(seller) == item.offers.get(seller) or any at in 0..grid.rows.size {
          gives(grid.row(at), "Item", item.name) and gives(grid.row(at), "Supplier", supplier.name)
        }
      }
  }
}

fn skipped_columns(names: [Text], filled: Set<Int>) -> List<Column> {
  var skipped = List<Column>()
  for at, name in names {
    if not filled.has(at) or headings.any(known => known.equals_no_case_ascii(name)) { continue }
    skipped.push(if name.is_blank() { :numbered(at + 1) } else { :headed(name) })
  }

  skipped
}

// What a row of this import gave, to check the item's later rows against.
data Entry { row: Int, item: ItemId, needed: Quantity?, supplier: SupplierId? }

// Says what's wrong and what to do, if two rows for one item can't both be imported.
fn Entry.clash_with(self, earlier: Entry, catalog: Catalog) -> Text? {
  name = catalog.items[@item].name
  if @supplier == earlier.supplier {
    return if @supplier is some(id) {
      "“{name}” from {catalog.suppliers[id].name} is also on row {earlier.row}. "
        + "A supplier has one case size and price for an item, so keep one of the two rows."
    } else {
      "“{name}” is also on row {earlier.row}. "
        + "Keep one of the two rows, with the whole quantity that's needed."
    }
  }

  (here, there) = (try @needed, try earlier.needed)
  if here == there { return none }
  "“{name}” needs {here.with_commas()} here, but {there.with_commas()} on row {earlier.row}. "
    + "Put the whole quantity on both rows, or leave it blank on one."
}

spec fn gives(row: Row, heading: Str, name: Str) -> Bool {
  row.words(heading) returns some(cell) and mean_the_same(name, cell)
}

fn read_needed(row: Row) -> Quantity? {
  read_quantity(try row.cell("Needed"))
    else fail row.refusal("“Needed” has to be a whole number from 0 to 100,000.")
}

fn merge_item(edit sheet: Worksheet, row: Row) -> ItemId {
  claim if succeeds {
    only_adds(old sheet, sheet) and sheet.catalog.items.has(result)
  }

  claim if succeeds {
    every id, item in old sheet.catalog.items {
      sheet.catalog.items.get(id) is some(now)
        and if id == result {
          gives(row, "Item", item.name) and identical(now.offers, item.offers)
        } else {
          identical(now, item)
        }
    }
  }

  name = row.words("Item") else fail row.refusal("the item has no name.")
  id = sheet.item_named(name) else sheet.put_item(none, Item { name })
  edit item = sheet.catalog.items[id]
  if row.words("Unit") is some(unit) {
    if item.unit == "" { item.unit = unit }
    if not mean_the_same(item.unit, unit) { fail row.refusal(unit_clash(item, unit)) }
  }

  if read_needed(row) is some(needed) { item.needed = needed }
  id
}

// Changing just the word would leave the row's numbers in the other unit.
fn unit_clash(item: Item, unit: Str) -> Text {
  "“{item.name}” is already counted in {item.unit}, but this row has {unit}. "
    + "Change its Unit to {item.unit}, and count its Needed and Case size in {item.unit} too."
}

// Returns the supplier that the row names, if it names one.
fn merge_offer(edit sheet: Worksheet, item: ItemId, row: Row) -> SupplierId? {
  claim if succeeds { only_adds(old sheet, sheet) }
  claim if succeeds {
    every id, was in old sheet.catalog.items {
      sheet.catalog.items.get(id) is some(now)
        and (id == item or identical(now, was))
        and every seller, known in old sheet.catalog.suppliers {
          now.offers.get(seller) == was.offers.get(seller) or gives(row, "Supplier", known.name)
        }
    }
  }

  name = row.words("Supplier") else {
    if row.cell("Case price") is not none { fail row.refusal("there's a price, but no supplier.") }
    if row.cell("Case size") is none { return none }
    fail row.refusal("there's a case size, but no supplier.")
  }

  supplier = sheet.supplier_named(name)
    else sheet.put_supplier(none, Supplier { name })
    else fail row.refusal("there's only room for {max_suppliers} suppliers.")

  edit offers = sheet.catalog.items[item].offers
  offers[supplier] = read_offer(row, offers.get(supplier))
  supplier
}

fn read_offer(row: Row, known: Offer?) -> Offer {
  size = if row.cell("Case size") is some(cell) { read_case_size(cell) } else { known?.case_size }
  price = if row.cell("Case price") is some(cell) { read_price(cell) } else { known?.case_price }

  Offer {
    case_size: size
      else fail row.refusal("“Case size” has to be a whole number from 1 to 100,000."),
    case_price: price else fail row.refusal("“Case price” has to be an amount such as 12.50."),
    code: row.cell("Code") else known?.code else "",
  }
}
