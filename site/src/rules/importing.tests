import csv
import ./catalog { CaseSize, Price }
import ./download { write }
import ./fixtures { acme, paper, pens, refusal_of, small_catalog, unsplit_sheet }

const top_row = "Item,Needed,Supplier,Case size,Case price\n"

test "pasted quantities are matched by name, and leave the prices alone" {
  catalog =
    merged(unsplit_sheet(), "Needed\titem\n30\t PAPER \n\n2\tBinders, 1\" wide\n").sheet.catalog
  expect catalog.items[paper] == Item { ..small_catalog().items[paper], needed: 30 }
  expect catalog.items.value_at(5) == Item { name: `Binders, 1" wide`, needed: 2 }
}

test "a new price keeps the case size that's known" {
  catalog = merged(unsplit_sheet(), "{top_row}Paper,,acme,,$16.25").sheet.catalog
  expect catalog.items[paper].offers[acme] == Offer { case_size: 5, case_price: 16.25 }
}

test "a bad row is refused by its number" {
  bad = each(
    ",3",
    "Ink,two",
    "Ink,1,,1,5",
    "Ink,1,Acme,0,5",
    "Ink,1,Acme,,5",
    "Ink,1,Acme,1,",
    "Ink,1,Acme,1,5,50",
  )
  expect merged(unsplit_sheet(), "{top_row}Glue,1\n{bad}") fails BadRow { row: 3, .. }
}

test "a ninth supplier is refused" {
  rows = List.filled_by(7, number => "Ink,1,Shop {number},1,5").join("\n")
  expect merged(unsplit_sheet(), top_row + rows) fails BadRow { row: 8, .. }
}

test "repeated rows are numbered as a spreadsheet shows them" {
  bad = refusal_of("Item,Unit\n\nInk,\"small\npots\"\nCafé\n,\n CAFE\u{301} ")
  expect bad.row == 6 and bad.problem.starts_with("“Café” is also on row 4.")
}

test "of a repeat and another problem, the higher one is reported" {
  bad = each("Ink,two", `"Ink"s,2`)
  expect refusal_of("{top_row}Paper,1\nPaper,2\n{bad}").row == 3
  expect refusal_of("{top_row}Paper,1\n{bad}\nPaper,2").row == 3
}

test "a case size with no supplier is refused" {
  expect refusal_of("Item,Case size\nPaper,12")
    == BadRow { row: 2, problem: "there's a case size, but no supplier." }
}

test "codes with no supplier are skipped, even if two columns give them differently" {
  imported = merged(unsplit_sheet(), "Item,Code,code\nPens, ,\nPaper,{each("", "P-1")},P-2")
  expect imported == Imported { sheet: unsplit_sheet(), skipped: Skipped { code_row: 3 } }
}

test "a mark in the wrong place is refused, and doesn't join the digits around it" {
  price = each("12€50", "12.50,", "4.5,0")
  expect refusal_of("Item\tSupplier\tCase price\nPaper\tAcme\t{price}")
    == BadRow { row: 2, problem: "“Case price” has to be an amount such as 12.50." }
  expect read_quantity("1,2,500") is none
}

// There are few choices, so that rows often meet. Ink and Cove aren't on the list yet.
table DrawnItem | title: Str {
  paper         | "Paper"
  pens          | "Pens"
  ink           | "Ink"
}

table DrawnSupplier | title: Str {
  acme              | "Acme"
  brook             | "Brook"
  cove              | "Cove"
}

table DrawnNeed | cell: Str | quantity: Quantity {
  nothing       | "0"       | 0
  plain         | "1000"    | 1000
  grouped       | "1,000"   | 1000
}

data DrawnOffer { supplier: DrawnSupplier, case_size: CaseSize, case_price: Price }
data DrawnRow { item: DrawnItem, need: DrawnNeed?, offer: DrawnOffer?, is_in_capitals: Bool }

fn text_of(rows: [DrawnRow]) -> Text {
  var writer = csv.Writer.for_programs(',')
  for row in rows {
    var cells: List<Text> = [row.item.title, row.need?.cell else ""]
    if row.offer is some(offer) {
      cells += [offer.supplier.title, "{offer.case_size}", "{offer.case_price}"]
    }

    writer.write_row(if row.is_in_capitals { cells.map(cell => cell.upper_ascii()) } else { cells })
  }

  top_row + writer.take_text()
}

fn DrawnRow.repeats(self, other: DrawnRow) -> Bool {
  needs_differ = @need is some(a) and other.need is some(b) and a.quantity != b.quantity
  @item == other.item and (@offer?.supplier == other.offer?.supplier or needs_differ)
}

fn DrawnRow.is_on(self, sheet: Worksheet) -> Bool {
  id = sheet.item_named(@item.title) else return false
  if @need is some(need) and sheet.catalog.items[id].needed != need.quantity { return false }
  DrawnOffer { supplier, case_size, case_price } = @offer else return true
  seller = sheet.supplier_named(supplier.title) else return false
  sheet.catalog.offer(id, seller) == Offer { case_size, case_price }
}

test "each row is on the list as it was given, or is refused as a repeat" (drawn: List<DrawnRow>) {
  // The sheet grows by a row at a time, and a row that's refused is taken out again.
  var kept = List<DrawnRow>()
  for row in drawn {
    text = text_of(kept + [row])
    if kept.find_where(earlier => row.repeats(earlier)) is some(at) {
      bad = refusal_of(text)
      expect bad.row == kept.size + 2 and bad.problem.contains("on row {at + 2}.")
      expect bad.problem.lower_ascii().contains("“{row.item.name}”")
    } else {
      kept.push(row)
      sheet = merged(unsplit_sheet(), text).sheet
      expect kept.all(given => given.is_on(sheet))
    }
  }
}

// Two spellings are the same unit if they have the same `meaning`.
table Spelling | cell: Str | meaning: Int {
  blank        | ""        | 0
  boxes        | "boîtes"  | 1
  capitals     | "BOÎTES"  | 1
  unaccented   | "boites"  | 2
  box          | "boîte"   | 3
}

test "an item keeps its first unit, and just the rows that give another are refused" (
  listed: Spelling,
  drawn: [(DrawnItem, Spelling); 6],
) {
  var sheet = unsplit_sheet(), first = Map.of_pairs([(DrawnItem.paper, listed)])
  sheet.catalog.items[paper].unit = listed.cell

  // Each row has a supplier of its own, so that it's no repeat. One that's refused is left out.
  var text = "Item,Unit,Supplier,Case size,Case price", number = 2
  for (item, given) in drawn {
    longer = "{text}\n{item.title},{given.cell},Shop {number},1,5"
    known = first.get(item) else :blank
    if known != :blank and given != :blank and known.meaning != given.meaning {
      expect merged(sheet, longer) fails BadRow { row, problem }
        and row == number
        and [item.title, " {known.cell},", " {given.cell}."].all(it => problem.contains(it))
      continue
    }

    (text, number) = (longer, number + 1)
    if known == :blank { first[item] = given }
    units = Map.of(merged(sheet, text).sheet.catalog.items.values(), it => (it.name, it.unit))
    expect first.all((named, unit) => units.get(named.title) == unit.cell)
  }
}

table DrawnHeading | text: Str {
  needed           | " NEEDED "
  quantity         | "Quantity"
  remarks          | " Remarks"
  empty            | ""
  space            | " "
}

data DrawnColumn { heading: DrawnHeading, paper: Quantity?, pens: Quantity? }

fn cell_of(quantity: Quantity?) -> Text { quantity.map(number => "{number}") else " " }

test "each filled column is on the list, or is named as skipped" (drawn: List<DrawnColumn>) {
  var top = "Item", paper_row = "Paper", pens_row = "Pens"
  var expected = unsplit_sheet(), skipped = List<Column>()
  for at, column in drawn {
    if column.heading == :needed and top.contains(column.heading.text) { break }
    top += ",{column.heading.text}"
    paper_row += ",{cell_of(column.paper)}"
    pens_row += ",{cell_of(column.pens)}"
    if column.paper is none and column.pens is none { continue }
    match column.heading {
      :needed => {
        if column.paper is some(quantity) { expected.set_needed(paper, quantity) }
        if column.pens is some(quantity) { expected.set_needed(pens, quantity) }
      }
      :quantity => skipped.push(:headed("Quantity"))
      :remarks => skipped.push(:headed("Remarks"))
      :empty | :space => skipped.push(:numbered(at + 2))
    }
  }

  expect merged(unsplit_sheet(), "{top}\n{paper_row}\n{pens_row}")
    == Imported { sheet: expected, skipped: Skipped { columns: skipped } }
}

test "whichever cells are filled, a row that's accepted has lost none of its numbers" {
  // Each number has two columns, and none of these values is on the list yet.
  needs: List<Str> = [each("", "20"), each("", "20", "21")]
  sizes: List<Str> = [each("", "7"), each("", "7", "8")]
  prices: List<Str> = [each("", "3.00"), each("", "3.00", "4.00")]
  supplier = each("", "Acme")
  cells = ["Paper", needs[0], supplier, sizes[0], prices[0], needs[1], sizes[1], prices[1]]
  text = "{top_row.trim()},Needed,Case size,Case price\n{cells.join(",")}"

  is_unclear = [needs, sizes, prices].any(pair => not pair.has("") and pair[0] != pair[1])
  lacks_supplier = supplier == "" and (sizes + prices).any(cell => cell != "")
  if is_unclear or lacks_supplier {
    expect refusal_of(text).row == 2
  } else {
    item = merged(unsplit_sheet(), text).sheet.catalog.items[paper]
    expect needs.all(cell => cell == "" or cell == "{item.needed}")
    expect sizes.all(cell => cell == "" or cell == "{item.offers[acme].case_size}")
    expect prices.all(cell => cell == "" or cell == "{item.offers[acme].case_price}")
  }
}

test "each filled cell is on the list, or its row is refused, or it's reported as skipped" (
  filled: [[Bool; 6]; 4],
) {
  // No two cells are alike, so each can be looked for in the download. The blank row is counted.
  var text = "{headings.join(",")}\n", number = 3, first_lost: Int? = none
  for is_filled in filled {
    cells =
      ["Ink {number}"] + List.filled_by(6, at => if is_filled[at] { "{number}{at}" } else { "" })
    imported = merged(Worksheet {}, "{text}\n{cells.join(",")}") catch bad {
      // An offer needs all of a supplier, a case size and a price.
      expect bad.row == number and is_filled[2..5].has(true) and is_filled[2..5].has(false)
      continue
    }

    listed = write(imported.sheet.catalog).lines().flat_map(line => line.split(',').list())
    is_lost = cells.any(cell => cell != "" and not listed.has(cell) and not listed.has("{cell}.00"))
    if is_lost and first_lost is none { first_lost = number }
    expect imported.skipped == Skipped { code_row: first_lost }
    (text, number) = ("{text}\n{cells.join(",")}", number + 1)
  }
}
