// Whatever spaces are put in, an import or a form has to do what it does with ordinary ones.
import ./catalog { Item, Supplier }
import ./download
import ./fixtures { acme, brook, paper, pens, send, w_office }
import ./importing { Imported, Skipped, merged }
import ./revisions { NameRefusal }
import ./rows { BadRow }
import ./worksheet { Worksheet }

table Space  | text: Str {
  ordinary   | " "
  no_break   | "\u{a0}"
  narrow     | "\u{202f}"
  figure     | "\u{2007}"
  thin       | "\u{2009}"
  wide       | "\u{3000}"
  tab        | "\t"
  zero_width | "\u{200b}"
  order_mark | "\u{feff}"
}

data Spacing { before: Space?, between: Space, also_between: Space?, after: Space? }

fn Spacing.respell(self, words: Str) -> Text {
  (before, after) = (@before?.text else "", @after?.text else "")
  between = "{@between.text}{@also_between?.text else ""}"
  "{before}{words.replace(" ", between)}{after}"
}

fn office() -> Worksheet {
  var sheet = w_office()
  sheet.catalog.items[paper].name = "Copy paper"
  sheet.catalog.items[paper].unit = "big reams"
  sheet.catalog.suppliers[acme].name = "Acme Ltd"
  send(edit sheet, acme)
  sheet
}

const top_row = "Item,Unit,Needed,Supplier,Case size,Case price,Code"

// The headings are left alone, since with a tab in each they'd make that the separator.
fn rows_of(rows: [Text], spacings: [Spacing]) -> Text {
  var text: Text = top_row
  for at, row in rows {
    cells = row.split(',').list()
    respelled =
      List.filled_by(cells.size, it => spacings[(at + it) % spacings.size].respell(cells[it]))
    text += "\n{respelled.join(",")}"
  }

  text
}

test "an import does the same whatever its spaces, and the first spelling stays" (
  spacings: [Spacing; 5],
) {
  first = "{top_row}\nRed ink,small pots,2,Cove Co,1,4"
  rows: List<Text> = [
    "Copy paper,big reams,9,Acme Ltd,5,12.50 €",
    "Red ink,small pots,3,Cove Co,2,$ 7",
    "Blue ink,tall pots,1,Cove Co,1,5",
    "Blue ink,tall pots,1,Acme Ltd,1,6",
  ]

  sheet = merged(office(), first).sheet
  var expected = merged(sheet, "{top_row}\n{rows.join("\n")}").sheet
  imported = merged(sheet, rows_of(rows, spacings))

  // Only the new item is spelled by these rows, as the first of them has it.
  id = expected.item_named("Blue ink") else panic("it wasn't added")
  added = imported.sheet.catalog.items[id]
  expect spacings[2].respell("Blue ink").contains(added.name) and added.name.contains("ink")
  expect spacings[3].respell("tall pots").contains(added.unit) and added.unit.contains("pots")
  expected.catalog.items[id].name = added.name
  expected.catalog.items[id].unit = added.unit
  expect imported == Imported { sheet: expected, skipped: Skipped {} }
}

test "a heading is known whatever its spaces" (spacing: Spacing) {
  row = "Pens,Brook,9"
  expect merged(office(), "Item,Supplier,{spacing.respell("Case price")}\n{row}")
    == merged(office(), "Item,Supplier,Case price\n{row}")
}

test "rows that differ only in their spaces are repeats, but columns that do agree" (
  spacing: Spacing,
) {
  name = spacing.respell("Red ink")
  expect merged(office(), "Item,Needed\nRed ink,1\n{name},2") fails BadRow { row: 3, .. }
  expect merged(office(), "Item,Needed,Item,Needed\nRed ink,2,{name},{spacing.respell("2")}")
    == merged(office(), "Item,Needed\nRed ink,2")
}

test "a space that's left out still makes another name, and one in a number is refused" (
  spacing: Spacing,
) {
  expect office().item_named(spacing.respell("Copypaper")) is none
  expect merged(office(), "Item,Needed\nInk,{spacing.respell("1 2")}") fails _
}

test "a form can't make a second item or supplier, or be stopped, by spaces alone" (
  spacing: Spacing,
) {
  var sheet = office()
  (items, suppliers) = (copy sheet.catalog.items, copy sheet.catalog.suppliers)
  item = Item { ..items[pens], name: spacing.respell("Copy paper") }
  expect sheet.save_item(each(some(pens), none), items[pens], item) fails NameRefusal.taken(
    "Copy paper"
  )
  supplier = Supplier { name: spacing.respell("Acme Ltd") }
  expect sheet.save_supplier(
    each(some(brook), none),
    suppliers[brook],
    supplier,
  ) fails NameRefusal.taken("Acme Ltd")

  // The paper is awaited, so its unit stays as it was spelled.
  sheet.save_item(paper, items[paper], Item {
    ..items[paper],
    unit: spacing.respell("big reams"),
    needed: 3,
  })

  expect sheet.catalog.items[paper] == Item { ..items[paper], needed: 3 }
}

test "in an older list with both spellings, each can be edited, downloaded and imported" (
  between: Space,
) {
  var sheet = office()
  sheet.catalog.items[pens].name = "Copy {between.text}paper"
  sheet.catalog.suppliers[brook].name = "Acme {between.text}Ltd"
  expect merged(sheet, download.write(sheet.catalog)).sheet == sheet

  (id, seller) = each((paper, acme), (pens, brook))
  (item, supplier) = (copy sheet.catalog.items[id], copy sheet.catalog.suppliers[seller])
  edited = Item { ..item, name: each(copy item.name, item.name.upper_ascii()), needed: 7 }
  sheet.save_item(id, item, edited)
  sheet.save_supplier(seller, supplier, Supplier { ..supplier, contact: "Quay Street" })
  expect sheet.catalog.items[id] == edited and sheet.catalog.items.size == 3
  expect sheet.catalog.suppliers[seller].contact == "Quay Street"
}
