import test_tabs { BrowserTab, becomes_true, css, open_tab, wait }
import ../pages {
  import_file, import_rows, move_by_menu, open_after_sending, open_office, open_sheet, saved_sheet,
  shown, total,
}
import ../rules/fixtures { readme_office }

with test_tabs

const all_columns = "Item,Needed,Supplier,Case size,Case price"

// Checks that the rows change nothing and stay in the box, and returns what the page says.
fn refusal_shown_for(rows: Str) -> Text {
  tab = open_office()
  saved = tab.stored(:unsent, "worksheet")
  import_rows(tab, rows)
  expect tab.stored(:unsent, "worksheet") == saved and total(tab) == "$93.00"
  expect tab.value("Rows") == rows
  shown(tab, "dialog .alert").join("")
}

test "a bad row imports nothing, and can be mended in place" {
  tab = open_office()
  import_rows(tab, "Item\tNeeded\nPaper\t16\nPens\tsome")
  expect tab.has_text(css("dialog .alert"), "Nothing was imported. Row 3:")
    and total(tab) == "$93.00"
  tab.type("Rows", "Item\tNeeded\nPaper\t16")
  tab.click("Import")
  expect total(tab) == "$98.00" and tab.value("Paper needed") == "16"
}

test "a thousands mark needs quotes between commas, but blank cells past the headings are allowed" {
  tab = open_sheet(readme_office())
  import_rows(tab, "Item,Needed\nPaper,20,,\nPens,1,000")
  expect shown(tab, "dialog .alert")
    == ["Nothing was imported. Row 3: there are more cells than headings."]
  tab.type("Rows", "Item,Needed\nPaper,20,,\nPens,\"1,000\"")
  tab.click("Import")
  expect tab.is_visible("Imported.") and total(tab) == "$686.00"
}

test "a file with a new supplier leads to that supplier's terms" {
  tab = open_office()
  import_file(tab, "prices.csv", "Item,Supplier,Case size,Case price\nGlobe,Cove,1,20".bytes)
  expect total(tab) == "$113.00" and shown(tab, ".supplier h3") == ["Acme", "Brook", "Cove"]
}

test "a second request for an item is refused" {
  expect refusal_shown_for("Item,Needed\nPaper,20\nPens,10\npaper,5")
    == "Nothing was imported. Row 4: “Paper” is also on row 2. "
      + "Keep one of the two rows, with the whole quantity that's needed."
}

test "a repeated row is refused even if it's alike" {
  expect refusal_shown_for("Item,Needed\nPaper,5\nPaper,5")
    .contains("Row 3: “Paper” is also on row 2.")
}

test "a second price from one supplier is refused" {
  expect refusal_shown_for("Item,Supplier,Case size,Case price\nPaper,Acme,12,20\nPaper,Acme,1,4")
    == "Nothing was imported. Row 3: “Paper” from Acme is also on row 2. "
      + "A supplier has one case size and price for an item, so keep one of the two rows."
}

test "two suppliers' rows that need different quantities are refused" {
  expect refusal_shown_for("{all_columns}\nPaper,20,Acme,5,15\nPaper,12,Brook,10,26")
    == "Nothing was imported. Row 3: “Paper” needs 12 here, but 20 on row 2. "
      + "Put the whole quantity on both rows, or leave it blank on one."
}

test "a quantity counts once, whether one supplier's row gives it or both do" {
  tab = open_office()
  import_rows(tab, "{all_columns}\nPaper,20,Acme,5,15\nPaper,{each("20", "")},Brook,10,26")
  expect tab.is_visible("Imported.")
  expect tab.value("Paper needed") == "20" and total(tab) == "$98.00"
  tab.click("Split")
  expect tab.count(css(".order.tint-1 .line")) == 3
}

test "an import that changes the list keeps the pins, the terms and the other items" {
  tab = open_office()
  move_by_menu(tab, "Pens", "Brook")
  import_rows(tab, "{all_columns}\nGlobe,,Acme,1,20\nPens,,Brook,,9")

  // Acme's $65 is delivered free, and Brook's $43 for $6. The pens would be $1 less at Acme.
  expect total(tab) == "$114.00"
  tab.click("Split")
  expect shown(tab, ".order.tint-1 .name") == ["Pens", "Coffee"]
  expect tab.attribute("Pin Pens", "aria-pressed") == "true"
}

test "an import leaves the record alone, and what's on order isn't taken off its quantities" {
  tab = open_after_sending()
  before = saved_sheet(tab)
  import_rows(tab, "Item,Needed,Supplier,Case size,Case price\nPaper,16,Acme,8,30")
  expect tab.value("Paper needed") == "16" and saved_sheet(tab).sent == before.sent
  expect shown(tab, ".on-order") == ["15 on order", "12 on order"]
}

const unit_columns = "Item,Unit,Supplier,Case size,Case price"

fn unit_of(tab: BrowserTab, name: Str) -> Text? {
  sheet = saved_sheet(tab)
  sheet.catalog.items[try sheet.item_named(name)].unit
}

test "a price in sheets doesn't turn 24 reams into 24 sheets" {
  tab = open_tab("/")
  import_rows(tab, "{unit_columns}\n\"Copy paper, letter\",sheets,Bulk Depot,5000,46.90")
  expect total(tab) == "$809.80"
  expect shown(tab, "dialog .alert") == [
    "Nothing was imported. Row 2: “Copy paper, letter” is already counted in reams, but this row has sheets. "
      + "Change its Unit to reams, and count its Needed and Case size in reams too.",
  ]

  tab.type("Rows", "{unit_columns}\n\"Copy paper, letter\",Reams,Bulk Depot,10,46.90")
  tab.click("Import")
  expect tab.is_visible("Imported.") and total(tab) == "$809.80"
  expect shown(tab, ".quantity .muted")[0] == "reams"
}

test "two rows can't give a new item different units" {
  expect refusal_shown_for("{unit_columns}\nCard,packs,Acme,5,15\nCard,sheets,Brook,250,26")
    == "Nothing was imported. Row 3: “Card” is already counted in packs, but this row has sheets. "
      + "Change its Unit to packs, and count its Needed and Case size in packs too."
}

test "a blank cell leaves an item's unit, and its form can still change that" {
  tab = open_office()
  import_rows(tab, "{unit_columns}\nCard,packs,Acme,5,15\nCard,,Brook,250,26")
  expect tab.is_visible("Imported.") and unit_of(tab, "Card") == "packs"
  tab.click("Edit Card")
  tab.type("Counted in", "sheets")
  tab.click("Save")
  expect unit_of(tab, "Card") == "sheets"
}

const notice = "[data-kind=warning]"

const known_headings =
  "The headings that this page knows are Item, Unit, Needed, Supplier, Case size, Case price, Code."

test "a skipped column is named until the notice is closed" {
  tab = open_office()
  import_rows(tab, "Item,Quantity\nPaper,50")
  expect tab.value("Paper needed") == "12" and not tab.is_visible("Imported.")
  wait(1m)
  expect tab.is_visible("Imported, but skipped column “Quantity”. {known_headings}")
  tab.click("Dismiss")
  expect becomes_true(1s, () => tab.count(css(notice)) == 0)
}

test "the rest is imported, and an empty column isn't named" {
  tab = open_office()
  import_rows(tab, "Item,Needed,Department,Remarks\nPaper,30,Sales,")
  expect tab.is_visible("Imported, but skipped column “Department”. {known_headings}")
  expect tab.value("Paper needed") == "30" and total(tab) == "$118.00"
  tab.click("Split")
  expect tab.count(css(".order.tint-1 .line")) == 3
}

test "a column with no heading is named by its number, even when a supplier is added" {
  tab = open_office()
  import_rows(tab, "Item,,Supplier,Case size,Case price,VAT\nGlobe,blue,Cove,1,20,4")
  expect tab.is_visible("Imported, but skipped column 2, column “VAT”. {known_headings}")
  expect tab.is_visible("Imported. Now give each new supplier its minimum and delivery charge.")
  expect shown(tab, ".supplier h3") == ["Acme", "Brook", "Cove"]
}

test "a code with no supplier is named until the notice is closed, and the rest is imported" {
  tab = open_office()
  import_rows(tab, "Item,Needed,Code\nTape,5,\nGlue,2,G-1")
  expect tab.value("Tape needed") == "5" and tab.value("Glue needed") == "2"
  expect not tab.is_visible("Imported.")
  wait(1m)
  expect tab.is_visible("Imported, but skipped codes with no supplier. The first is on row 3.")
  tab.click("Dismiss")
  expect becomes_true(1s, () => tab.count(css(notice)) == 0)
}

test "a skipped code and a skipped column are both named, even if nothing was changed" {
  tab = open_office()
  import_rows(tab, "Item,Code,VAT\nPaper,P-1,4")
  expect tab.is_visible("Imported, but skipped codes with no supplier. The first is on row 2.")
  expect tab.is_visible("Imported, but skipped column “VAT”. {known_headings}")
  expect tab.is_disabled("Undo")
}

test "a notice that's left open isn't printed on the orders" {
  tab = open_office()
  import_rows(tab, "Item,Quantity\nPaper,50")
  tab.click("Purchase orders")
  expect tab.is_visible(css(notice))
  tab.set_printing(true)
  expect not tab.is_visible(css(notice))
}

test "ditto marks refuse the import at the first row that has one" {
  set_time_limit(120s)
  rows = "Item,Needed,Notes\nStaples,6,Sales\nLegal pads,24,\"\nBlack toner,4,\"".replace(
    ",",
    each(",", ";"),
  )
  tab = open_tab("/")
  import_rows(tab, rows)
  expect shown(tab, "dialog .alert") == ["Nothing was imported. Row 3: {ditto}"]
  expect tab.value("Rows") == rows and tab.is_disabled("Undo") and total(tab) == "$809.80"

  tab.type("Rows", rows.replace(`"`, "Sales"))
  tab.click("Import")
  expect total(tab) == "$916.80"
}

const ditto = "a cell has just a quote mark, as for a ditto. Write out what it stands for."

test "a ditto in the middle of a row is refused too" {
  expect refusal_shown_for("Item,Unit,Needed\nPens,\",5\nTape,\",7")
    == "Nothing was imported. Row 2: {ditto}"
}

test "so is a ditto among the headings, or in a single column" {
  (rows, row) = each(("Item,Needed,\"\nPaper,5,x\nPens,6,\"", 1), ("Item\nInk\n\"\nGlue\n\"", 3))
  expect refusal_shown_for(rows) == "Nothing was imported. Row {row}: {ditto}"
}

test "inch marks and quoted cells aren't taken for dittos" {
  tab = open_tab("/")
  import_rows(
    tab,
    "Item,Needed,Notes\nBinder 2\",4,\n\"Tape, 1\"\" wide\",3,\"for the\nfront desk\"",
  )
  expect tab.is_visible("Imported, but skipped column “Notes”. {known_headings}")
  expect tab.value(`Binder 2" needed`) == "4" and tab.value(`Tape, 1" wide needed`) == "3"
  tab.click("Split")
  expect shown(tab, ".unplaced .name")[1..] == [`Binder 2"`, `Tape, 1" wide`]
}
