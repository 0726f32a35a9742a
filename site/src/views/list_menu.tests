import test_tabs { css, open_tab }
import ../pages { choose_from_menu, move_by_menu, open_after_sending, open_office, saved_sheet, shown, total }

with test_tabs

test "a bad row imports nothing, and can be mended in place" {
  tab = open_office()
  choose_from_menu(tab, "Import from a spreadsheet…")
  tab.type("Rows", "Item\tNeeded\nPaper\t16\nPens\tsome")
  tab.click("Import")
  expect tab.has_text(css("dialog .alert"), "Nothing was imported. Row 3:")
    and total(tab) == "$93.00"
  tab.type("Rows", "Item\tNeeded\nPaper\t16")
  tab.click("Import")
  expect total(tab) == "$98.00" and tab.value("Paper needed") == "16"
}

test "a file with a new supplier leads to that supplier's terms" {
  tab = open_office()
  choose_from_menu(tab, "Import from a spreadsheet…")
  tab.add_file(
    "prices.csv",
    "text/csv",
    "Item,Supplier,Case size,Case price\nGlobe,Cove,1,20".bytes,
  )
  tab.drop_files("Rows", ["prices.csv"])
  tab.click("Import")
  expect total(tab) == "$113.00" and shown(tab, ".supplier h3") == ["Acme", "Brook", "Cove"]
}

test "importing the list that was downloaded changes nothing" {
  tab = open_office()
  choose_from_menu(tab, "Download the list as CSV")
  file = tab.downloads()[0]
  expect file.text().contains("Paper,,12,Brook,10,26.00,")
  choose_from_menu(tab, "Import from a spreadsheet…")
  tab.add_file(file.name, "text/csv", file.body)
  tab.drop_files("Rows", [file.name])
  tab.click("Import")
  expect tab.is_visible("Imported.") and tab.is_disabled("Undo")
}

test "importing the download moves no line, even after a move by hand" {
  tab = open_office()
  move_by_menu(tab, "Pens", "Brook")
  saved = tab.stored(:unsent, "worksheet")
  choose_from_menu(tab, "Download the list as CSV")
  choose_from_menu(tab, "Import from a spreadsheet…")
  tab.type("Rows", tab.downloads()[0].text())
  tab.click("Import")
  expect tab.is_visible("Imported.") and total(tab) == "$101.00"
  expect tab.stored(:unsent, "worksheet") == saved
}

test "a name that would be a blank cell in the download can't be entered" {
  (screen, kind) = each(("Supply list", "item"), ("Suppliers", "supplier"))
  tab = open_office()
  tab.click(screen)
  tab.click("Add {kind}")
  tab.type("Name", "\u{200b}")
  tab.click("Save")
  expect tab.is_visible("Give the {kind} a name.")
}

test "starting over asks first if there's work to lose" {
  tab = open_office()
  choose_from_menu(tab, "Start an empty list")
  tab.click("Cancel")
  expect total(tab) == "$93.00"
  choose_from_menu(tab, "Load the example")
  tab.click("Replace")
  expect tab.count(css(".order")) == 4

  tab.click("Start my own list")
  expect tab.is_visible("No suppliers yet") and tab.count(css(".example")) == 0
}

test "marking an order on the example moves nothing else, and starting over says that it would go" {
  set_time_limit(120s)
  tab = open_tab("/")
  move_by_menu(tab, "Black toner", "Bulk Depot")
  expect total(tab) == "$837.75"
  others = ".order:not(.tint-3) .line .name, .order:not(.tint-3) dd, .unplaced .name"
  before = shown(tab, others)
  expect shown(tab, ".tint-3 h2") == ["Dune Pantry"] and shown(tab, ".tint-3 dd")[2] == "$202.40"

  tab.click("Purchase orders")
  tab.click("Mark as sent: PO-20270301-4")
  tab.click("Split")
  expect total(tab) == "$635.35" and shown(tab, others) == before
  expect tab.attribute("Pin Black toner", "aria-pressed") == "true"

  choose_from_menu(tab, each("Start an empty list", "Load the example"))
  expect tab.is_visible(
    "Your suppliers, items and prices will all be replaced. 1 sent order would go too."
  )
  tab.click("Replace")
  expect saved_sheet(tab).sent.orders.is_empty()
}

test "an import leaves the record alone, and what's on order isn't taken off its quantities" {
  tab = open_after_sending()
  before = saved_sheet(tab)
  choose_from_menu(tab, "Import from a spreadsheet…")
  tab.type("Rows", "Item,Needed,Supplier,Case size,Case price\nPaper,16,Acme,8,30")
  tab.click("Import")
  expect tab.value("Paper needed") == "16" and saved_sheet(tab).sent == before.sent
  expect shown(tab, ".on-order") == ["15 on order", "12 on order"]
}

test "a saved list that can't be read is reported" {
  tab = open_tab("/")
  tab.store(:unsent, "worksheet", "not JSON")
  tab.reload()
  expect tab.is_visible("Your saved list couldn't be read, so this is the example.")
}
