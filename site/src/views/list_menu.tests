import test_tabs { css, open_tab }
import ../pages {
  choose_from_menu, import_file, import_rows, move_by_menu, open_office, saved_sheet, shown, total,
}

with test_tabs

test "importing the list that was downloaded changes nothing" {
  tab = open_office()
  choose_from_menu(tab, "Download the list as CSV")
  file = tab.downloads()[0]
  expect file.text().contains("Paper,,12,Brook,10,26.00,")
  import_file(tab, file.name, file.body)
  expect tab.is_visible("Imported.") and tab.is_disabled("Undo")
}

test "importing the download moves no line, even after a move by hand" {
  tab = open_office()
  move_by_menu(tab, "Pens", "Brook")
  saved = tab.stored(:unsent, "worksheet")
  choose_from_menu(tab, "Download the list as CSV")
  import_rows(tab, tab.downloads()[0].text())
  expect tab.is_visible("Imported.") and total(tab) == "$101.00"
  expect tab.stored(:unsent, "worksheet") == saved
}

test "starting over asks first if there's work to lose" {
  tab = open_office()
  choose_from_menu(tab, "Start an empty list")
  tab.click("Cancel")
  expect total(tab) == "$93.00"
  choose_from_menu(tab, "Load the example")
  tab.click("Replace")
  expect tab.count(css(".order")) == 4

  tab.click("Start my own list")
  expect tab.is_visible("No suppliers yet") and tab.count(css(".example")) == 0
}

test "marking an order on the example moves nothing else, and starting over says that it would go" {
  set_time_limit(120s)
  tab = open_tab("/")
  move_by_menu(tab, "Black toner", "Bulk Depot")
  expect total(tab) == "$837.75"
  others = ".order:not(.tint-3) .line .name, .order:not(.tint-3) dd, .unplaced .name"
  before = shown(tab, others)
  expect shown(tab, ".tint-3 h2") == ["Dune Pantry"] and shown(tab, ".tint-3 dd")[2] == "$202.40"

  tab.click("Purchase orders")
  tab.click("Mark as sent: PO-20270301-4")
  tab.click("Split")
  expect total(tab) == "$635.35" and shown(tab, others) == before
  expect tab.attribute("Pin Black toner", "aria-pressed") == "true"

  choose_from_menu(tab, each("Start an empty list", "Load the example"))
  expect tab.is_visible(
    "Your suppliers, items and prices will all be replaced. 1 sent order would go too."
  )
  tab.click("Replace")
  expect saved_sheet(tab).sent.orders.is_empty()
}
