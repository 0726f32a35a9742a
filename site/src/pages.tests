// Helpers for the page tests. They start from the small catalog in rules/fixtures.tests.
import json
import test_tabs { BrowserTab, css, open_tab }
import ./rules/catalog { Catalog }
import ./rules/fixtures { acme, send, small_catalog, split_sheet, w_office }
import ./rules/worksheet { Worksheet }

pub fn open_sheet(sheet: Worksheet) -> BrowserTab {
  tab = open_tab("/")
  tab.store(:unsent, "worksheet", json.encode(sheet))
  tab
}

pub fn open_office(catalog: Catalog = small_catalog()) -> BrowserTab {
  open_sheet(split_sheet(catalog))
}

// Opens the page and goes to a screen or a form, as in "Suppliers, Edit Brook".
pub fn open_at(way_there: Str, sheet: Worksheet = split_sheet()) -> BrowserTab {
  tab = open_sheet(sheet)
  click_through(tab, way_there)
  tab
}

// Acme's order has been sent as W-1, with 3 cases of paper and 1 of pens.
pub fn open_after_sending() -> BrowserTab {
  var sheet = w_office()
  send(edit sheet, acme)
  open_sheet(sheet)
}

pub fn shown(tab: BrowserTab, selector: Str) -> List<Text> { tab.texts(css(selector)) }

pub fn on_screen(tab: BrowserTab, screen: Str, selector: Str) -> List<Text> {
  tab.click(screen)
  shown(tab, selector)
}

pub fn click_through(tab: BrowserTab, labels: Str) {
  for label in labels.split_text(", ") { tab.click(label) }
}

pub fn choose_from_menu(tab: BrowserTab, command: Str) {
  tab.click("More")
  tab.click(command)
}

pub fn move_by_menu(tab: BrowserTab, item: Str, supplier: Str) {
  tab.click("Other suppliers for {item}")
  tab.click(css("[role=menuitem]", showing: "Move to {supplier}"))
}

pub fn import_rows(tab: BrowserTab, rows: Str) {
  choose_from_menu(tab, "Import from a spreadsheet…")
  tab.type("Rows", rows)
  tab.click("Import")
}

pub fn import_file(tab: BrowserTab, name: Str, bytes: [u8]) {
  choose_from_menu(tab, "Import from a spreadsheet…")
  tab.add_file(name, "text/csv", bytes)
  tab.drop_files("Rows", [name])
  tab.click("Import")
}

pub fn enter_needed(tab: BrowserTab, item: Str, needed: Str) {
  tab.click("Supply list")
  tab.type("{item} needed", needed)
  tab.press("enter")
}

// What the supply list shows as needed of the paper, the pens and the coffee.
pub fn needs(tab: BrowserTab) -> List<Text> {
  tab.click("Supply list")
  ["Paper", "Pens", "Coffee"].map(item => tab.value("{item} needed"))
}

// The button that accepts the question which "Mark these as sent" asks.
pub const accept_marking = css("dialog button", text: "Mark as sent")

pub fn cancel_order(tab: BrowserTab, number: Str) {
  tab.click("Sent orders")
  tab.click("Cancel order {number}")
  tab.click(css("dialog button", text: "Cancel order"))
}

// Goes to Sent orders, and reads the number, total and state of each.
pub fn listed_orders(tab: BrowserTab) -> List<Text> {
  on_screen(tab, "Sent orders", ".record td .link, .record td:nth-child(4), .record .badge")
}

pub fn total(tab: BrowserTab) -> Text { shown(tab, ".running-total strong").join("") }

pub fn saved_sheet(tab: BrowserTab) -> Worksheet {
  json.decode<Worksheet>(tab.stored(:unsent, "worksheet") else panic("nothing is saved"))
}

// The numbers of the orders that are saved as sent, with the earliest first.
pub fn saved_numbers(tab: BrowserTab) -> List<Text> { saved_sheet(tab).sent.orders.keys() }

pub const overtaken = "Nothing was done, since another tab had changed the list."

// Another tab saves a change, and this one hasn't heard of it, as when the browser has frozen it.
pub fn change_unheard(tab: BrowserTab, make_change: fn(edit Worksheet)) {
  var sheet = saved_sheet(tab)
  make_change(edit sheet)
  tab.store(:unsent, "worksheet", json.encode(sheet), is_heard: false)
}
