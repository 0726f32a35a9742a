// Helpers for the page tests. They start from the small catalog in rules/fixtures.tests.
import json
import test_tabs { BrowserTab, css, open_tab }
import ./rules/catalog { Catalog }
import ./rules/fixtures { acme, send, small_catalog, w_office }
import ./rules/worksheet { Worksheet }

pub fn open_sheet(sheet: Worksheet) -> BrowserTab {
  tab = open_tab("/")
  tab.store(:unsent, "worksheet", json.encode(sheet))
  tab
}

// In the small catalog, the best split has paper and pens at Acme and coffee at Brook, for $93.
pub fn open_office(catalog: Catalog = small_catalog()) -> BrowserTab {
  var sheet = Worksheet { catalog, last_id: 7 }
  sheet.resplit()
  open_sheet(sheet)
}

// Acme's order has been sent as W-1, with 3 cases of paper and 1 of pens.
pub fn open_after_sending() -> BrowserTab {
  var sheet = w_office()
  send(edit sheet, acme)
  open_sheet(sheet)
}

pub fn shown(tab: BrowserTab, selector: Str) -> List<Text> { tab.texts(css(selector)) }

pub fn move_by_menu(tab: BrowserTab, item: Str, supplier: Str) {
  tab.click("Other suppliers for {item}")
  tab.click(css("[role=menuitem]", showing: "Move to {supplier}"))
}

pub fn import_rows(tab: BrowserTab, rows: Str) {
  tab.click("More")
  tab.click("Import from a spreadsheet…")
  tab.type("Rows", rows)
  tab.click("Import")
}

pub fn total(tab: BrowserTab) -> Text { shown(tab, ".running-total strong").join("") }

pub fn saved_sheet(tab: BrowserTab) -> Worksheet {
  json.decode<Worksheet>(tab.stored(:unsent, "worksheet") else panic("nothing is saved"))
}

// Another tab saves a change, and this one hasn't heard of it, as when the browser has frozen it.
pub fn change_unheard(tab: BrowserTab, make_change: fn(edit Worksheet)) {
  var sheet = saved_sheet(tab)
  make_change(edit sheet)
  tab.store(:unsent, "worksheet", json.encode(sheet), is_heard: false)
}
