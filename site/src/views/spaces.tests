// Names, units and numbers that differ only in their capitals or spaces, in imports and in forms.
import test_tabs { BrowserTab, css, open_tab, wait }
import ../pages {
  accept_marking, click_through, import_rows, open_at, open_sheet, saved_sheet, shown, total,
}
import ../rules/catalog { Item, Quantity }
import ../rules/fixtures { acme, brook, paper, pens, readme_office, send, w_office }

with test_tabs

fn last_item(tab: BrowserTab) -> Item {
  saved_sheet(tab).catalog.items.values().last() else panic("the list is empty")
}

test "a form can change the capitals of a name or a unit, but capitals don't make a name free" {
  set_time_limit(120s)
  tab = open_at("Supply list, Edit Paper", readme_office())
  tab.type("Name", "PAPER")
  tab.type("Counted in", "Reams")
  click_through(tab, "Save, Suppliers, Edit Acme")
  tab.type("Name", "ACME")
  click_through(tab, "Save, Purchase orders")
  expect shown(tab, ".tint-0 .party:first-child strong") == ["ACME"]
  expect shown(tab, ".tint-0 td")[..2] == ["PAPER", "5 Reams"]

  click_through(tab, "Suppliers, Edit Brook")
  tab.type("Name", "acme")
  tab.click("Save")
  expect shown(tab, "dialog .alert") == ["You already have a supplier called ACME."]
}

test "spaces make no second item or supplier" {
  set_time_limit(120s)
  tab = open_tab("/")
  import_rows(
    tab,
    "Item,Needed,Supplier,Case size,Case price\n"
      + "Color toner,2,Alder Office,1,80.00\nColor  toner,2,Bulk\u{a0}Depot,1,82.00",
  )

  catalog = saved_sheet(tab).catalog
  expect catalog.items.size == 31 and catalog.suppliers.size == 4 and total(tab) == "$968.70"
  expect last_item(tab).name == "Color toner" and last_item(tab).offers.size == 2

  tab.click("Add item")
  tab.type("Name", "Color\u{a0}toner")
  tab.click("Save")
  expect shown(tab, "dialog .alert") == ["Color toner is already on the list."]
}

test "no-break spaces refuse neither a price in euros, nor a later change of that price" {
  set_time_limit(120s)
  tab = open_tab("/")
  import_rows(
    tab,
    "Item;Unit;Needed;Supplier;Case size;Case price\nChalk;boxes\u{a0};1;Alder Office;1;3,00\u{a0}€",
  )

  expect total(tab) == "$812.80"
  tab.click("Purchase orders")
  tab.click("Mark these as sent")
  tab.click(accept_marking)
  wait(11s)  // The notices cover the last row's buttons until then.
  tab.click("Supply list")
  tab.click("Edit Chalk")
  tab.type("Case price at Alder Office", "3.50")
  tab.click("Save")
  expect last_item(tab).offers.value_at(0).case_price == 3.50

  tab.click("Edit Chalk")
  tab.type("Counted in", "packs")
  tab.click("Save")
  expect shown(tab, "dialog .alert")
    == ["Chalk is still awaited on PO-20270301-1, so its unit can't be changed."]
  tab.click("Cancel")
  tab.click("Sent orders")
  tab.click("Open PO-20270301-1")
  expect shown(tab, ".paper tr:last-child td") == ["Chalk", "Each (boxes)", "1", "$3.00", "$3.00"]
}

// A label would match whatever its spaces.
fn edit_by_exact_name(tab: BrowserTab, name: Str) { tab.click(css("[aria-label='Edit {name}']")) }

test "a saved list with such names opens as it was, and a form changes only what's typed in it" {
  set_time_limit(120s)
  var sheet = w_office()
  sheet.catalog.items[paper].name = "Big box"
  sheet.catalog.items[pens].name = "Big  box\u{a0}"
  sheet.catalog.items[pens].unit = "small\npens\u{a0}"
  sheet.catalog.suppliers[acme].name = "Acme Ltd"
  sheet.catalog.suppliers[brook].name = "Acme\u{a0}Ltd\u{a0}"
  send(edit sheet, acme)
  tab = open_sheet(sheet)

  tab.click("Supply list")
  expect tab.count(css(".quantity")) == 3
  for id in [paper, pens] {
    edit_by_exact_name(tab, sheet.catalog.items[id].name)
    tab.type("How many", "7")
    tab.click("Save")
    sheet.set_needed(id, 7)
  }

  tab.click("Suppliers")
  for id in [acme, brook] {
    edit_by_exact_name(tab, sheet.catalog.suppliers[id].name)
    tab.type("Delivery charge", "3")
    tab.click("Save")
    sheet.catalog.suppliers[id].terms.delivery = 3
  }

  expect saved_sheet(tab).catalog == sheet.catalog
}

test "of two such names, neither can take the other's spaces, and a row goes by its own" {
  set_time_limit(120s)
  var sheet = readme_office()
  sheet.catalog.items[paper].name = "Big box"
  sheet.catalog.items[pens].name = "Big  box"
  tab = open_at("Supply list", sheet)
  edit_by_exact_name(tab, "Big  box")
  tab.type("Name", "Big box")
  tab.click("Save")
  expect shown(tab, "dialog .alert") == ["Big box is already on the list."]
  tab.type("Name", "BIG  BOX")
  tab.click("Save")
  expect saved_sheet(tab).catalog.items[pens].name == "BIG  BOX"

  import_rows(tab, "Item,Needed\nbig  box,20\nbig box,16")
  expect saved_needs(tab) == [16, 20, 2] and total(tab) == "$104.00"

  // Neither has these spaces, so the row goes to the first.
  import_rows(tab, "Item,Needed\nBig\u{a0}box,5")
  expect saved_needs(tab) == [5, 20, 2] and total(tab) == "$77.00"
}

fn saved_needs(tab: BrowserTab) -> List<Quantity> {
  saved_sheet(tab).catalog.items.map((_, item) => item.needed)
}
