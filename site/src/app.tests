import json
import test_tabs { css, open_tab }
import ./pages {
  accept_marking, click_through, import_rows, needs, on_screen, open_office, saved_sheet, shown,
  total,
}
import ./rules/catalog { Money }
import ./rules/fixtures { acme, brook, item_of, paper, small_catalog }
import ./rules/model
import ./rules/offices { Office, small_office }
import ./rules/worksheet { Worksheet }

with test_tabs

test "a first visit opens on the example, already split" {
  tab = open_tab("/")
  expect tab.count(css(".order .line")) == 29
  expect tab.texts(css(".order .badge")) == ["Ready", "Ready", "Ready", "Ready"]
}

test "the worked example in README.md runs as it's shown" {
  set_time_limit(120s)
  tab = open_tab("/")
  tab.click("Start my own list")
  for (name, minimum, delivery, free_from) in [
    ("Acme", "", "10", "50"), ("Brook", "30", "6", "100"),
  ] {
    tab.click("Add supplier")
    tab.type("Name", name)
    tab.type("Minimum order", minimum)
    tab.type("Delivery charge", delivery)
    tab.type("Free delivery from", free_from)
    tab.click("Save")
  }

  rows = """
    Item,Unit,Needed,Supplier,Case size,Case price
    Paper,reams,12,Acme,5,15
    Paper,reams,12,Brook,10,26
    Pens,pens,10,Acme,12,8
    Pens,pens,10,Brook,10,6
    Coffee,bags,2,Brook,1,17
    """

  import_rows(tab, rows)
  expect total(tab) == "$93.00"
  expect on_screen(tab, "Split", ".order.tint-0 .name") == ["Paper", "Pens"]
  expect shown(tab, ".order.tint-1 .name") == ["Coffee"]
  expect on_screen(tab, "Purchase orders", ".paper td strong:not(.note *)") == ["3", "1", "2"]
  expect shown(tab, ".paper dd") == ["$53.00", "Free", "$53.00", "$34.00", "$6.00", "$40.00"]
  expect shown(tab, ".tint-0 tr:last-child .note")
    == ["Saves $8.00 overall. $2.00 dearer than at Brook, but it keeps this delivery free."]

  click_through(tab, "Print or save as PDF, Mark these as sent")
  tab.click(accept_marking)
  expect total(tab) == "$0.00"

  click_through(tab, "Sent orders, Receive PO-20270301-1")
  tab.type("Cases of Paper that came", "2")
  tab.click("Save")
  expect tab.is_visible("Received PO-20270301-1. Back on the list: Paper (2 reams).")
  expect needs(tab) == ["2", "", ""] and total(tab) == "$25.00"
}

test "a saved list that can't be read is reported" {
  tab = open_tab("/")
  tab.store(:unsent, "worksheet", "not JSON")
  tab.reload()
  expect tab.is_visible("Your saved list couldn't be read, so this is the example.")
}

test "every screen fits a phone" {
  tab = open_tab("/")
  tab.resize(360, 740)
  for screen in Screen.all {
    tab.click(screen.title)
    expect not tab.overflows_horizontally(css("html"))
  }
}

test "the largest quantities and prices add up exactly" {
  var catalog = small_catalog()
  catalog.items[paper] = item_of("Paper", 100_000, [(acme, 1, 1_000_000), (brook, 1, 999_999.99)])

  // Everything goes to Brook, where the pens and coffee add $40.
  expect total(open_office(catalog)) == "$99,999,999,040.00"
}

test "the board and the printed orders show what the plain model works out" {
  set_time_limit(120s)
  tab = open_office()
  var drafts = 0
  for seed in 0..20 {
    Office { catalog, plan } = small_office(seed)
    var sheet = Worksheet { catalog, plan, last_id: 100 }
    sheet.resplit()
    tab.store(:unsent, "worksheet", json.encode(sheet))

    bills = catalog.suppliers.map((id, _) => model.bill(catalog, sheet.plan.placement, id))
    needed = catalog.items.count((_, item) => item.needed > 0)
    tab.click("Split")
    expect total(tab) == dollars(bills.sum(bill => bill.goods + bill.delivery))
    expect shown(tab, ".order dd") == bills.flat_map(sums_of)
    expect shown(tab, ".order .badge").map(badge => badge == "Ready")
      == bills.map(bill => bill.lines > 0 and not bill.is_short)
    expect tab.count(css(".line")) == needed

    printed = bills.filter(bill => bill.lines > 0)
    tab.click("Purchase orders")
    expect shown(tab, ".paper dd") == printed.flat_map(sums_of)
    expect shown(tab, ".paper header h3").map(title => title == "Purchase order")
      == printed.map(bill => not bill.is_short)
    expect tab.count(css(".paper tbody tr, .paper.unplaced li")) == needed
    drafts += printed.count(bill => bill.is_short)
  }

  expect drafts > 0
}

fn sums_of(bill: model.Bill) -> List<Text> {
  delivery: Text = if bill.lines == 0 {
    "None"
  } else if bill.delivery == 0 {
    "Free"
  } else {
    dollars(bill.delivery)
  }

  [dollars(bill.goods), delivery, dollars(bill.goods + bill.delivery)]
}

fn dollars(amount: Money) -> Text {
  "${(amount.units / 100).with_commas()}.{(amount.units % 100).zero_pad(2)}"
}

test "the browser asks before a reload loses a quantity that's been typed" {
  tab = open_office()
  tab.click("Supply list")
  tab.type("Paper needed", "40")
  tab.reload()
  expect tab.browser_messages() == ["Leave site?"]
}

test "wherever she types, the browser asks before leaving just while that's unsaved" {
  set_time_limit(120s)
  (way_there, field, typed, way_to_save) = each(
    ("Supply list", "Pens needed", "40", "Paper needed"),
    ("Supply list, Add item", "Name", "Ink", "Save"),
    ("Suppliers, Edit Brook", "Minimum order", "40", "Save"),
    ("More, Import from a spreadsheet…", "Rows", "Item\nInk", "Import"),
    ("Purchase orders", "Delivery address", "4 Quay Street", "Your company"),
  )

  tab = open_office()
  before = saved_sheet(tab)
  click_through(tab, way_there)
  tab.type(field, typed)
  is_saved = each(false, true)
  if is_saved { tab.click(way_to_save) }
  tab.reload()
  expect (saved_sheet(tab) != before) == is_saved
  expect tab.browser_messages().has("Leave site?") == not is_saved
}

test "the browser asks before leaving a change that it had no room to save" {
  tab = open_office()
  tab.set_storage_full(true)
  tab.click("Pin Pens")
  tab.reload()
  expect tab.browser_messages() == ["Leave site?"]
}

test "clicking and typing at random breaks nothing" {
  set_time_limit(120s)
  open_office().run_random_steps(80)
}
