import test_tabs { BrowserTab }
import ./pages {
  change_unheard, move_by_menu, open_at, open_office, open_sheet, overtaken, saved_sheet, shown,
  total,
}
import ./rules/catalog { Item }
import ./rules/fixtures { acme, brook, coffee, paper, pens, placed, readme_office, unsplit_sheet }
import ./rules/worksheet { Worksheet }

with test_tabs

test "Undo keeps the last 100 changes" {
  set_time_limit(300s)
  tab = open_at("Supply list", readme_office())
  for needed in 3..=103 {
    tab.type("Coffee needed", "{needed}")
    tab.press("enter")
  }

  expect total(tab) == "$1,804.00"
  for _ in 0..100 { tab.click("Undo") }
  expect tab.is_disabled("Undo") and tab.value("Coffee needed") == "3" and total(tab) == "$109.00"
}

test "Undo can't erase a change that this tab hasn't heard of" {
  tab = open_office()
  tab.click("Pin Pens")
  change_unheard(tab, other => other.set_needed(paper, 40))
  tab.click("Undo")
  expect saved_sheet(tab).catalog.items[paper].needed == 40
}

test "with no room to save, Undo still takes back just one step" {
  tab = open_office()
  tab.set_storage_full(true)
  for label in ["Pin Pens", "Pin Paper", "Undo"] { tab.click(label) }
  expect shown(tab, ".pins p") == ["You've pinned 1 line."]
}

// Presses these in turn. Just before the last, another tab adds an item.
fn keeps_unheard_item(tab: BrowserTab, labels: [Str]) -> Bool {
  for at, label in labels {
    if at == labels.size - 1 {
      change_unheard(tab, other => other.put_item(none, Item { name: "Ink" }))
    }

    tab.press_in(label, "space")
  }

  saved_sheet(tab).item_named("Ink") is not none
}

test "no press erases an item that this tab hasn't heard of" {
  set_time_limit(120s)
  labels = each(
    "Pin Pens, Undo",
    "Pin Pens, Undo, Redo",
    "Pin Pens, Unpin all",
    "Other suppliers for Pens, Set aside for now",
    "Suppliers, Remove Brook",
    "Suppliers, Edit Brook, Save",
    "Supply list, Clear quantities",
    "Supply list, Remove Pens",
    "Supply list, Edit Pens, Save",
    "Purchase orders, Notes on dearer items",
  )

  expect keeps_unheard_item(open_office(), labels.split_text(", ").list())
}

test "starting over asks first, even if this tab hasn't heard that there's work to lose" {
  tab = open_sheet(Worksheet {})
  expect keeps_unheard_item(tab, ["More", each("Start an empty list", "Load the example")])
  expect tab.is_visible("Replace your list?")
}

test "a move that another tab has made impossible isn't shown as made" {
  tab = open_office()
  change_unheard(tab, other => other.catalog.items[pens].offers.swap_remove(brook))
  move_by_menu(tab, "Pens", "Brook")
  expect shown(tab, ".effect strong") == [] and total(tab) == "$93.00"
  expect tab.is_visible(overtaken)
}

test "a suggestion or a fix whose price has changed in another tab says why it did nothing" {
  var office = unsplit_sheet()
  button = each("Save $8.00", "Fix the shortfall")
  if button == "Fix the shortfall" {
    office.catalog.suppliers[brook].terms.minimum = 35
    office.plan.placement = placed([paper, pens], [coffee])
  } else {
    office.plan.placement = placed([paper], [pens, coffee])
  }

  tab = open_sheet(office)
  change_unheard(tab, other => other.catalog.items[pens].offers[acme].case_price = 9)
  tab.click(button)
  expect saved_sheet(tab).plan == office.plan and tab.is_visible(overtaken)
}

test "a pin doesn't set aside an item that another tab has taken off the orders" {
  tab = open_office()
  change_unheard(tab, other => {
    other.set_needed(pens, 0)
    other.resplit()
  })

  tab.click("Pin Pens")
  expect saved_sheet(tab).plan.pinned.is_empty() and tab.is_visible(overtaken)
}
