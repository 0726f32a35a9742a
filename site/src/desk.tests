import test_tabs { BrowserTab }
import ./pages { change_unheard, open_office, open_sheet, saved_sheet, shown }
import ./rules/catalog { Item }
import ./rules/fixtures { paper }
import ./rules/worksheet { Worksheet }

with test_tabs

test "Undo can't erase a change that this tab hasn't heard of" {
  tab = open_office()
  tab.click("Pin Pens")
  change_unheard(tab, other => other.set_needed(paper, 40))
  tab.click("Undo")
  expect saved_sheet(tab).catalog.items[paper].needed == 40
}

test "with no room to save, Undo still takes back just one step" {
  tab = open_office()
  tab.set_storage_full(true)
  for label in ["Pin Pens", "Pin Paper", "Undo"] { tab.click(label) }
  expect shown(tab, ".pins p") == ["You've pinned 1 line."]
}

// Presses these in turn. Just before the last, another tab adds an item.
fn keeps_unheard_item(tab: BrowserTab, labels: [Str]) -> Bool {
  for at, label in labels {
    if at == labels.size - 1 {
      change_unheard(tab, other => other.put_item(none, Item { name: "Ink" }))
    }

    tab.press_in(label, "space")
  }

  saved_sheet(tab).item_named("Ink") is not none
}

test "no press erases an item that this tab hasn't heard of" {
  set_time_limit(120s)
  labels = each(
    "Pin Pens, Undo",
    "Pin Pens, Undo, Redo",
    "Pin Pens, Unpin all",
    "Other suppliers for Pens, Set aside for now",
    "Suppliers, Remove Brook",
    "Suppliers, Edit Brook, Save",
    "Supply list, Clear quantities",
    "Supply list, Remove Pens",
    "Supply list, Edit Pens, Save",
    "Purchase orders, Notes on dearer items",
  )

  expect keeps_unheard_item(open_office(), labels.split_text(", ").list())
}

test "starting over asks first, even if this tab hasn't heard that there's work to lose" {
  tab = open_sheet(Worksheet {})
  expect keeps_unheard_item(tab, ["More", each("Start an empty list", "Load the example")])
  expect tab.is_visible("Replace your list?")
}
