import json
import test_tabs { css, open_tab }
import ../pages { click_through, open_at, saved_sheet, shown, total }
import ../rules/example { example }
import ../rules/fixtures { acme, paper, readme_office, tape }

with test_tabs

test "a new item is placed at once" {
  tab = open_at("Supply list, Add item")
  tab.type("Name", "Glue")
  tab.type("How many", "5")
  tab.type("Case size at Acme", "4")
  tab.type("Case price at Acme", "2.75")
  tab.click("Save")

  // Its $5.50 earns Acme's free delivery, so the pens go to Brook for $2 less.
  expect total(tab) == "$96.50" and tab.count(css("dialog")) == 0
}

test "clearing a supplier's row moves the item to another" {
  tab = open_at("Supply list, Edit Paper")
  expect tab.value("Case price at Brook") == "26.00" and tab.value("How many") == "12"
  tab.type("Case size at Acme", "")
  tab.type("Case price at Acme", "")
  tab.click("Save")
  expect total(tab) == "$98.00"
}

test "the form says what's missing, and Cancel saves nothing" {
  tab = open_at("Supply list, Add item")
  tab.click("Save")
  expect shown(tab, "dialog .alert") == ["Give the item a name."]
  tab.type("Name", "paper ")
  tab.click("Save")
  expect shown(tab, "dialog .alert") == ["Paper is already on the list."]
  tab.type("Name", "Glue")
  tab.type("Case price at Brook", "3")
  tab.click("Save")
  expect shown(tab, "dialog .alert")
    == ["Give both a case size and a price for Brook, or clear that row."]
  tab.click("Cancel")
  expect tab.is_disabled("Undo")
}

test "a number that doesn't fit stops the form" {
  tab = open_at("Supply list, Edit Paper")
  (field, text) =
    each(("How many", "1.5"), ("Case size at Acme", "0"), ("Case price at Acme", "-4"))
  tab.type(field, text)
  tab.click("Save")
  expect tab.count(css("dialog")) == 1
  tab.click("Cancel")
  expect tab.is_disabled("Undo")
}

test "what was mistyped in a form that's cancelled comes back in no other" {
  set_time_limit(120s)
  tab = open_at("Supply list, Edit Paper", readme_office())
  tab.type("How many", "30 reams")
  click_through(tab, "Cancel, Edit Pens")
  expect tab.value("How many") == "10"
  click_through(tab, "Cancel, Edit Paper")
  expect tab.value("How many") == "12"
  click_through(tab, "Cancel, Add item")
  expect tab.value("Name") == "" and tab.value("How many") == ""
}

test "a form that's open doesn't bring back the price of a supplier that has gone" {
  tab = open_at("Supply list, Edit Coffee")
  other = open_tab("/")
  other.click("Suppliers")
  other.click("Remove Brook")
  tab.click("Save")
  tab.click("Split")
  expect shown(tab, ".unplaced .detail") == ["No supplier stocks this", "No supplier stocks this"]
}

test "saving a form keeps what another tab has changed since it was opened" {
  tab = open_at("Supply list, Edit Paper")
  other = open_tab("/")
  other.click("Supply list")
  other.click("Edit Paper")
  other.type("How many", "40")
  other.type("Case price at Acme", "12")
  other.click("Save")
  tab.type("Code at Acme", "A-17")
  tab.click("Save")

  saved = saved_sheet(tab).catalog.items[paper]
  expect saved.needed == 40
  expect saved.offers[acme] == Offer { case_size: 5, case_price: 12, code: "A-17" }
}

test "a form keeps what's typed, and says why it can't be saved, once its item has gone" {
  tab = open_at("Supply list, Edit Paper")
  tab.type("Code at Acme", "A-17")
  other = open_tab("/")
  other.click("Supply list")
  other.click("Remove Paper")
  expect tab.count(css("dialog")) == 1
  tab.click("Save")
  expect shown(tab, "dialog .alert")
    == ["Another tab has removed or renamed Paper, so this can't be saved."]
  expect tab.value("Code at Acme") == "A-17"
}

test "a form isn't saved over the item that has its id in another list" {
  tab = open_at("Supply list, Edit Tape")
  tab.type("How many", "3")
  tab.store(:unsent, "worksheet", json.encode(example()))
  tab.click("Save")
  expect saved_sheet(tab).catalog.items[tape] == example().catalog.items[tape]
}
