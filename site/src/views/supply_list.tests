import test_tabs { css }
import ../pages { open_after_sending, open_at, shown, total }

with test_tabs

test "the list prices each item at every supplier, and ticks the chosen one" {
  tab = open_at("Supply list")
  expect shown(tab, ".line-cost") == ["$45.00", "$52.00", "$8.00", "$6.00", "$34.00"]
  expect shown(tab, ".chosen small") == ["$15.00 for 5", "$8.00 for 12", "$17.00 each"]
  expect tab.count(css(".badge", text: "Unplaced")) == 1
}

test "a new quantity moves other lines, and Enter goes on to the next" {
  tab = open_at("Supply list")
  tab.type("Paper needed", "16")
  tab.press("enter")

  // Two cases at Brook are $52, so everything goes there: $52 + $6 + $34, and $6 for delivery.
  expect shown(tab, ".chosen .line-cost") == ["$52.00", "$6.00", "$34.00"]
    and total(tab) == "$98.00"
  tab.press("7")
  expect tab.value("Pens needed") == "7"
}

test "a blank quantity takes the item off the orders" {
  tab = open_at("Supply list")
  tab.type("Coffee needed", "")
  tab.press("enter")
  expect total(tab) == "$53.00"
}

test "a quantity that isn't a whole number changes nothing" {
  tab = open_at("Supply list")
  for typed in ["-1", "2.5", "lots", "100001"] {
    tab.type("Paper needed", typed)
    tab.press("enter")
    expect total(tab) == "$93.00" and tab.is_disabled("Undo") and tab.value("Paper needed") == "12"
    expect tab.has_text(css(".toasts"), "Paper: enter a whole number from 0 to 100,000.")
    tab.click(css(".toast button"))
  }
}

test "a quantity is kept if she goes straight to another screen" {
  tab = open_at("Supply list")
  tab.type("Paper needed", "16")
  tab.click("Split")
  expect total(tab) == "$98.00"
}

test "clearing the quantities leaves nothing to split" {
  tab = open_at("Supply list")
  tab.click("Clear quantities")
  tab.click("Split")
  expect tab.is_visible("Nothing to split yet") and total(tab) == "$0.00"
  tab.click("Go to the supply list")
  tab.click("Undo")
  expect tab.value("Paper needed") == "12"
}

test "what's on order is shown, and isn't taken off what she types" {
  tab = open_after_sending()
  tab.click("Supply list")
  tab.type("Paper needed", "4")
  tab.press("enter")
  expect shown(tab, ".on-order") == ["15 on order", "12 on order"]
  expect tab.value("Paper needed") == "4" and total(tab) == "$65.00"
}

test "an item that's awaited isn't removed, or said to be" {
  tab = open_after_sending()
  tab.click("Supply list")
  tab.click("Remove Paper")
  expect tab.is_visible("Paper is still awaited on W-1, so it can't be removed.")
  expect not tab.has_text(css(".toasts"), "Removed") and tab.is_disabled("Undo")
  tab.click("Remove Coffee")
  expect tab.is_visible("Removed Coffee. Undo brings it back.")
}

test "a removed item leaves the orders, and Undo brings it back" {
  tab = open_at("Supply list, Remove Coffee")
  expect total(tab) == "$53.00"
  tab.click("Undo")
  expect total(tab) == "$93.00"
}

test "a double click on Remove takes only one item" {
  tab = open_at("Supply list")
  tab.double_click("Remove Pens")
  expect tab.count(css(".quantity")) == 4
}
