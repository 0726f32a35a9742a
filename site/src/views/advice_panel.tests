import test_tabs { css }
import ../pages { move_by_menu, open_office, shown, total }
import ../rules/fixtures { acme, brook, small_catalog }

with test_tabs

test "after a move by hand, a suggestion saves just what it says" {
  tab = open_office()
  expect tab.is_visible("This is the cheapest split that meets every minimum.")
  move_by_menu(tab, "Pens", "Brook")
  expect total(tab) == "$101.00" and tab.count(css(".verdict")) == 0
  expect shown(tab, ".suggestion p") == ["Move “Paper” to Brook."]
  tab.click("Save $3.00")
  expect total(tab) == "$98.00"
  expect tab.is_visible("This is the cheapest split that meets every minimum and keeps your pins.")
}

test "the page says what the pins cost, and takes them out" {
  tab = open_office()
  move_by_menu(tab, "Pens", "Brook")
  expect shown(tab, ".pins p")
    == ["You've pinned 1 line. With no pins, the total would be $8.00 less."]
  tab.click("Unpin all")
  expect total(tab) == "$93.00" and tab.count(css(".pins")) == 0
}

test "a fix that costs more says so, and isn't offered as a suggestion" {
  var catalog = small_catalog()
  catalog.suppliers[acme].terms.delivery = 0
  catalog.suppliers[brook].terms.minimum = 35
  tab = open_office(catalog)
  move_by_menu(tab, "Pens", "Acme")
  expect total(tab) == "$93.00" and tab.count(css(".suggestion")) == 0
  expect shown(tab, ".short p, .repair p")
    == ["Brook is $1.00 under the minimum.", "Move “Paper” to Brook. That's $7.00 more overall."]
  tab.click("Fix the shortfall")
  expect total(tab) == "$100.00" and shown(tab, ".order .badge") == ["Ready", "Ready"]
}

test "when no move can meet a minimum, the page says what else to do" {
  var catalog = small_catalog()
  catalog.suppliers[brook].terms.minimum = 95
  expect shown(open_office(catalog), ".advice p") == [
    "Brook is $61.00 under the minimum. Order more of something that they stock, or set its lines aside.",
  ]
}
