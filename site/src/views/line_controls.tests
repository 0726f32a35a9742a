import test_tabs { css, open_tab }
import ../pages { move_by_menu, open_office, shown, total }
import ../rules/fixtures { acme, small_catalog }

with test_tabs

test "a line's menu prices each move, and offers only suppliers that stock it" {
  tab = open_office()
  tab.click("Other suppliers for Pens")
  expect shown(tab, ".outcome") == ["$8.00 more overall"]
  tab.press("escape")
  tab.click("Other suppliers for Coffee")
  expect shown(tab, "[role=menuitem]") == ["Set aside for now"]
}

test "a move shows both delivery charges, pins the line and outlasts a reload" {
  tab = open_office()
  move_by_menu(tab, "Pens", "Brook")
  expect shown(tab, ".effect small")
    == ["Pens", "Acme delivery", "Brook delivery", "Delivered total"]
  expect shown(tab, ".effect strong")
    == ["Moved to Brook", "Free → $10.00", "$6.00, as before", "$8.00 more"]
  expect tab.is_focused("Other suppliers for Pens")
  tab.reload()
  expect total(tab) == "$101.00" and tab.attribute("Pin Pens", "aria-pressed") == "true"
  tab.click("Pin Pens")
  expect total(tab) == "$93.00"
}

test "a line that's set aside is listed as unplaced, and can be put back" {
  tab = open_office()
  tab.click("Other suppliers for Coffee")
  tab.click("Set aside for now")
  expect shown(tab, ".unplaced .detail") == ["Set aside by you", "No supplier stocks this"]
  expect shown(tab, ".order .badge") == ["Ready", "No order"] and total(tab) == "$53.00"
  move_by_menu(tab, "Pens", "Brook")
  expect shown(tab, ".order .badge") == ["Ready", "$24.00 under the minimum"]
  expect shown(tab, ".effect small.bad") == ["$24.00 under the minimum"]
  move_by_menu(tab, "Coffee", "Brook")
  expect total(tab) == "$101.00"
}

test "a move can be undone and redone" {
  tab = open_office()
  move_by_menu(tab, "Pens", "Brook")
  tab.click("Undo move")
  expect total(tab) == "$93.00" and tab.is_disabled("Undo") and tab.count(css(".effect")) == 0
  tab.click("Redo")
  expect total(tab) == "$101.00"
  tab.press("ctrl+z")
  expect total(tab) == "$93.00"
}

test "Undo can't erase what another tab has done" {
  tab = open_office()
  move_by_menu(tab, "Pens", "Brook")
  move_by_menu(open_tab("/"), "Paper", "Brook")
  expect total(tab) == "$98.00" and tab.is_disabled("Undo")
}

test "a line's menu warns of a move that would miss a minimum" {
  var catalog = small_catalog()
  catalog.suppliers[acme].terms.minimum = 50
  tab = open_office(catalog)
  tab.click("Other suppliers for Pens")
  expect shown(tab, ".outcome") == ["$8.00 more overall, misses a minimum"]
}

test "a line that's pinned where it is stays there when a quantity changes" {
  tab = open_office()
  tab.click("Pin Pens")
  tab.click("Supply list")
  tab.type("Paper needed", "16")
  tab.press("enter")

  // With no pin, everything would go to Brook for $98.
  expect total(tab) == "$108.00"
}
