import test_tabs { BrowserTab, css, wait }
import ../pages { open_office, shown, total }

with test_tabs

fn hold_over(tab: BrowserTab, item: Str, column: Str) {
  tab.point_at(css(".name", text: item), 5.0, 5.0)
  tab.pointer_down()
  tab.point_at(css("{column} .lines"), 60.0, 20.0)
  wait(100ms)
  tab.point_at(css("{column} .lines"), 80.0, 24.0)
  wait(300ms)
}

test "a held line shows its effect on both orders, and only the drop makes the move" {
  tab = open_office()
  hold_over(tab, "Pens", ".tint-1")
  expect shown(tab, ".effect strong")
    == ["If moved to Brook", "Free → $10.00", "$6.00, as before", "$8.00 more"]
  expect shown(tab, ".order dd") == ["$45.00", "$10.00", "$55.00", "$40.00", "$6.00", "$46.00"]
  expect shown(tab, ".hint") == ["$8.00 more overall"]
  expect total(tab) == "$93.00"

  tab.pointer_up()
  wait(500ms)
  expect total(tab) == "$101.00"
  expect shown(tab, ".tint-1 .name") == ["Pens", "Coffee"]
}

test "Escape puts a held line back" {
  tab = open_office()
  hold_over(tab, "Pens", ".tint-1")
  tab.press("escape")
  tab.pointer_up()
  wait(500ms)
  expect shown(tab, ".order dd") == ["$53.00", "Free", "$53.00", "$34.00", "$6.00", "$40.00"]
  expect tab.count(css(".effect")) == 0 and tab.is_disabled("Undo")
}

test "a supplier that doesn't stock a line refuses it" {
  tab = open_office()
  hold_over(tab, "Coffee", ".tint-0")
  expect shown(tab, ".hint") == ["Doesn't stock it"]
  tab.pointer_up()
  wait(500ms)
  expect tab.is_visible("Acme doesn't stock Coffee.") and shown(tab, ".tint-1 .name") == ["Coffee"]
}

test "the keys can carry a line to Unplaced" {
  tab = open_office()
  tab.press_in(css(".tint-1 li > button"), "space")
  tab.press("right")
  tab.press("space")
  wait(500ms)
  expect shown(tab, ".unplaced .name") == ["Coffee", "Globe"] and total(tab) == "$53.00"
}
