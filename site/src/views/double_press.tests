import test_tabs { BrowserTab, open_tab, wait }
import ../pages { accept_marking, open_sheet, saved_numbers, saved_sheet, shown, total }
import ../rules/fixtures { w_office }

with test_tabs

// The browser doesn't count two of these as a double click, as it may not if the mouse has slipped.
fn click_in_place(tab: BrowserTab) {
  tab.pointer_down()
  tab.pointer_up()
}

test "a double click marks one order, and a click there a second later marks the next" {
  set_time_limit(120s)
  tab = open_tab("/")
  tab.resize(1280, 800)
  tab.click("Purchase orders")
  tab.hover("Mark as sent: PO-20270301-1")
  click_in_place(tab)
  wait(150ms)
  click_in_place(tab)
  expect saved_numbers(tab) == ["PO-20270301-1"] and total(tab) == "$633.05"

  wait(1s)
  click_in_place(tab)
  expect saved_numbers(tab) == ["PO-20270301-1", "PO-20270301-2"] and total(tab) == "$321.75"
  tab.click("Undo")
  expect total(tab) == "$633.05"
}

// On a narrow phone, with Acme's order chosen for printing. Brook's takes its place once it's
// marked.
fn open_on_phone() -> BrowserTab {
  tab = open_sheet(w_office())
  tab.resize(300, 1000)
  tab.click("Purchase orders")
  tab.type("Orders to print", "Acme")
  tab
}

// Sizes the window so that the question's button comes over this one, and leaves the question open.
fn ask_over(tab: BrowserTab, below: Str) {
  y = tab.bounding_box(below).y
  tab.click("Mark these as sent")
  wait(1s)
  tab.resize(
    300,
    1000 + 2 * ((y - tab.bounding_box(accept_marking).y).to_int() else panic("no place")),
  )
  wait(1s)
}

test "whatever marking puts under the pointer, a double press does just what a single one does" {
  set_time_limit(180s)
  tab = open_on_phone()
  target: Text = each("Mark as sent: W-1", "Mark these as sent", accept_marking)
  if target == accept_marking { ask_over(tab, "Mark as sent: W-1") }
  if target == "Mark these as sent" {
    ask_over(tab, target)
    tab.click("Not yet")
  }

  wait(1s)
  box = tab.bounding_box(target)
  tab.point_at(target, box.width - 10.0, 12.0)
  click_in_place(tab)
  wait(each(150ms, 450ms))
  (sheet, screen) = (saved_sheet(tab), tab.screen())
  click_in_place(tab)
  expect saved_sheet(tab) == sheet and tab.screen() == screen

  // That was a real danger, since a later click in the same place marks an order.
  wait(1s)
  click_in_place(tab)
  expect saved_numbers(tab).size == sheet.sent.orders.size + 1
}

test "a double tap marks one order, and a tap a second later marks the next" {
  tab = open_on_phone()
  tab.tap("Mark as sent: W-1")
  wait(150ms)
  tab.tap("Mark as sent: W-2")
  expect saved_numbers(tab) == ["W-1"]
  wait(1s)
  tab.tap("Mark as sent: W-2")
  expect saved_numbers(tab) == ["W-1", "W-2"]
}

test "a quick press somewhere else isn't taken for a double one" {
  tab = open_on_phone()
  tab.click("Mark as sent: W-1")
  tab.click("Undo")
  expect saved_numbers(tab) == [] and shown(tab, ".reference") == ["W-1"]
}
