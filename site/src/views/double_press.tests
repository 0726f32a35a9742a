import test_tabs { BrowserTab, css, open_tab, wait }
import ../pages { saved_sheet, total }

with test_tabs

fn record(tab: BrowserTab) -> List<Text> { saved_sheet(tab).sent.orders.keys() }

// The browser doesn't count two of these as a double click, as it may not if the mouse has slipped.
fn click_in_place(tab: BrowserTab) {
  tab.pointer_down()
  tab.pointer_up()
}

test "a double click marks one order, and a click there a second later marks the next" {
  set_time_limit(120s)
  tab = open_tab("/")
  tab.resize(1280, 800)
  tab.click("Purchase orders")
  tab.hover("Mark as sent: PO-20270301-1")
  click_in_place(tab)
  wait(150ms)
  click_in_place(tab)
  expect record(tab) == ["PO-20270301-1"] and total(tab) == "$633.05"

  wait(1s)
  click_in_place(tab)
  expect record(tab) == ["PO-20270301-1", "PO-20270301-2"] and total(tab) == "$321.75"
  tab.click("Undo")
  expect total(tab) == "$633.05"
}
