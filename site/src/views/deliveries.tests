import test_tabs { BrowserTab, open_tab }
import ../pages {
  cancel_order, change_unheard, enter_needed, listed_orders, needs, on_screen, open_after_sending,
  saved_sheet, shown, total,
}
import ../rules/fixtures { came }

with test_tabs

fn start_receiving(tab: BrowserTab, cases_of_paper: Str) {
  tab.click("Sent orders")
  tab.click("Receive W-1")
  tab.type("Cases of Paper that came", cases_of_paper)
}

test "a late request goes on a new order, whose number isn't used again once it's cancelled" {
  set_time_limit(120s)
  tab = open_after_sending()
  enter_needed(tab, "Paper", "4")
  expect total(tab) == "$65.00"
    and on_screen(tab, "Purchase orders", ".reference") == ["W-1-2", "W-2"]
  expect shown(tab, ".tint-0 dd") == ["$15.00", "$10.00", "$25.00"]
  tab.click("Mark as sent: W-1-2")
  expect listed_orders(tab) == ["W-1-2", "$25.00", "Awaited", "W-1", "$53.00", "Awaited"]
  expect on_screen(tab, "Supply list", ".on-order") == ["20 on order", "12 on order"]

  cancel_order(tab, "W-1-2")
  expect tab.is_visible("Cancelled W-1-2. Back on the list: Paper (4 reams).")
  expect listed_orders(tab) == ["W-1-2", "$25.00", "Cancelled", "W-1", "$53.00", "Awaited"]
    and shown(tab, ".short-line") == []
  expect needs(tab) == ["4", "", "2"] and shown(tab, ".on-order") == ["15 on order", "12 on order"]
  expect on_screen(tab, "Purchase orders", ".reference") == ["W-1-3", "W-2"]
  tab.click("Undo")
  expect listed_orders(tab) == ["W-1-2", "$25.00", "Awaited", "W-1", "$53.00", "Awaited"]
    and total(tab) == "$40.00"
}

test "a short delivery adds what it lacks to what's needed now" {
  set_time_limit(120s)
  tab = open_after_sending()
  start_receiving(tab, "2")
  expect tab.value("Cases of Pens that came") == "1"
  tab.click("Save")
  expect tab.is_visible("Received W-1. Back on the list: Paper (2 reams).")
  expect shown(tab, ".short-line") == ["Paper: 2 of 3 cases came"]
  expect listed_orders(tab) == ["W-1", "$53.00", "Received short"]
    and not tab.is_visible("Receive W-1")
  tab.click("Open W-1")
  expect shown(tab, ".paper td:nth-child(3)") == ["3", "1"]
  expect shown(tab, ".paper dd") == ["$53.00", "Free", "$53.00"]
  expect needs(tab) == ["2", "", "2"] and shown(tab, ".on-order") == [] and total(tab) == "$65.00"

  tab.click("Undo")
  enter_needed(tab, "Paper", "4")
  start_receiving(tab, "2")
  tab.click("Save")
  expect needs(tab) == ["6", "", "2"] and total(tab) == "$66.00"
  expect shown(tab, ".chosen.tint-1 small") == ["$26.00 for 10", "$17.00 each"]
}

test "a count that isn't from 0 to the number ordered is refused" {
  tab = open_after_sending()
  before = saved_sheet(tab)
  typed = each("4", "", "-1", "1.5")
  start_receiving(tab, typed)
  tab.click("Save")
  expect saved_sheet(tab) == before and tab.value("Cases of Paper that came") == typed
  if typed is "4" | "" {
    expect tab.is_visible("Paper: enter a number of cases from 0 to 3.")
  }
}

test "cancelling asks first, and an open order can be closed from its copy" {
  tab = open_after_sending()
  tab.click("Sent orders")
  tab.click("Open W-1")
  tab.click("Cancel order W-1")
  tab.click("Keep it")
  expect tab.is_disabled("Undo")
  tab.click("Receive W-1")
  tab.press("1")
  expect tab.value("Cases of Paper that came") == "1"
  tab.type("Cases of Pens that came", "0")
  tab.click("Save")
  expect shown(tab, ".short-line") == ["Paper: 1 of 3 cases came", "Pens: 0 of 1 case came"]
}

test "an awaited item is held until its order is closed, which can't take a Needed past the limit" {
  set_time_limit(120s)
  tab = open_after_sending()
  tab.click("Supply list")
  tab.click("Remove Paper")
  expect tab.is_visible("Paper is still awaited on W-1, so it can't be removed.")
  tab.click("Edit Paper")
  tab.type("Counted in", "sheets")
  tab.click("Save")
  expect tab.is_visible("Paper is still awaited on W-1, so its unit can't be changed.")
  tab.click("Cancel")

  enter_needed(tab, "Pens", "100,000")
  cancel_order(tab, "W-1")
  expect tab.is_visible("Nothing was done, since Pens would need more than 100,000.")
  expect needs(tab) == ["", "100000", "2"]

  tab.click("Sent orders")
  tab.click("Receive W-1")
  tab.click("Save")
  expect tab.is_visible("Received W-1. Nothing went back on the list.")
  expect listed_orders(tab) == ["W-1", "$53.00", "Received"] and needs(tab) == ["", "100000", "2"]
  tab.click("Remove Paper")
  expect not tab.is_visible("Edit Paper") and tab.is_visible("Edit Pens")
  tab.click("Sent orders")
  tab.click("Open W-1")
  expect shown(tab, ".paper td")[..2] == ["Paper", "5 reams"]
}

const closed_elsewhere = "Nothing was done, since another tab has already closed W-1."

test "two tabs can't both receive an order" {
  first = open_after_sending()
  second = open_tab("/")
  start_receiving(first, "0")
  start_receiving(second, "0")
  first.click("Save")
  expect needs(first) == ["12", "", "2"]
  second.click("Save")
  expect second.is_visible(closed_elsewhere)
  second.click("Cancel")
  expect needs(second) == ["12", "", "2"] and needs(first) == ["12", "", "2"]
}

test "nor can a tab close an order before it has heard that another did" {
  tab = open_after_sending()
  w_1 = copy saved_sheet(tab).sent.orders["W-1"].printout
  change_unheard(tab, other => _ = close(edit other, w_1, came(0, 1)))
  closed = saved_sheet(tab)
  if each(false, true) {
    cancel_order(tab, "W-1")
  } else {
    start_receiving(tab, "0")
    tab.click("Save")
  }

  expect tab.is_visible(closed_elsewhere) and saved_sheet(tab) == closed
  expect total(tab) == "$92.00"
}
