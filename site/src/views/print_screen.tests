import test_tabs { css, wait }
import ../pages { move_by_menu, open_at, open_office, open_sheet, shown }
import ../rules/fixtures { acme, brook, coffee, paper, send, small_catalog, split_sheet, w_office }
import ../rules/worksheet { Worksheet }

with test_tabs

test "each purchase order has its own lines and sums, and the unplaced items follow" {
  var catalog = small_catalog()
  catalog.items[paper].offers[acme].code = "A-17"
  tab = open_at("Purchase orders", split_sheet(catalog))
  expect shown(tab, ".party:first-child strong") == ["Acme", "Brook"]
  expect shown(tab, ".tint-0 tr:first-child td") == ["Paper A-17", "5", "3", "$15.00", "$45.00"]
  expect shown(tab, ".tint-1 td") == ["Coffee", "1", "2", "$17.00", "$34.00"]
  expect shown(tab, ".paper dd") == ["$53.00", "Free", "$53.00", "$34.00", "$6.00", "$40.00"]
  expect shown(tab, ".unplaced li") == ["Globe, 1 needed. No supplier stocks this."]
}

test "a case size is printed with its item's unit" {
  var catalog = small_catalog()
  catalog.items[paper].unit = "reams"
  expect shown(open_at("Purchase orders", split_sheet(catalog)), ".tint-0 td:nth-child(2)")
    == ["5 reams", "12"]
}

test "a case size of 1 reads as Each if there's a unit, on a draft or a sent order too" {
  (unit, printed) = each(("bags", "Each (bags)"), ("", "1"))
  var sheet = w_office()
  sheet.catalog.items[coffee].unit = unit
  state = each("ready", "draft", "sent")
  if state == "draft" { sheet.set_needed(coffee, 1) }
  if state == "sent" { send(edit sheet, brook) }

  tab = open_sheet(sheet)
  tab.click(if state == "sent" { "Sent orders" } else { "Purchase orders" })
  if state == "sent" { tab.click("Open W-2") }
  expect shown(tab, ".tint-1 td:nth-child(2)") == [printed]
}

test "a dearer item's note is on its order, unless notes are turned off" {
  tab = open_at("Purchase orders")
  expect shown(tab, ".tint-0 .note")
    == ["Saves $8.00 overall. $2.00 dearer than at Brook, but it keeps this delivery free."]
  tab.click("Notes on dearer items")
  expect tab.count(css(".note")) == 0
}

test "an order under its minimum is only a draft" {
  var catalog = small_catalog()
  catalog.suppliers[brook].terms.minimum = 95
  tab = open_at("Purchase orders", split_sheet(catalog))
  expect shown(tab, ".paper h3") == ["Purchase order", "Draft order", "Unplaced items"]
  expect shown(tab, ".not-ready") == ["Not ready to send: $61.00 under the minimum of $95.00."]
  expect tab.count(css(".paper footer")) == 1
}

test "the letterhead and currency reach the order that's chosen" {
  tab = open_at("Purchase orders")
  tab.type("Your company", "Wren & Co")
  tab.type("Delivery address", "4 Quay Street")
  tab.type("Order numbers begin with", "JAN")
  tab.type("Currency", "GBP")
  tab.type("Orders to print", "Brook")
  expect shown(tab, ".reference") == ["JAN-2"] and tab.count(css(".paper")) == 1
  expect shown(tab, ".party + .party strong, .party + .party span")
    == ["Wren & Co", "4 Quay Street"]
  expect shown(tab, ".paper dd") == ["£34.00", "£6.00", "£40.00"]
}

test "a printout has the orders and none of the controls" {
  tab = open_at("Purchase orders")
  expect tab.is_visible("Print or save as PDF") and tab.is_visible("Supply list")
  expect tab.is_visible("Mark as sent: PO-20270301-1")
  tab.set_printing(true)
  expect not tab.is_visible("Print or save as PDF") and not tab.is_visible("Supply list")
  expect not tab.is_visible("Mark as sent: PO-20270301-1")
  expect shown(tab, ".paper h3").size == 3
}

test "with nothing needed, there's nothing to print" {
  tab = open_at("Purchase orders", Worksheet {})
  expect tab.is_disabled("Print or save as PDF") and tab.count(css(".paper")) == 0
}

test "an order is dated the day that it's printed" {
  tab = open_at("Purchase orders")
  expect shown(tab, ".reference") == ["PO-20270301-1", "PO-20270301-2"]
  wait(24h)
  tab.click("Print or save as PDF")
  expect shown(tab, ".reference") == ["PO-20270302-1", "PO-20270302-2"]
}

test "a dearer line that saves nothing is pointed out on the board, and not on its order" {
  tab = open_office()
  move_by_menu(tab, "Paper", "Brook")
  expect shown(tab, ".tint-1 .note") == ["Saves nothing here. $7.00 dearer than at Acme."]
  tab.click("Purchase orders")
  expect tab.count(css(".note")) == 0
}
