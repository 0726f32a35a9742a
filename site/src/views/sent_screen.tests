import test_tabs { css, wait }
import ../pages {
  cancel_order, enter_needed, listed_orders, needs, on_screen, open_after_sending, open_sheet,
  shown, total,
}
import ../rules/fixtures { acme, came, paper, send, w_office }
import ../rules/sending { close }

with test_tabs

test "the switch for notes hides a sent order's, and shows them if they were hidden when it went" {
  var sheet = w_office()
  sheet.letterhead.shows_notes = false
  send(edit sheet, acme)
  tab = open_sheet(sheet)
  tab.click("Sent orders")
  tab.click("Open W-1")
  expect shown(tab, ".note") == []
  tab.click("Notes on dearer items")
  expect shown(tab, ".note strong") == ["Saves $8.00 overall."]
  tab.click("All sent orders")
  expect tab.is_visible("Open W-1")
}

test "a sent order prints on its own date, with no controls, and as cancelled if it was" {
  var sheet = w_office()
  send(edit sheet, acme)
  is_cancelled = each(false, true)
  w_1 = copy sheet.sent.orders["W-1"].printout
  _ = close(edit sheet, w_1, if is_cancelled { :cancelled } else { came(2, 1) })

  tab = open_sheet(sheet)
  wait(48h)
  tab.click("Sent orders")
  tab.click("Open W-1")
  expect tab.is_visible(css(".progress")) and tab.is_visible("All sent orders")
  tab.click("Print or save as PDF")
  tab.set_printing(true)
  expect not tab.is_visible(css(".progress")) and not tab.is_visible("All sent orders")
  expect tab.has_text(css(".paper header"), "March 1, 2027")
  expect shown(tab, ".paper h3")
    == [if is_cancelled { "Cancelled order" } else { "Purchase order" }]
  expect tab.is_visible(css(".paper footer")) == not is_cancelled
}

test "a sent order prints the same after any edits, and its needs go back to the renamed item" {
  set_time_limit(120s)
  tab = open_after_sending()
  tab.click("Sent orders")
  tab.click("Open W-1")
  as_sent = shown(tab, ".paper")

  tab.click("Supply list")
  tab.click("Edit Paper")
  tab.type("Name", "Copy paper")
  tab.type("Case price at Acme", "99")
  tab.click("Save")
  tab.click("Purchase orders")
  tab.type("Your company", "Lark Ltd")
  tab.type("Currency", "EUR")
  tab.click("Suppliers")
  tab.click("Remove Acme")

  expect on_screen(tab, "Sent orders", ".record td")[..4]
    == ["W-1", "Acme", "Mar 1, 2027", "$53.00"]
  tab.click("Open W-1")
  expect shown(tab, ".paper") == as_sent and shown(tab, ".party strong") == ["Acme", "Wren & Co"]
  expect shown(tab, ".paper td")[..5] == ["Paper", "5 reams", "3", "$15.00", "$45.00"]
  expect shown(tab, ".paper dd") == ["$53.00", "Free", "$53.00"]
  expect shown(tab, ".note")
    == ["Saves $8.00 overall. $2.00 dearer than at Brook, but it keeps this delivery free."]

  cancel_order(tab, "W-1")
  expect tab.is_visible(
    "Cancelled W-1. Back on the list: Copy paper (12 reams) and Pens (10 pens)."
  )
  expect on_screen(tab, "Supply list", ".chosen .line-cost") == ["€52.00", "€6.00", "€34.00"]
  expect tab.value("Copy paper needed") == "12" and tab.value("Pens needed") == "10"
  expect total(tab) == "€98.00"
}

test "with 400 orders on record, quantities are typed and the latest order is listed first" {
  set_time_limit(120s)
  var sheet = w_office()
  for _ in 0..400 {
    sheet.set_needed(paper, 12)
    sheet.move_by_hand(paper, acme)
    send(edit sheet, acme)
  }

  tab = open_sheet(sheet)
  for needed in ["3", "4", "5"] { enter_needed(tab, "Paper", needed) }
  expect shown(tab, ".on-order") == ["6,000 on order", "12 on order"]
  expect listed_orders(tab)[..6] == ["W-1-400", "$55.00", "Awaited", "W-1-399", "$55.00", "Awaited"]
}

test "the record, its forms and its tab fit a phone" {
  tab = open_after_sending()
  tab.resize(360, 740)
  expect not tab.overflows_horizontally(css(".screens"))
  for label in ["Supply list", "Sent orders", "Open W-1", "Receive W-1"] {
    tab.click(label)
    expect not tab.overflows_horizontally(css("html"))
  }
}

test "clicking and typing at random breaks nothing once an order has been sent" {
  set_time_limit(120s)
  tab = open_after_sending()
  tab.click("Sent orders")
  tab.run_random_steps(60)
}
