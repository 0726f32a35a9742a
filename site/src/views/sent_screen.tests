import test_tabs { BrowserTab, css, wait }
import ../pages { open_after_sending, open_sheet, shown, total }
import ../rules/fixtures { acme, came, send, w_office }
import ../rules/sending { close }
import ../rules/worksheet { Worksheet }

with test_tabs

fn on_screen(tab: BrowserTab, screen: Str, selector: Str) -> List<Text> {
  tab.click(screen)
  shown(tab, selector)
}

fn set_needed(tab: BrowserTab, item: Str, needed: Str) {
  tab.click("Supply list")
  tab.type("{item} needed", needed)
  tab.press("enter")
}

fn needs(tab: BrowserTab) -> List<Text> {
  tab.click("Supply list")
  ["Paper", "Pens", "Coffee"].map(item => tab.value("{item} needed"))
}

fn record(tab: BrowserTab) -> List<Text> {
  on_screen(tab, "Sent orders", ".record td .link, .record .badge")
}

test "a marked order goes on record and off the list, as one step that outlasts a reload" {
  tab = open_sheet(w_office())
  tab.click("Purchase orders")
  tab.click("Mark as sent: W-1")
  expect total(tab) == "$40.00" and shown(tab, ".reference") == ["W-2"]
  expect on_screen(tab, "Sent orders", ".record td")[..5]
    == ["W-1", "Acme", "Mar 1, 2027", "$53.00", "Awaited"]
  tab.click("Open W-1")
  expect shown(tab, ".paper td")[..5] == ["Paper", "5 reams", "3", "$15.00", "$45.00"]
  expect needs(tab) == ["", "", "2"] and shown(tab, ".on-order") == ["15 on order", "12 on order"]

  tab.click("Undo")
  expect total(tab) == "$93.00" and record(tab) == []
  expect tab.has_text(css(".record"), "There are no sent orders yet.")
  expect on_screen(tab, "Purchase orders", ".reference") == ["W-1", "W-2"]
  tab.click("Redo")
  tab.reload()
  expect record(tab) == ["W-1", "Awaited"]
}

test "a draft can't be marked, and clearing the quantities leaves the record alone" {
  tab = open_after_sending()
  expect on_screen(tab, "Purchase orders", ".paper button") == ["Mark as sent"]
  set_needed(tab, "Coffee", "1")
  expect on_screen(tab, "Purchase orders", ".paper button") == []
  expect shown(tab, ".not-ready") == ["Not ready to send: $13.00 under the minimum of $30.00."]

  tab.click("Supply list")
  tab.click("Clear quantities")
  expect shown(tab, ".on-order") == ["15 on order", "12 on order"]
  expect record(tab) == ["W-1", "Awaited"]
}

test "the switch for notes hides a sent order's, and shows them if they were hidden when it went" {
  var sheet = w_office()
  sheet.letterhead.shows_notes = false
  send(edit sheet, acme)
  tab = open_sheet(sheet)
  tab.click("Sent orders")
  tab.click("Open W-1")
  expect shown(tab, ".note") == []
  tab.click("Notes on dearer items")
  expect shown(tab, ".note strong") == ["Saves $8.00 overall."]
  tab.click("All sent orders")
  expect tab.is_visible("Open W-1")
}

test "a sent order prints on its own date, with no controls, and as cancelled if it was" {
  var sheet = w_office()
  send(edit sheet, acme)
  is_cancelled = each(false, true)
  w_1 = copy sheet.sent.orders["W-1"].printout
  _ = close(edit sheet, w_1, if is_cancelled { :cancelled } else { came(2, 1) })

  tab = open_sheet(sheet)
  wait(48h)
  tab.click("Sent orders")
  tab.click("Open W-1")
  expect tab.is_visible(css(".progress")) and tab.is_visible("All sent orders")
  tab.click("Print or save as PDF")
  tab.set_printing(true)
  expect not tab.is_visible(css(".progress")) and not tab.is_visible("All sent orders")
  expect tab.has_text(css(".paper header"), "March 1, 2027")
  expect shown(tab, ".paper h3")
    == [if is_cancelled { "Cancelled order" } else { "Purchase order" }]
  expect tab.is_visible(css(".paper footer")) == not is_cancelled
}
