import test_tabs { BrowserTab, css, open_tab, wait }
import ../pages {
  accept_marking, cancel_order, change_unheard, enter_needed, listed_orders, needs, on_screen,
  open_after_sending, open_at, open_sheet, overtaken, saved_numbers, saved_sheet, shown, total,
}
import ../rules/example { example }
import ../rules/fixtures { brook, coffee, pens, readme_office, w_office }

with test_tabs

test "a marked order goes on record and off the list, as one step that outlasts a reload" {
  tab = open_sheet(w_office())
  tab.click("Purchase orders")
  tab.click("Mark as sent: W-1")
  expect total(tab) == "$40.00" and shown(tab, ".reference") == ["W-2"]
  expect on_screen(tab, "Sent orders", ".record td")[..5]
    == ["W-1", "Acme", "Mar 1, 2027", "$53.00", "Awaited"]
  tab.click("Open W-1")
  expect shown(tab, ".paper td")[..5] == ["Paper", "5 reams", "3", "$15.00", "$45.00"]
  expect needs(tab) == ["", "", "2"] and shown(tab, ".on-order") == ["15 on order", "12 on order"]

  tab.click("Undo")
  expect total(tab) == "$93.00" and listed_orders(tab) == []
  expect tab.has_text(css(".record"), "There are no sent orders yet.")
  expect on_screen(tab, "Purchase orders", ".reference") == ["W-1", "W-2"]
  tab.click("Redo")
  tab.reload()
  expect listed_orders(tab) == ["W-1", "$53.00", "Awaited"]
}

test "a draft can't be marked, and clearing the quantities leaves the record alone" {
  tab = open_after_sending()
  expect on_screen(tab, "Purchase orders", ".paper button") == ["Mark as sent"]
  enter_needed(tab, "Coffee", "1")
  expect on_screen(tab, "Purchase orders", ".paper button") == []
  expect shown(tab, ".not-ready") == ["Not ready to send: $13.00 under the minimum of $30.00."]

  tab.click("Supply list")
  tab.click("Clear quantities")
  expect shown(tab, ".on-order") == ["15 on order", "12 on order"]
  expect listed_orders(tab) == ["W-1", "$53.00", "Awaited"]
}

test "an order is recorded with the number and date that it shows, and printing records nothing" {
  tab = open_at("Purchase orders")
  tab.click("Print or save as PDF")
  expect saved_sheet(tab).sent.orders.is_empty()
  wait(24h)
  tab.click("Mark as sent: PO-20270301-2")
  expect saved_sheet(tab).sent.orders.map((number, it) => "{number} {it.printout.date}")
    == ["PO-20270301-2 2027-03-01"]
  expect shown(tab, ".reference") == ["PO-20270301-1"] and total(tab) == "$53.00"
}

test "marking is refused if another tab has changed the list, even on another order" {
  tab = open_at("Purchase orders", w_office())
  change_unheard(tab, other => other.set_needed(coffee, 3))
  tab.click("Mark as sent: W-1")
  expect tab.is_visible(overtaken)
  expect saved_sheet(tab).sent.orders.is_empty() and total(tab) == "$110.00"
}

const mark_these = "Mark these as sent"

const changed =
  "Nothing was marked, since the list has changed. Check the orders against what you printed."

fn question(tab: BrowserTab) -> Text { shown(tab, "dialog h2, dialog p").join(" ") }

// What's printed on the copy of each of the example's orders, from -1 to -4.
fn copies(tab: BrowserTab, selector: Str) -> List<List<Text>> {
  tab.click("Sent orders")
  var printed = List<List<Text>>()
  for position in 1..=4 {
    tab.click("Open PO-20270301-{position}")
    printed.push(shown(tab, selector))
    tab.click("All sent orders")
  }

  printed
}

const example_record: List<Text> = [
  "PO-20270301-4", "$202.40", "Awaited",
  "PO-20270301-3", "$119.35", "Awaited",
  "PO-20270301-2", "$311.30", "Awaited",
  "PO-20270301-1", "$176.75", "Awaited",
]

const example_notes: List<List<Text>> = [
  ["Saves $14.05 overall."],
  ["Saves $20.55 overall."],
  ["Saves $6.50 overall."],
  [],
]

test "all the orders go on record from the top down, and each copy reads as its paper did" {
  set_time_limit(120s)
  tab = open_at("Purchase orders", example())
  printed = ".paper:not(.unplaced) > :not(.buttons)"
  papers = shown(tab, printed)
  tab.click(mark_these)
  expect question(tab) == "Mark 4 orders as sent? The total is $809.80, delivery included."
  tab.click(accept_marking)
  expect tab.is_visible(
    "Marked PO-20270301-1, PO-20270301-2, PO-20270301-3, and PO-20270301-4 as sent. "
      + "They're now under Sent orders."
  )
  expect total(tab) == "$0.00" and tab.is_disabled(mark_these)
  expect listed_orders(tab) == example_record
  expect copies(tab, ".note strong") == example_notes
  expect copies(tab, printed).flat_map(it => it) == papers
}

test "one Undo takes them all back, and their notes are recorded even while switched off" {
  set_time_limit(120s)
  tab = open_at("Purchase orders", example())
  tab.click("Notes on dearer items")
  before = saved_sheet(tab)
  tab.click(mark_these)
  tab.click(accept_marking)
  tab.click("Undo")
  expect total(tab) == "$809.80" and listed_orders(tab) == [] and saved_sheet(tab) == before

  tab.click("Redo")
  tab.reload()
  tab.click("Purchase orders")
  tab.click("Notes on dearer items")
  expect listed_orders(tab) == example_record and copies(tab, ".note strong") == example_notes
}

test "declining changes nothing, and a copy gives its case sizes as its paper did" {
  set_time_limit(120s)
  tab = open_at("Purchase orders", example())
  tab.click(mark_these)
  if each(false, true) { tab.click("Not yet") } else { tab.press("escape") }
  expect total(tab) == "$809.80" and listed_orders(tab) == [] and tab.is_disabled("Undo")

  tab.click("Purchase orders")
  sizes: List<Text> = ["6 pads", "50 folders", "Each (cartridges)", "16 batteries"]
  expect shown(tab, ".tint-0 td:nth-child(2)") == sizes
  tab.click(mark_these)
  tab.click(accept_marking)
  tab.click("Sent orders")
  tab.click("Open PO-20270301-1")
  expect shown(tab, ".paper td:nth-child(2)") == sizes
}

test "only the order that's chosen for printing is marked, and no other line moves" {
  set_time_limit(120s)
  tab = open_at("Purchase orders", example())
  others = ":is(.tint-0, .tint-1, .tint-2) td:not(:has(.note))"
  lines = shown(tab, others)
  tab.type("Orders to print", "Dune Pantry")
  tab.click(mark_these)
  expect question(tab) == "Mark 1 order as sent? The total is $202.40, delivery included."
  tab.click(accept_marking)
  expect tab.is_visible("Marked PO-20270301-4 as sent. It's now under Sent orders.")
  expect total(tab) == "$607.40" and shown(tab, others) == lines and not lines.is_empty()
  expect listed_orders(tab) == example_record[..3]
}

test "orders that were marked together have new numbers, and each is closed on its own" {
  set_time_limit(120s)
  tab = open_at("Purchase orders", w_office())
  tab.click("Mark as sent: W-1")
  tab.click("Supply list")
  tab.type("Paper needed", "4")
  tab.click("Purchase orders")
  tab.click(mark_these)
  expect question(tab) == "Mark 2 orders as sent? The total is $65.00, delivery included."
  tab.click(accept_marking)
  awaited: List<Text> = ["W-1-2", "$25.00", "Awaited", "W-1", "$53.00", "Awaited"]
  expect listed_orders(tab) == ["W-2", "$40.00", "Awaited"] + awaited
  tab.click("Supply list")
  expect shown(tab, ".on-order") == ["20 on order", "12 on order", "2 on order"]

  cancel_order(tab, "W-2")
  expect listed_orders(tab) == ["W-2", "$40.00", "Cancelled"] + awaited and total(tab) == "$40.00"
  tab.click("Supply list")
  expect tab.value("Coffee needed") == "2"
  tab.click("Purchase orders")
  expect shown(tab, ".reference") == ["W-2-2"]
}

test "nothing is marked if a second tab changes the list while the question is open" {
  set_time_limit(120s)
  first = open_at("Purchase orders", w_office())
  first.click(mark_these)
  second = open_tab("/")
  enter_needed(second, "Coffee", "3")
  first.click(accept_marking)
  expect first.is_visible(changed) and shown(first, ".reference") == ["W-2"]
  expect listed_orders(first) == [] and total(first) == "$109.00"
}

test "two tabs that are both asking can't both mark the orders" {
  first = open_at("Purchase orders", w_office())
  second = open_tab("/")
  second.click("Purchase orders")
  for tab in [first, second] { tab.click(mark_these) }
  for tab in [first, second] { tab.click(accept_marking) }
  expect second.is_visible(changed) and saved_numbers(second) == ["W-1", "W-2"]
}

test "a change that this tab hasn't heard of refuses it, even if only a note would differ" {
  tab = open_at("Purchase orders", w_office())
  is_asking = each(false, true)
  if is_asking { tab.click(mark_these) }
  change_unheard(tab, other => other.catalog.items[pens].offers[brook].case_price = 5)
  before = saved_sheet(tab)
  if is_asking {
    tab.click(accept_marking)
    expect tab.is_visible(changed)
  } else {
    tab.click(mark_these)
    expect tab.is_visible(overtaken)
  }

  expect question(tab) == "" and saved_sheet(tab) == before and tab.is_disabled("Undo")
  expect shown(tab, ".note strong") == ["Saves $7.00 overall."]
}

test "a draft is left out and stays on the list, and drafts alone are nothing to mark" {
  var sheet = w_office()
  sheet.set_needed(coffee, 1)
  tab = open_at("Purchase orders", sheet)
  tab.type("Orders to print", "Brook")
  expect tab.is_disabled(mark_these)
  tab.type("Orders to print", "All of them")
  tab.click(mark_these)
  expect question(tab)
    == "Mark 1 order as sent? The total is $53.00, delivery included. "
      + "That leaves out 1 draft, which can't be marked."
  tab.click(accept_marking)
  expect shown(tab, ".paper h3") == ["Draft order"] and tab.is_disabled(mark_these)
  expect listed_orders(tab) == ["W-1", "$53.00", "Awaited"] and total(tab) == "$23.00"
}

test "the orders keep the date that they showed, even if the day has changed" {
  tab = open_at("Purchase orders", readme_office())
  wait(24h)
  tab.click(mark_these)
  wait(24h)
  tab.click(accept_marking)
  expect saved_sheet(tab).sent.orders.map((number, it) => "{number} {it.printout.date}")
    == ["PO-20270301-1 2027-03-01", "PO-20270301-2 2027-03-01"]
}

test "the keyboard can undo it, though the button that had the focus is now disabled" {
  tab = open_at("Purchase orders", w_office())
  tab.resize(1280, 800)
  expect tab.bounding_box(mark_these).y > tab.bounding_box("Print or save as PDF").y
  tab.click(mark_these)
  tab.click(accept_marking)
  wait(1s)
  tab.press("ctrl+z")
  expect total(tab) == "$93.00" and listed_orders(tab) == []
}

test "in a short window, the button can be reached without scrolling past every order" {
  tab = open_at("Purchase orders", example())
  tab.resize(1366, 600)
  tab.scroll_by(css(".paper.tint-0"), 0.0, 200.0)
  tab.scroll_by("Currency", 0.0, 200.0)
  wait(1s)
  button = tab.bounding_box(mark_these)
  expect button.y + button.height <= 600.0 and tab.bounding_box(css(".paper.tint-1")).y > 0.0
}
