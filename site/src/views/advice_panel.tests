import json
import random
import test_tabs { css, open_tab, wait }
import ../pages {
  change_unheard, move_by_menu, open_office, open_sheet, overtaken, saved_sheet, shown, total,
}
import ../rules/catalog { Catalog, Item, ItemId, Money, Offer, Supplier, SupplierId, Terms }
import ../rules/fixtures {
  acme, brook, coffee, ink, item_of, paper, pens, placed, small_catalog, steep_catalog, tape, toner,
  toner_catalog, unsplit_sheet,
}
import ../rules/model
import ../rules/moves { Plan }
import ../rules/offices { Office, draw_catalog, small_office }
import ../rules/worksheet { Worksheet }

with test_tabs

test "after a move by hand, a suggestion saves just what it says" {
  tab = open_office()
  expect tab.is_visible("This is the cheapest split that meets every minimum.")
  move_by_menu(tab, "Pens", "Brook")
  expect total(tab) == "$101.00" and tab.count(css(".verdict")) == 0
  expect shown(tab, ".suggestion p") == ["Move “Paper” to Brook."]
  tab.click("Save $3.00")
  expect total(tab) == "$98.00"
  expect tab.is_visible("This is the cheapest split that meets every minimum and keeps your pins.")
}

test "the page says what the pins cost, and takes them out" {
  tab = open_office()
  move_by_menu(tab, "Pens", "Brook")
  expect shown(tab, ".pins p")
    == ["You've pinned 1 line. With no pins, the total would be $8.00 less."]
  tab.click("Unpin all")
  expect total(tab) == "$93.00" and tab.count(css(".pins")) == 0
}

test "a fix that costs more says so, and isn't offered as a suggestion" {
  var catalog = small_catalog()
  catalog.suppliers[acme].terms.delivery = 0
  catalog.suppliers[brook].terms.minimum = 35
  tab = open_office(catalog)
  move_by_menu(tab, "Pens", "Acme")
  expect total(tab) == "$93.00" and tab.count(css(".suggestion")) == 0
  expect shown(tab, ".short p, .repair p")
    == ["Brook is $1.00 under the minimum.", "Move “Paper” to Brook. That's $7.00 more overall."]
  tab.click("Fix the shortfall")
  expect total(tab) == "$100.00" and shown(tab, ".order .badge") == ["Ready", "Ready"]
}

test "a fix says so if it would take a ready order under its minimum" {
  var catalog = small_catalog()
  catalog.suppliers[acme].terms.minimum = 40
  catalog.suppliers[brook].terms.minimum = 60
  catalog.items[pens] = item_of("Pens", 10, [(brook, 10, 6)])
  catalog.items[tape].needed = 1
  var sheet = unsplit_sheet(catalog)
  sheet.plan.placement = placed([paper, tape], [pens, coffee])
  expect shown(open_sheet(sheet), ".repair p") == [
    "Move “Paper” to Brook. That's $17.00 more overall. Acme would then be $31.00 under the minimum.",
  ]
}

test "each shortfall that's left after a fix was named in its offer, and no other was" {
  set_time_limit(120s)
  tab = open_office()
  var whole = 0, partial = 0
  for seed in 0..400 {
    Office { catalog, plan } = small_office(seed)
    placement = model.allowed_placements(catalog, plan)[0]
    sheet = Worksheet { catalog, plan: Plan { ..plan, placement }, last_id: 100 }
    repair = advise(catalog, sheet.plan).repair else continue

    // Most fixes meet every minimum, and a few of those will do.
    is_whole = model.rank(catalog, repair.placement).0 == 0
    if is_whole and whole == 3 { continue }
    if is_whole { whole += 1 } else { partial += 1 }
    tab.store(:unsent, "worksheet", json.encode(sheet))
    wait(1s)

    foretold = shown(tab, ".repair strong").map(it => it.replace("would then be", "is"))
    tab.click("Fix the shortfall")
    expect shown(tab, ".short strong") == foretold
  }

  expect whole == 3 and partial >= 5
}

test "a fix is priced again when another tab pins the line that it would move" {
  var catalog = small_catalog()
  catalog.suppliers[acme].terms.delivery = 0
  catalog.suppliers[brook].terms.minimum = 35
  var sheet = unsplit_sheet(catalog)
  sheet.plan.placement = placed([paper, pens], [coffee])
  tab = open_sheet(sheet)
  expect shown(tab, ".suggestion p") == ["Move “Pens” to Brook."] and tab.count(css(".repair")) == 0

  other = open_tab("/")
  other.click("Pin Pens")
  expect shown(tab, ".repair p") == ["Move “Paper” to Brook. That's $7.00 more overall."]
  tab.click("Fix the shortfall")
  expect total(other) == "$100.00" and other.attribute("Pin Pens", "aria-pressed") == "true"
}

test "when no move can meet a minimum, the page says what else to do" {
  var catalog = small_catalog()
  catalog.suppliers[brook].terms.minimum = 95
  expect shown(open_office(catalog), ".advice p") == [
    "Brook is $61.00 under the minimum. Order more of something that they stock, or set its lines aside.",
  ]
}

const order_more = "You'd have to order more there before sending."

test "a $400 toner that closes a $1 shortfall can be moved, in one step that pins it" {
  tab = open_office(toner_catalog())
  expect total(tab) == "$499.00" and shown(tab, ".order.tint-1 .name") == ["Coffee", "Toner"]
  expect tab.count(css(".suggestion")) == 0
  expect shown(tab, ".tradeoff p")
    == ["Move “Toner” to Acme. That saves $355.00, but leaves Brook $1.00 short. {order_more}"]

  tab.click("Leave it short")
  expect total(tab) == "$144.00" and tab.count(css(".tradeoff")) == 0
  expect saved_sheet(tab).plan.pinned == Set.of([toner])
  expect saved_sheet(tab).catalog == toner_catalog()
  expect shown(tab, ".short strong") == ["Brook is $1.00 under the minimum."]
  expect shown(tab, ".order .badge").map(badge => badge == "Ready") == [true, false]

  tab.click("Undo")
  expect total(tab) == "$499.00" and saved_sheet(tab).plan.pinned.is_empty()
  tab.click("Redo")
  tab.click("Supply list")
  tab.type("Coffee needed", "2")
  tab.click("Split")
  expect total(tab) == "$243.00" and shown(tab, ".order .badge") == ["Ready", "Ready"]
}

test "there's no offer if the cost to send would be the same" {
  tab = open_office(toner_catalog(at_brook: 46))
  expect total(tab) == "$145.00" and tab.count(css(".tradeoff")) == 0
}

test "there's an offer if the cost to send would be a cent less" {
  expect shown(open_office(toner_catalog(at_brook: 46.01)), ".tradeoff strong")
    == ["That saves $1.01, but leaves Brook $1.00 short."]
}

test "an offer may move two lines, but not one that's pinned" {
  tab = open_office(steep_catalog([
    (paper, item_of("Paper", 1, [(acme, 1, 70), (brook, 1, 45)])),
    (ink, item_of("Ink", 1, [(acme, 1, 75), (brook, 1, 50)])),
  ]))

  expect total(tab) == "$145.00" and shown(tab, ".order.tint-0 .name") == ["Paper", "Ink"]
  expect shown(tab, ".tradeoff p") == [
    "Move “Paper” and “Ink” to Brook. That saves $50.00, but leaves Brook $5.00 short. {order_more}",
  ]

  tab.click("Pin Paper")
  expect tab.count(css(".tradeoff")) == 0
}

test "an offer may add a line to an order that's short already" {
  var catalog = steep_catalog([
    (coffee, item_of("Coffee", 1, [(brook, 1, 78)])),
    (paper, item_of("Paper", 1, [(acme, 1, 40), (brook, 1, 20)])),
  ])

  catalog.suppliers[acme].terms.delivery = 15
  catalog.suppliers[brook].terms.delivery = 6
  tab = open_office(catalog)
  expect total(tab) == "$139.00"
    and shown(tab, ".short strong") == ["Brook is $22.00 under the minimum."]
  expect shown(tab, ".tradeoff p")
    == ["Move “Paper” to Brook. That saves $35.00, but leaves Brook $2.00 short. {order_more}"]
}

test "an offer names each order that would be short, even one that it doesn't change" {
  var catalog = toner_catalog()
  cove = SupplierId(3)
  catalog.suppliers[cove] = Supplier { name: "Cove", terms: Terms { minimum: 20 } }
  catalog.items[ink] = item_of("Ink", 1, [(cove, 1, 12)])
  expect shown(open_office(catalog), ".tradeoff strong")
    == ["That saves $355.00, but leaves Brook $1.00 short and Cove $8.00 short."]
}

test "an offer whose shortfall has changed in another tab is refused, and is made afresh" {
  tab = open_office(toner_catalog())
  change_unheard(tab, other => other.catalog.suppliers[brook].terms.minimum = 120)
  tab.click("Leave it short")
  expect tab.is_visible(overtaken)
  expect total(tab) == "$499.00" and saved_sheet(tab).plan.pinned.is_empty()
  expect shown(tab, ".tradeoff strong") == ["That saves $355.00, but leaves Brook $21.00 short."]
}

// Eight suppliers stock all of 300 items at much the same prices.
fn crowded_catalog() -> Catalog {
  var catalog = Catalog {}, numbers = random.new(1)
  for id in 0..8 {
    terms = Terms { minimum: 300, delivery: 20, free_from: 1300 }
    catalog.suppliers[SupplierId(id)] = Supplier { name: "Supplier {id}", terms }
  }

  for id in 0..300 {
    usual_cents = 300 + numbers.below(5000)
    var item = Item { name: "Item {id}", needed: 1 }
    for supplier in 0..8 {
      case_price = Money.units(usual_cents + numbers.below(200))
      item.offers[SupplierId(supplier)] = Offer { case_size: 1, case_price }
    }

    catalog.items[ItemId(id)] = item
  }

  catalog
}

test "a list that's too large to search in full is all placed, and isn't called the cheapest" {
  set_time_limit(120s)
  tab = open_office(crowded_catalog())
  expect tab.count(css(".order .line")) == 300
  expect not tab.is_visible("This is the cheapest split that meets every minimum.")
  expect tab.count(css(".suggestion")) > 0 or tab.has_text(css(".verdict"), "too many to try")
}

test "when the search stops with an order under its minimum, the page says that it stopped" {
  set_time_limit(120s)
  var numbers = random.new(2)
  tab = open_office(draw_catalog(edit numbers, 8, 30))
  expect tab.count(css(".short")) == 1
  expect tab.has_text(
    css(".short"),
    "There were too many splits to try them all, so another may meet it.",
  )
}

test "when the search stops, a split isn't called the cheapest beside an offer that's cheaper" {
  set_time_limit(120s)
  var catalog = crowded_catalog()
  catalog.suppliers[SupplierId(7)].terms = Terms { minimum: 100 }
  for _, edit item in catalog.items { item.offers.swap_remove(SupplierId(7)) }
  catalog.items[ItemId(300)] = item_of("Coffee", 1, [(SupplierId(7), 1, 99)])
  catalog.items[ItemId(301)] =
    item_of("Toner", 1, [(SupplierId(0), 1, 45), (SupplierId(7), 1, 400)])
  tab = open_office(catalog)
  expect tab.has_text(css(".tradeoff"), "but leaves Supplier 7 $1.00 short.")
  expect shown(tab, ".verdict strong")
    == ["No cheaper split was found that meets every minimum. There were too many to try them all."]
}
