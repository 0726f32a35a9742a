import test_tabs { css }
import ../pages { open_office, open_sheet, shown }
import ../rules/catalog { Money, Terms }
import ../rules/fixtures {
  acme, brook, coffee, item_of, paper, pens, placed, small_catalog, unsplit_sheet,
}

with test_tabs

test "the board shows each order's lines and sums, and what's unplaced" {
  tab = open_office()
  expect shown(tab, ".order h2") == ["Acme", "Brook"]
  expect shown(tab, ".order.tint-0 .name") == ["Paper", "Pens"]
  expect shown(tab, ".order .cost") == ["$45.00", "$8.00", "$34.00"]
  expect shown(tab, ".order .detail")
    == ["3 cases of 5 (3 spare)", "1 case of 12 (2 spare)", "2 singles"]
  expect shown(tab, ".order dd") == ["$53.00", "Free", "$53.00", "$34.00", "$6.00", "$40.00"]
  expect shown(tab, ".order .badge") == ["Ready", "Ready"]
  expect shown(tab, ".to-free") == ["$66.00 to free delivery"]
  expect shown(tab, ".unplaced .name, .unplaced .detail") == ["Globe", "No supplier stocks this"]
}

test "the summary compares the total with buying by price alone" {
  tab = open_office()
  expect shown(tab, ".summary p") == [
    "$93.00",
    "$87.00 of goods and $6.00 for delivery",
    "$8.00 less than buying each item where it's cheapest",
    "Not counting 1 unplaced item",
  ]
}

test "the dearer pens have a note" {
  expect shown(open_office(), ".note")
    == ["Saves $8.00 overall. $2.00 dearer than at Brook, but it keeps this delivery free."]
}

test "a note says which delivery or minimum the dearer paper is there for" {
  (acme_terms, brook_minimum, title, reason) = each(
    (Terms { delivery: 10 }, 30, "Saves $3.00 overall.", "it avoids their delivery charge"),
    (Terms { minimum: 46 }, 30, "Here for a minimum.", "an order there would be too small"),
    (Terms {}, 41, "Here for a minimum.", "this order would be too small without it"),
  )
  var sheet = unsplit_sheet()
  sheet.catalog.suppliers[acme].terms = acme_terms
  sheet.catalog.suppliers[brook].terms.minimum = Money.units(brook_minimum * 100)
  sheet.plan.placement = placed([], [paper, pens, coffee])
  expect shown(open_sheet(sheet), ".note") == ["{title} $7.00 dearer than at Acme, but {reason}."]
}

test "a gauge shows the goods against the minimum and the threshold" {
  tab = open_office()
  expect shown(tab, ".tint-1 .marks span") == ["Min. $30.00", "Free from $100.00"]
  expect tab.attribute(css(".tint-1 .fill"), "style") == "width: 34%;"
  expect tab.attribute(css(".tint-1 .fill + .mark"), "style") == "left: 30%;"
}

test "an order that can't reach its minimum isn't ready" {
  var catalog = small_catalog()
  catalog.suppliers[brook].terms.minimum = 95
  expect shown(open_office(catalog), ".order .badge") == ["Ready", "$61.00 under the minimum"]
}

test "the summary says when buying by price alone would miss a minimum" {
  var catalog = small_catalog()
  catalog.suppliers[acme].terms.minimum = 50
  expect shown(open_office(catalog), ".comparison")
    == ["$8.00 less than buying each item where it's cheapest, which would miss a minimum"]
}

test "no saving is shown over buying each item where it's cheapest, if that's what the split does" {
  var catalog = small_catalog()
  catalog.items[paper] = item_of("Paper", 1, [(acme, 1, 15), (brook, 1, 15)])
  tab = open_office(catalog)
  expect shown(tab, ".tint-1 .name") == ["Paper", "Pens", "Coffee"]
  expect shown(tab, ".comparison") == []
}
