import ./catalog { Offer, Supplier }
import ./fixtures { DrawnCatalog, acme, brook, coffee, paper, pens, placed, small_catalog }
import ./model
import ./offices { Office, small_office }
import ./search

test "dearer pens get a note, and the cheapest lines don't" {
  placement = placed([paper, pens], [coffee])
  expect note_on(small_catalog(), placement, pens)
    == Note { rival: brook, premium: 2, reason: :earns_free_delivery(8) }
  expect note_on(small_catalog(), placement, paper) is none
  expect note_on(small_catalog(), placement, coffee) is none
}

test "a dearer line can save a second delivery" {
  expect note_on(small_catalog(), placed([], [paper, pens, coffee]), paper)
    == Note { rival: acme, premium: 7, reason: :avoids_delivery(3) }
}

test "a dearer line that only breaks even isn't said to save" {
  var catalog = small_catalog()
  catalog.suppliers[acme].terms.delivery = 2
  expect note_on(catalog, placed([paper, pens], [coffee]), pens)?.reason == :no_gain
}

test "a dearer line can be there for either supplier's minimum" {
  var catalog = small_catalog()
  placement = placed([], [paper, pens, coffee])
  catalog.suppliers[acme].terms.delivery = 0
  catalog.suppliers[acme].terms.minimum = 46
  expect note_on(catalog, placement, paper)?.reason == :avoids_minimum
  catalog.suppliers[brook].terms.minimum = 41
  expect note_on(catalog, placement, paper)?.reason == :meets_minimum
}

test "no saving is named while a third supplier would be cheaper overall" {
  var catalog = small_catalog()
  corner_shop = SupplierId(3)
  catalog.suppliers[corner_shop] = Supplier { name: "Corner shop" }
  catalog.items[paper].offers[corner_shop] = Offer { case_size: 12, case_price: 50 }
  expect note_on(catalog, placed([], [paper, pens, coffee]), paper)
    == Note { rival: corner_shop, premium: 2, reason: :no_gain }
}

test "in the best split, every dearer line has a note, and no other does" (drawn: DrawnCatalog) {
  catalog = drawn.catalog()
  placement = search.best_placement(catalog, moves.Plan {}).placement
  for id, supplier in placement {
    offers = catalog.items[id].offers
    is_dearer = offers.any((_, offer) => offer.case_price < offers[supplier].case_price)
    expect (note_on(catalog, placement, id) is not none) == is_dearer
  }
}

test "the reason that a note gives is true" {
  set_time_limit(120s)
  for seed in 0..500 {
    Office { catalog, plan } = small_office(seed)
    for item, supplier in plan.placement {
      note = note_on(catalog, plan.placement, item) else continue
      elsewhere = model.with_line(plan.placement, item, note.rival)
      ours = model.bill(catalog, plan.placement, supplier)
      ours_without = model.bill(catalog, elsewhere, supplier)
      theirs = model.bill(catalog, plan.placement, note.rival)
      theirs_with = model.bill(catalog, elsewhere, note.rival)
      match note.reason {
        :earns_free_delivery(_) => { expect ours.delivery == 0 and ours_without.delivery > 0 }
        :avoids_delivery(_) => {
          expect theirs.lines == 0 and theirs_with.delivery > note.premium
        }
        :meets_minimum => { expect not ours.is_short and ours_without.is_short }
        :avoids_minimum => { expect not ours.is_short and theirs_with.is_short }
        :no_gain => {
          expect ours.is_short or not (ours_without.is_short or theirs_with.is_short)
        }
      }
    }
  }
}
