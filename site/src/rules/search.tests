import ./fixtures { DrawnCatalog, acme, brook, coffee, paper, pens, placed, small_catalog }
import ./orders { split }

test "dearer pens are bought to earn free delivery" {
  expect best_placement(small_catalog(), Plan {})
    == Found { placement: placed([paper, pens], [coffee]), is_certain: true }
}

test "meeting a minimum comes before a lower total" {
  var catalog = small_catalog()
  catalog.suppliers[brook].terms.minimum = 35
  expect best_placement(catalog, Plan {}).placement == placed([], [paper, pens, coffee])
}

test "the other lines are arranged around a pinned one" {
  plan = Plan { placement: placed([], [pens]), pinned: Set.of([pens]) }
  expect best_placement(small_catalog(), plan).placement == placed([], [paper, pens, coffee])
}

test "an item that's pinned to no supplier stays unplaced" {
  plan = Plan { pinned: Set.of([coffee]) }
  expect best_placement(small_catalog(), plan).placement == placed([paper, pens], [])
}

test "a tie moves nothing" {
  var catalog = small_catalog()
  catalog.suppliers[acme].terms.delivery = 2
  placement = each(placed([paper, pens], [coffee]), placed([paper], [pens, coffee]))
  expect best_placement(catalog, Plan { placement }).placement == placement
}

test "a search that's cut short says so, and still places everything" {
  expect best_placement(small_catalog(), Plan {}, budget: 0)
    == Found { placement: placed([paper], [pens, coffee]), is_certain: false }
}

fn every_placement(catalog: Catalog) -> List<Placement> {
  var placements: List<Placement> = [Map()]
  for id, item in catalog.items {
    if item.offers.is_empty() { continue }
    placements =
      placements.flat_map(earlier => item.offers.keys().map(to => moves.moved(earlier, id, to)))
  }

  placements
}

fn rank(catalog: Catalog, placement: Placement) -> (Int, Int, Money) {
  found = split(catalog, placement)
  waiting = found.orders.filter(it => it.status == :under_minimum).sum(it => it.lines.size)
  (found.unplaced.size, waiting, found.total())
}

test "the search does as well as trying every split" (drawn: DrawnCatalog) {
  catalog = drawn.catalog()
  found = best_placement(catalog, Plan {})
  expect found.is_certain
  expect rank(catalog, found.placement)
    == every_placement(catalog).map(it => rank(catalog, it)).min()
}
