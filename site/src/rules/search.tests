import random
import ./catalog { SupplierId }
import ./fixtures { DrawnCatalog, acme, brook, coffee, paper, pens, placed, small_catalog }
import ./model
import ./offices { Office, draw_catalog, small_office }
import ./orders { split }

test "dearer pens are bought to earn free delivery" {
  expect best_placement(small_catalog(), Plan {})
    == Found { placement: placed([paper, pens], [coffee]), is_certain: true }
}

test "meeting a minimum comes before a lower total" {
  var catalog = small_catalog()
  catalog.suppliers[brook].terms.minimum = 35
  expect best_placement(catalog, Plan {}).placement == placed([], [paper, pens, coffee])
}

test "the other lines are arranged around a pinned one" {
  plan = Plan { placement: placed([], [pens]), pinned: Set.of([pens]) }
  expect best_placement(small_catalog(), plan).placement == placed([], [paper, pens, coffee])
}

test "an item that's pinned to no supplier stays unplaced" {
  plan = Plan { pinned: Set.of([coffee]) }
  expect best_placement(small_catalog(), plan).placement == placed([paper, pens], [])
}

test "a tie moves nothing" {
  var catalog = small_catalog()
  catalog.suppliers[acme].terms.delivery = 2
  placement = each(placed([paper, pens], [coffee]), placed([paper], [pens, coffee]))
  expect best_placement(catalog, Plan { placement }).placement == placement
}

test "a search that's cut short says so, and still places everything" {
  expect best_placement(small_catalog(), Plan {}, budget: 0)
    == Found { placement: placed([paper], [pens, coffee]), is_certain: false }
}

fn every_placement(catalog: Catalog) -> List<Placement> {
  var placements: List<Placement> = [Map()]
  for id, item in catalog.items {
    if item.offers.is_empty() { continue }
    placements =
      placements.flat_map(earlier => item.offers.keys().map(to => moves.moved(earlier, id, to)))
  }

  placements
}

fn rank(catalog: Catalog, placement: Placement) -> (Int, Int, Money) {
  found = split(catalog, placement)
  waiting = found.orders.filter(it => it.status == :under_minimum).sum(it => it.lines.size)
  (found.unplaced.size, waiting, found.total())
}

test "the search does as well as trying every split" (drawn: DrawnCatalog) {
  catalog = drawn.catalog()
  found = best_placement(catalog, Plan {})
  expect found.is_certain
  expect rank(catalog, found.placement)
    == every_placement(catalog).map(it => rank(catalog, it)).min()
}

fn expect_best(office: Office) {
  Office { catalog, plan } = office
  allowed = model.allowed_placements(catalog, plan)
  found = best_placement(catalog, plan)
  expect found.is_certain and allowed.has(found.placement)
  expect model.rank(catalog, found.placement) == allowed.map(it => model.rank(catalog, it)).min()
}

test "with cases, cents, pins and an earlier placement, no split is better" (seed: Int) {
  expect_best(small_office(seed))
}

// A slip in a bound spoils few offices, so it takes many to find one.
test "no split is better in any of two thousand offices" {
  set_time_limit(120s)
  for seed in 0..2000 { expect_best(small_office(seed)) }
}

test "any of the best splits is left as it is, and the next best is bettered" {
  set_time_limit(120s)
  for seed in 0..2000 {
    Office { catalog, plan } = small_office(seed)
    ranked = model.allowed_placements(catalog, plan)
      .map(it => (model.rank(catalog, it), it))
      .sorted_by(it => it.0)
    best = ranked[0].0
    for (standing, placement) in ranked {
      found = best_placement(catalog, Plan { ..plan, placement }).placement
      expect model.rank(catalog, found) == best
      if standing != best { break }
      expect found == placement
    }
  }
}

test "a search that's cut short does no harm, and is certain only of the best" {
  set_time_limit(120s)
  var cut_short = 0
  for seed in 0..500 {
    Office { catalog, plan } = small_office(seed)
    allowed = model.allowed_placements(catalog, plan)
    ranks = allowed.map(it => model.rank(catalog, it))
    start = seed % allowed.size
    found = best_placement(catalog, Plan { ..plan, placement: allowed[start] }, budget: seed % 100)
    reached = model.rank(catalog, found.placement)
    expect allowed.has(found.placement) and reached <= ranks[start]
    if found.is_certain { expect reached == ranks.min() } else { cut_short += 1 }
  }

  expect cut_short > 100
}

// There are too many splits to try, so this looks for a better one nearby, and from the other end.
test "thirty items and four suppliers are searched to the end, and then can't be bettered" {
  set_time_limit(120s)
  for seed in 0..40 {
    var numbers = random.new(seed)
    catalog = draw_catalog(edit numbers, 4, 30)
    found = best_placement(catalog, Plan {})
    expect found.is_certain

    best = model.rank(catalog, found.placement)
    for id, item in catalog.items {
      for to, _ in item.offers {
        expect best <= model.rank(catalog, model.with_line(found.placement, id, to))
      }
    }

    backward = Catalog {
      suppliers: Map.of(catalog.suppliers.keys().reversed(), id => (id, catalog.suppliers[id])),
      items: Map.of(catalog.items.keys().reversed(), id => (id, catalog.items[id])),
    }

    expect best <= model.rank(catalog, best_placement(backward, Plan {}).placement)
  }
}

test "with eight suppliers, a search that's cut short leaves no more lines waiting than two would" {
  set_time_limit(120s)
  var cut_short = 0
  for seed in 0..20 {
    var numbers = random.new(seed)
    catalog = draw_catalog(edit numbers, 8, 30)
    found = best_placement(catalog, Plan {})
    if not found.is_certain { cut_short += 1 }
    (waiting, _) = model.rank(catalog, found.placement)
    for first, _ in catalog.suppliers {
      for second, _ in catalog.suppliers {
        expect waiting <= model.rank(catalog, mostly_from(catalog, [first, second])).0
      }
    }
  }

  expect cut_short >= 4
}

fn mostly_from(catalog: Catalog, favorites: [SupplierId]) -> Placement {
  var placement: Placement = Map()
  for id, item in catalog.items {
    placement[id] =
      (favorites + item.offers.keys()).first_where(it => item.offers.has(it)) else continue
  }

  placement
}

test "thirty items meet four steep minimums, though there's little to spare" {
  var numbers = random.new(23)
  catalog = draw_catalog(edit numbers, 4, 30)
  expect model.rank(catalog, best_placement(catalog, Plan {}).placement) == (0, 1852.86)
}

// Each minimum is nine tenths of what one drawn split buys there, so they can all be met.
test "if some split of thirty items meets four minimums, then no line is left waiting" {
  set_time_limit(120s)
  var missed = List<Int>()
  for seed in 0..60 {
    var numbers = random.new(seed), known: Placement = Map()
    var catalog = draw_catalog(edit numbers, 4, 30)
    for id, item in catalog.items { known[id] = numbers.choice(item.offers.keys()) else continue }
    for id in catalog.suppliers.keys() {
      // No supplier can be avoided, since each has an item that nobody else stocks.
      own = known.keys().first_where(item => known[item] == id) else continue
      catalog.items[own].offers.retain((supplier, _) => supplier == id)
      cents = model.bill(catalog, known, id).goods.units * 9 / 10
      catalog.suppliers[id].terms.minimum = min(Money.units(cents), 1_000_000)
    }

    (waiting, _) = model.rank(catalog, best_placement(catalog, Plan {}).placement)
    if waiting > 0 { missed.push(seed) }
  }

  expect missed == []
}

// Returns true if the split can be undercut.
fn expect_best_undercut(catalog: Catalog, plan: Plan) -> ignorable Bool {
  undercuts = model.undercuts(catalog, plan)
  found = best_undercut(catalog, plan)
  expect found.is_certain
  if undercuts.is_empty() {
    expect found.placement == plan.placement
    return false
  }

  reached = model.rank_to_send(catalog, found.placement)
  expect undercuts.has(found.placement)
  expect reached == undercuts.map(it => model.rank_to_send(catalog, it)).min()

  // No line moves for nothing, since it would then be pinned.
  for id, was in plan.placement {
    if found.placement[id] == was { continue }
    expect model.rank_to_send(catalog, model.with_line(found.placement, id, was)) != reached
  }

  true
}

test "whatever the placement, no undercut is better than the one that's found" (seed: Int) {
  Office { catalog, plan } = small_office(seed)
  expect_best_undercut(catalog, plan)
}

test "no undercut is better in two thousand offices, as they're drawn and once they're split" {
  set_time_limit(120s)
  var undercut = 0
  for seed in 0..2000 {
    Office { catalog, plan } = small_office(seed)
    expect_best_undercut(catalog, plan)
    placement = best_placement(catalog, plan).placement
    if expect_best_undercut(catalog, Plan { ..plan, placement }) { undercut += 1 }
  }

  expect undercut > 200
}

test "an undercut that's cut short is sound, and no worse than any move of one line" {
  set_time_limit(120s)
  var cut_short = 0
  for seed in 0..500 {
    Office { catalog, plan } = small_office(seed)
    undercuts = model.undercuts(catalog, plan)
    found = best_undercut(catalog, plan, budget: seed % 20)
    if not found.is_certain { cut_short += 1 }
    expect found.placement == plan.placement or undercuts.has(found.placement)
    for other in undercuts {
      is_near = other.count((id, to) => found.placement[id] != to) == 1
      if is_near or found.is_certain {
        expect model.rank_to_send(catalog, found.placement) <= model.rank_to_send(catalog, other)
      }
    }
  }

  expect cut_short > 100
}
