// Draws whole offices from a seed, for the tests that compare the rules with model.tests.
import random { Rng }
import ./catalog { Catalog, Item, ItemId, Money, Offer, Supplier, SupplierId, Terms }
import ./model
import ./moves { Plan }

const most_cents = 100_000_000

// At a few cents there are many ties, and the dearest prices strain the search's floats.
const price_ranges: List<Int> = [4, 30, 5000, 5000, most_cents / 4]

// For each number of suppliers, about as many items as still let every split be tried.
const most_items: List<Int> = [3, 4, 10, 8, 7, 6, 5, 5, 4]

pub data Office { catalog: Catalog, plan: Plan }

// Up to eight suppliers, with lines placed anywhere, pinned and set aside.
pub fn small_office(seed: Int) -> Office {
  var numbers = random.new(seed)
  suppliers = numbers.choice([0, 1, 2, 2, 3, 3, 3, 4, 4, 4, 5, 6, 7, 8]) else panic("no choice")
  catalog = draw_catalog(edit numbers, suppliers, most_items[suppliers])
  Office { catalog, plan: draw_plan(edit numbers, catalog) }
}

// The ids count down, so that one can't be taken for a position.
pub fn draw_catalog(edit numbers: Rng, suppliers: Int, items: Int) -> Catalog {
  range = price_ranges[numbers.below(price_ranges.size)]
  ids = List.filled_by(suppliers, at => SupplierId(20 - at))
  var catalog = Catalog {}
  for at in 0..items {
    catalog.items[ItemId(100 - at)] = draw_item(edit numbers, "Item {at}", ids, range)
  }

  for at, id in ids {
    terms = Terms {
      minimum: if numbers.chance(0.7) { draw_target(edit numbers, catalog, id) } else { 0 },
      delivery: Money.units(numbers.below(2 * range)),
      free_from: if numbers.chance(0.8) { draw_target(edit numbers, catalog, id) } else { none },
    }

    catalog.suppliers[id] = Supplier { name: "Supplier {at}", terms }
  }

  catalog
}

// Half of the items come in the same cases everywhere, and at such close prices that many splits
// are nearly the best.
fn draw_item(edit numbers: Rng, name: Str, suppliers: [SupplierId], range: Int) -> Item {
  var item = Item { name, needed: numbers.below(13) }
  (usual_size, cents_each) = (1 + numbers.below(5), 1 + numbers.below(range / 4))
  (is_standard, is_scarce) = (numbers.chance(0.5), numbers.chance(0.3))
  for id in suppliers {
    if is_scarce and numbers.chance(0.6) { continue }
    case_size = if is_standard { usual_size } else { 1 + numbers.below(5) }
    markup = numbers.below(2 + if is_standard { range / 20 } else { cents_each })
    item.offers[id] = Offer { case_size, case_price: Money.units(cents_each * case_size + markup) }
  }

  item
}

// Within a cent of what some of the supplier's lines come to, so that it's often just met or
// missed.
fn draw_target(edit numbers: Rng, catalog: Catalog, supplier: SupplierId) -> Money {
  var cents = numbers.below(3) - 1
  share = numbers.float()
  for _, item in catalog.items {
    if numbers.chance(share) and model.cost(item, supplier) is some(cost) { cents += cost.units }
  }

  Money.units(cents.clamp(0, most_cents))
}

// A line may be placed with a supplier that can't fill it, as it is just after an edit.
fn draw_plan(edit numbers: Rng, catalog: Catalog) -> Plan {
  var plan = Plan {}
  for id, item in catalog.items {
    suppliers = if numbers.chance(0.9) { item.offers.keys() } else { catalog.suppliers.keys() }
    if numbers.chance(0.93) and numbers.choice(suppliers) is some(supplier) {
      plan.placement[id] = supplier
    }

    if numbers.chance(0.15) { plan.pinned.add(id) }
  }

  plan
}
