// A slow, plain account of what a split costs, written from README.md. It calls none of the code
// that it's compared with, so keep it that way.
import ./catalog { Catalog, Item, ItemId, Money, SupplierId }
import ./moves { Plan }
import ./orders { Placement }

pub data Bill { lines: Int = 0, goods: Money = 0, delivery: Money = 0, is_short: Bool = false }

// Returns none if the item isn't needed, or that supplier doesn't stock it.
pub fn cost(item: Item, supplier: SupplierId) -> Money? {
  offer = try item.offers.get(supplier)
  var units = 0, paid: Money = 0
  while units < item.needed {
    units += offer.case_size
    paid += offer.case_price
  }

  if units == 0 { none } else { paid }
}

pub fn bill(catalog: Catalog, placement: Placement, supplier: SupplierId) -> Bill {
  var owed = Bill {}
  for id, chosen in placement {
    if chosen != supplier { continue }
    owed.goods += cost(catalog.items[id], supplier) else continue
    owed.lines += 1
  }

  if owed.lines == 0 { return owed }
  terms = catalog.suppliers[supplier].terms
  is_free = terms.free_from is some(threshold) and owed.goods >= threshold
  if not is_free { owed.delivery = terms.delivery }
  owed.is_short = owed.goods < terms.minimum
  owed
}

// The lines that wait on an order under its minimum, and then the total. Lower is better.
pub fn rank(catalog: Catalog, placement: Placement) -> (Int, Money) {
  var waiting = 0, paid: Money = 0
  for supplier, _ in catalog.suppliers {
    owed = bill(catalog, placement, supplier)
    if owed.is_short { waiting += owed.lines }
    paid += owed.goods + owed.delivery
  }

  (waiting, paid)
}

// The cost to send, and then the total. Lower is better.
pub fn rank_to_send(catalog: Catalog, placement: Placement) -> (Money, Money) {
  var lacking: Money = 0, paid: Money = 0
  for id, supplier in catalog.suppliers {
    owed = bill(catalog, placement, id)
    if owed.is_short { lacking += supplier.terms.minimum - owed.goods }
    paid += owed.goods + owed.delivery
  }

  (paid + lacking, paid)
}

// Every split that keeps the pins and orders the same items, for a lower total and cost to send.
pub fn undercuts(catalog: Catalog, plan: Plan) -> List<Placement> {
  var held = copy plan
  for id, item in catalog.items {
    if not (plan.placement.get(id) is some(supplier) and item.offers.has(supplier)) {
      held.pinned.add(id)
    }
  }

  now = rank_to_send(catalog, plan.placement)
  allowed_placements(catalog, held).filter(other => {
    (to_send, paid) = rank_to_send(catalog, other)
    to_send < now.0 and paid < now.1
  })
}

pub fn with_line(take placement: Placement, item: ItemId, supplier: SupplierId) -> Placement {
  placement[item] = supplier
  placement
}

// Every way to leave the pinned items alone, and order all the others that can be ordered.
pub fn allowed_placements(catalog: Catalog, plan: Plan) -> List<Placement> {
  var placements: List<Placement> = [plan.placement]
  for id, item in catalog.items {
    if plan.pinned.has(id) or item.needed == 0 or item.offers.is_empty() { continue }
    placements =
      placements.flat_map(earlier => item.offers.keys().map(to => with_line(earlier, id, to)))
  }

  placements
}
