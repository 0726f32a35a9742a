// A repair gets lines out from under a minimum. It may well cost more, so it's never a suggestion.
import ./catalog { Catalog, Money }
import ./moves { Plan }
import ./orders { Placement, split, supplier_of }

// Only `vet_repair` can make one of these. `added` is what it adds to the combined total.
pub type Repair { pub readonly placement: Placement, pub readonly added: Money }

// Fewer lines would wait on a minimum, and only unpinned lines move, from one order to another.
spec fn is_repair(catalog: Catalog, plan: Plan, proposed: Placement) -> Bool {
  split(catalog, proposed).lines_waiting() < split(catalog, plan.placement).lines_waiting()
    and every item, _ in catalog.items {
      from = supplier_of(catalog, plan.placement, item)
      to = supplier_of(catalog, proposed, item)
      from == to or (from is not none and to is not none and not plan.pinned.has(item))
    }
}

// It's a repair of this list, and costs what it says.
pub spec fn Repair.holds_for(self, catalog: Catalog, plan: Plan) -> Bool {
  is_repair(catalog, plan, @placement)
    and @added == split(catalog, @placement).total() - split(catalog, plan.placement).total()
}

pub fn vet_repair(catalog: Catalog, plan: Plan, proposed: Placement) -> Repair? {
  claim (result is not none) == is_repair(catalog, plan, proposed)
  claim if result is some(it) {
    identical(it.placement, proposed) and it.holds_for(catalog, plan)
  }

  before = split(catalog, plan.placement)
  after = split(catalog, proposed)
  if after.lines_waiting() >= before.lines_waiting() { return none }

  for item, _ in catalog.items {
    from = supplier_of(catalog, plan.placement, item)
    to = supplier_of(catalog, proposed, item)
    if from != to and (from is none or to is none or plan.pinned.has(item)) { return none }
  }

  Repair { placement: proposed, added: after.total() - before.total() }
}

// The repair is vetted again, since another tab may have changed the list after it was offered.
// Returns false if it no longer holds.
pub fn Repair.make(self, catalog: Catalog, edit plan: Plan) -> ignorable Bool {
  claim result == @holds_for(catalog, old plan)

  // She gets the placement that she was shown, at the price that she was shown, or no change.
  claim if result {
    identical(plan, Plan { ..old plan, placement: @placement })
      and @added
        == split(catalog, plan.placement).total() - split(catalog, old plan.placement).total()
  } else {
    identical(plan, old plan)
  }

  if vet_repair(catalog, plan, @placement)?.added != @added { return false }
  plan.placement = @placement
  true
}
