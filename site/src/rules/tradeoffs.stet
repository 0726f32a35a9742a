// A tradeoff leaves orders under their minimums, where that saves more than it adds to the
// shortfalls. She'd have to order more before sending them, so it's never a suggestion.
import ./catalog { Catalog, ItemId, Money, SupplierId }
import ./moves { Move, Plan, moved, moves_between }
import ./orders { Placement, Split, split, supplier_of }

pub data Shortfall { key supplier: SupplierId, amount: Money }

// Only `vet_tradeoff` can make one of these. It holds just what she's told.
pub type Tradeoff {
  pub readonly moves: List<Move>,
  pub readonly saving: Money,
  pub readonly shortfalls: List<Shortfall>,
}

// Any search may propose moves. This decides whether they're fit to offer.
pub fn vet_tradeoff(catalog: Catalog, plan: Plan, proposed: [Move]) -> Tradeoff? {
  placement = with_moves(plan.placement, proposed)
  if moves_between(catalog, plan.placement, placement) != proposed { return none }
  if proposed.any(move => plan.pinned.has(move.item)) { return none }

  before = split(catalog, plan.placement)
  after = split(catalog, placement)
  if after.total() >= before.total() or after.cost_to_send() >= before.cost_to_send() {
    return none
  }

  Tradeoff {
    moves: proposed,
    saving: before.total() - after.total(),
    shortfalls: shortfalls_of(after),
  }
}

// The tradeoff is vetted again, since another tab may have changed the list after it was offered.
// Returns false if anything that it says is no longer true.
pub fn Tradeoff.make(self, catalog: Catalog, edit plan: Plan) -> ignorable Bool {
  if vet_tradeoff(catalog, plan, @moves) != self { return false }
  plan.placement = with_moves(plan.placement, @moves)
  for move in @moves { plan.pinned.add(move.item) }
  true
}

fn with_moves(take placement: Placement, all_moves: [Move]) -> Placement {
  for move in all_moves { placement[move.item] = move.to }
  placement
}

fn shortfalls_of(divided: Split) -> List<Shortfall> {
  divided.orders
    .filter(order => order.status == :under_minimum)
    .map(order => Shortfall { supplier: order.supplier, amount: order.shortfall() })
}
