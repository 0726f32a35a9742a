// A tradeoff leaves orders under their minimums, where that saves more than it adds to the
// shortfalls. She'd have to order more before sending them, so it's never a suggestion.
import ./catalog { Catalog, ItemId, Money, SupplierId }
import ./moves { Move, Plan, moves_between }
import ./orders { Placement, Split, split, supplier_of }

pub data Shortfall { supplier: SupplierId, amount: Money }

// Only `vet_tradeoff` can make one of these. It holds just what she's told.
pub type Tradeoff {
  pub readonly moves: List<Move>,
  pub readonly saving: Money,
  pub readonly shortfalls: List<Shortfall>,
}

// Each move takes an unpinned line from one order to another, and both the total and the cost to
// send come down.
spec fn is_tradeoff(catalog: Catalog, plan: Plan, proposed: [Move]) -> Bool {
  placement = with_moves(plan.placement, proposed)
  moves_between(catalog, plan.placement, placement) == proposed
    and (every move in proposed { not plan.pinned.has(move.item) })
    and split(catalog, placement).total() < split(catalog, plan.placement).total()
    and split(catalog, placement).cost_to_send() < split(catalog, plan.placement).cost_to_send()
}

// It's a tradeoff for this list, and its saving and shortfalls are as it says.
pub spec fn Tradeoff.holds_for(self, catalog: Catalog, plan: Plan) -> Bool {
  after = split(catalog, with_moves(plan.placement, @moves))
  is_tradeoff(catalog, plan, @moves)
    and @saving == split(catalog, plan.placement).total() - after.total()
    and @shortfalls == shortfalls_of(after)
}

// Any search may propose moves. This decides whether they're fit to offer.
pub fn vet_tradeoff(catalog: Catalog, plan: Plan, proposed: [Move]) -> Tradeoff? {
  claim (result is not none) == is_tradeoff(catalog, plan, proposed)
  claim if result is some(it) { it.moves == proposed and it.holds_for(catalog, plan) }

  placement = with_moves(plan.placement, proposed)
  if moves_between(catalog, plan.placement, placement) != proposed { return none }
  if proposed.any(move => plan.pinned.has(move.item)) { return none }

  before = split(catalog, plan.placement)
  after = split(catalog, placement)
  if after.total() >= before.total() or after.cost_to_send() >= before.cost_to_send() {
    return none
  }

  Tradeoff {
    moves: proposed,
    saving: before.total() - after.total(),
    shortfalls: shortfalls_of(after),
  }
}

// The tradeoff is vetted again, since another tab may have changed the list after it was offered.
// Returns false if anything that it says is no longer true.
pub fn Tradeoff.make(self, catalog: Catalog, edit plan: Plan) -> ignorable Bool {
  claim result == @holds_for(catalog, old plan)
  claim result or identical(plan, old plan)

  // The total falls by just the saving, which is more than is added to the shortfalls.
  spec before = split(catalog, old plan.placement)
  claim if result {
    after = split(catalog, plan.placement)
    0 < @saving == before.total() - after.total()
      and @saving > after.lacking() - before.lacking()
      and @shortfalls == shortfalls_of(after)
  }

  // It makes just the moves that it names, and pins just those lines.
  claim if result {
    moves_between(catalog, old plan.placement, plan.placement) == @moves
  }

  claim if result {
    every item: ItemId {
      plan.pinned.has(item)
        == ((old plan.pinned).has(item) or @moves.any(move => move.item == item))
    }
  }

  // No item is left out or brought in, and no pinned line moves.
  claim every item: ItemId {
    (supplier_of(catalog, plan.placement, item) is none)
      == (supplier_of(catalog, old plan.placement, item) is none)
  }

  claim every item in old plan.pinned { plan.placement.get(item) == (old plan.placement).get(item) }

  if vet_tradeoff(catalog, plan, @moves) != self { return false }
  plan.placement = with_moves(plan.placement, @moves)
  for move in @moves { plan.pinned.add(move.item) }
  true
}

fn with_moves(take placement: Placement, all_moves: [Move]) -> Placement {
  claim every item: ItemId {
    result.get(item) == (old placement).get(item) or any move in all_moves { move.item == item }
  }

  for move in all_moves { placement[move.item] = move.to }
  placement
}

fn shortfalls_of(divided: Split) -> List<Shortfall> {
  // It names just the orders that have lines and are under their minimums, each by what it lacks.
  claim every it: Shortfall {
    result.has(it) == any order in divided.orders {
      order.supplier == it.supplier
        and not order.lines.is_empty()
        and 0 < it.amount == order.terms.minimum - order.goods
    }
  }

  divided.orders
    .filter(order => order.status == :under_minimum)
    .map(order => Shortfall { supplier: order.supplier, amount: order.shortfall() })
}
