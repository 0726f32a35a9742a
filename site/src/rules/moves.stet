// What moving lines between suppliers does to the orders, and which moves may be suggested.
import ./catalog { Catalog, ItemId, Money, SupplierId }
import ./orders { Order, Placement, can_fill, order_for, split, supplier_of }

// A pinned item was put where it is by hand, and the page leaves it there.
pub data Plan { placement: Placement = Map(), pinned: Set<ItemId> = Set() }

pub data Move { item: ItemId, from: SupplierId, to: SupplierId }

pub data OrderChange { before: Order, after: Order }

// `orders` has the order that the line leaves and then the one that it joins, where it has them.
// `added` is what the move adds to the combined total, so a saving is negative.
pub data Effect { item: ItemId, to: SupplierId?, orders: List<OrderChange>, added: Money }

// A line that's moved to no supplier is set aside.
pub fn moved(take placement: Placement, item: ItemId, to: SupplierId?) -> Placement {
  claim result.get(item) == to
  claim every other: ItemId {
    other == item or result.get(other) == (old placement).get(other)
  }

  if to is some(supplier) { placement[item] = supplier } else { placement.swap_remove(item) }
  placement
}

// Returns none if the line is already there, or that supplier can't fill it.
pub fn effect_of(catalog: Catalog, placement: Placement, item: ItemId, to: SupplierId?) -> Effect? {
  claim if result is some(effect) {
    effect.added
      == split(catalog, moved(placement, item, to)).total() - split(catalog, placement).total()
  }

  spec source = supplier_of(catalog, placement, item)
  spec is_possible = if to is some(supplier) { can_fill(catalog, item, supplier) }
  claim (result is not none) == (source != to and is_possible)

  // It shows just the order that the line leaves and the one that it joins.
  claim if result is some(effect) {
    match effect.orders {
      [left, joined] => left.before.supplier == source and joined.before.supplier == to
      [only] => (source is none or to is none) and only.before.supplier == (source else to)
      else => false
    }
  }

  // Each is as it is now and as it would be, with its delivery charge.
  claim if result is some(effect) {
    every change in effect.orders {
      change.after.supplier == change.before.supplier
        and split(catalog, placement).orders.has(change.before)
        and split(catalog, moved(placement, item, to)).orders.has(change.after)
    }
  }

  from = supplier_of(catalog, placement, item)
  if from == to { return none }
  if to is some(supplier) and orders.line_for(catalog, item, supplier) is none { return none }

  proposed = moved(placement, item, to)
  touched = [from, to].filter_map(supplier => supplier)
  changes = touched.map(supplier => OrderChange {
    before: order_for(catalog, placement, supplier),
    after: order_for(catalog, proposed, supplier),
  })

  added = split(catalog, proposed).total() - split(catalog, placement).total()
  Effect { item, to, orders: changes, added }
}

pub fn OrderChange.falls_under_minimum(self) -> Bool {
  @after.status == :under_minimum and @before.status != :under_minimum
}

// Only `vet_suggestion` can make one of these, so whatever is suggested has been through it.
pub type Suggestion { pub readonly placement: Placement, pub readonly saving: Money }

// Any search may propose a placement. This decides whether it's fit to suggest.
pub fn vet_suggestion(catalog: Catalog, plan: Plan, proposed: Placement) -> Suggestion? {
  spec saving = split(catalog, plan.placement).total() - split(catalog, proposed).total()
  spec is_harmless = every item, _ in catalog.items { does_no_harm(catalog, plan, proposed, item) }

  claim (result is not none) == (saving > 0 and is_harmless)
  claim if result is some(it) { identical(it.placement, proposed) and it.saving == saving }

  before = split(catalog, plan.placement)
  after = split(catalog, proposed)
  if after.total() >= before.total() { return none }

  for item, _ in catalog.items {
    from = supplier_of(catalog, plan.placement, item)
    to = supplier_of(catalog, proposed, item)
    if from != to and (from is none or plan.pinned.has(item)) { return none }
    if (from != to or before.is_ready(from)) and not after.is_ready(to) { return none }
  }

  Suggestion { placement: proposed, saving: before.total() - after.total() }
}

// The total could also be lowered by leaving an item out, or by making an order that can't be sent.
spec fn does_no_harm(catalog: Catalog, plan: Plan, proposed: Placement, item: ItemId) -> Bool {
  from = supplier_of(catalog, plan.placement, item)
  to = supplier_of(catalog, proposed, item)
  was_ready =
    split(catalog, plan.placement).orders.any(it => it.supplier == from and it.status == :ready)
  is_ready = split(catalog, proposed).orders.any(it => it.supplier == to and it.status == :ready)

  if from == to {
    is_ready or not was_ready
  } else {
    is_ready and from is not none and not plan.pinned.has(item)
  }
}

// It's fit to suggest for this list, and saves what it says.
pub spec fn Suggestion.holds_for(self, catalog: Catalog, plan: Plan) -> Bool {
  vet_suggestion(catalog, plan, @placement)?.saving == @saving
}

// The suggestion is vetted again, since another tab may have changed the list after it was offered.
// Returns false if it no longer holds.
pub fn Suggestion.make(self, catalog: Catalog, edit plan: Plan) -> ignorable Bool {
  claim result == @holds_for(catalog, old plan)
  claim if result { identical(plan, Plan { ..old plan, placement: @placement }) }

  claim if result {
    0
      < @saving
      == split(catalog, old plan.placement).total() - split(catalog, plan.placement).total()
  } else {
    identical(plan, old plan)
  }

  if vet_suggestion(catalog, plan, @placement)?.saving != @saving { return false }
  plan.placement = @placement
  true
}

// The lines that would change supplier, in the order of the list.
pub fn moves_between(catalog: Catalog, before: Placement, after: Placement) -> List<Move> {
  claim every move: Move {
    result.has(move)
      == (move.from != move.to
        and supplier_of(catalog, before, move.item) == move.from
        and supplier_of(catalog, after, move.item) == move.to)
  }

  catalog.items.filter_map((item, _) => {
    from = try supplier_of(catalog, before, item)
    to = try supplier_of(catalog, after, item)
    if from == to { none } else { some(Move { item, from, to }) }
  })
}
