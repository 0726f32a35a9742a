// Divides the supply list into one order for each supplier. The page's totals all come from here.
import ./catalog { Catalog, ItemId, Money, Offer, Quantity, SupplierId, Terms }

// The supplier that each item is meant to be bought from.
pub type Placement = Map<ItemId, SupplierId>

pub type Line {
  pub readonly item: ItemId,
  pub readonly needed: Quantity,
  pub readonly offer: Offer,
  pub readonly cases: Quantity,
  pub readonly cost: Money,
}
  // A line has enough whole cases, and none to spare, and pays for each of them.
  claim 0 <= (@cases - 1) * @offer.case_size < @needed <= @cases * @offer.case_size
  claim @cost == @offer.case_price * @cases

// How many units arrive beyond those that are needed.
pub fn Line.spare(self) -> Int { @cases * @offer.case_size - @needed }

pub type Status = empty | under_minimum | ready

pub type Order {
  pub readonly supplier: SupplierId,
  pub readonly terms: Terms,
  pub readonly lines: List<Line>,
  pub readonly goods: Money,
  pub readonly delivery: Money,
  pub readonly status: Status,
}
  claim @goods == @lines.sum(line => line.cost)
  claim @delivery == @terms.delivery_on(@goods)
  // An order is ready just when it has lines, and they come to the minimum without delivery.
  claim (@status == :ready) == (not @lines.is_empty() and @goods >= @terms.minimum)
  claim (@status == :empty) == @lines.is_empty()

pub fn Order.total(self) -> Money { @goods + @delivery }

// How much more would have to be ordered before a draft could be sent.
pub fn Order.shortfall(self) -> Money {
  if @status == :under_minimum { @terms.minimum - @goods } else { 0 }
}

pub data Split { orders: List<Order>, unplaced: List<ItemId> }

// The combined total, delivery included.
pub fn Split.total(self) -> Money { @orders.sum(order => order.goods + order.delivery) }

pub fn Split.cost_to_send(self) -> Money {
  claim result == @total() + @lacking()

  @total() + @orders.sum(order => order.shortfall())
}

// What the orders that have lines lack for their minimums, in all.
pub spec fn Split.lacking(self) -> Money {
  @orders.sum(order => if order.lines.is_empty() {
    0
  } else {
    max(order.terms.minimum - order.goods, 0)
  })
}

pub fn Split.is_ready(self, supplier: SupplierId?) -> Bool {
  @orders.any(order => order.supplier == supplier and order.status == :ready)
}

// How many lines can't be sent because their order is under its minimum.
pub fn Split.lines_waiting(self) -> Int {
  @orders.filter(order => order.status == :under_minimum).sum(order => order.lines.size)
}

// The item is needed, and this supplier stocks it.
pub spec fn can_fill(catalog: Catalog, item: ItemId, supplier: SupplierId) -> Bool {
  catalog.suppliers.has(supplier)
    and catalog.items.get(item) is some(listed)
    and listed.needed > 0
    and listed.offers.has(supplier)
}

// The item is needed, and somebody stocks it.
pub spec fn can_order(catalog: Catalog, item: ItemId) -> Bool {
  any supplier, _ in catalog.suppliers { can_fill(catalog, item, supplier) }
}

// The line that would buy this item from this supplier, if it's needed and they stock it.
pub fn line_for(catalog: Catalog, item: ItemId, supplier: SupplierId) -> Line? {
  claim (result is not none) == can_fill(catalog, item, supplier)
  claim if result is some(line) {
    catalog.items.get(item) is some(listed)
      and line.item == item
      and line.needed == listed.needed
      and listed.offers.get(supplier) == line.offer
  }

  offer = try catalog.offer(item, supplier)
  needed = catalog.items[item].needed
  if needed == 0 { return none }
  Line { item, needed, offer, cases: offer.cases_for(needed), cost: offer.cost_of(needed) }
}

// Whose order an item is on. A placement counts for nothing if that supplier can't fill it.
pub fn supplier_of(catalog: Catalog, placement: Placement, item: ItemId) -> SupplierId? {
  spec is_filled = placement.get(item) is some(meant) and can_fill(catalog, item, meant)
  claim if is_filled { result == placement.get(item) } else { result is none }

  supplier = try placement.get(item)
  if line_for(catalog, item, supplier) is none { none } else { supplier }
}

pub fn order_for(catalog: Catalog, placement: Placement, supplier: SupplierId) -> Order {
  require catalog.suppliers.has(supplier)
  claim every line in result.lines { line_for(catalog, line.item, supplier) == line }
  claim every id: ItemId {
    result.lines.count(line => line.item == id)
      == if supplier_of(catalog, placement, id) == supplier { 1 } else { 0 }
  }

  var lines = List<Line>()
  for item, _ in catalog.items {
    if placement.get(item) == supplier and line_for(catalog, item, supplier) is some(line) {
      lines.push(line)
    }
  }

  terms = catalog.suppliers[supplier].terms
  goods = lines.sum(line => line.cost)
  status: Status = if lines.is_empty() {
    :empty
  } else if goods < terms.minimum {
    :under_minimum
  } else {
    :ready
  }

  Order { supplier, terms, lines, goods, delivery: terms.delivery_on(goods), status }
}

fn orders_for(catalog: Catalog, placement: Placement) -> List<Order> {
  claim result.map(order => order.supplier) == catalog.suppliers.keys()
  claim every order in result { catalog.suppliers.get(order.supplier)?.terms == order.terms }
  claim every order in result {
    every line in order.lines { line_for(catalog, line.item, order.supplier) == line }
  }

  claim every id: ItemId {
    result.sum(order => order.lines.count(line => line.item == id))
      == if supplier_of(catalog, placement, id) is none { 0 } else { 1 }
  }

  claim every supplier, _ in catalog.suppliers {
    result.has(order_for(catalog, placement, supplier))
  }

  var orders = List<Order>()
  for supplier, _ in catalog.suppliers {
    invariant every id: ItemId {
      orders.sum(order => order.lines.count(line => line.item == id))
        == if supplier_of(catalog, placement, id) is some(chosen) and not _rest.has(chosen) {
          1
        } else {
          0
        }
    }

    orders.push(order_for(catalog, placement, supplier))
  }

  orders
}

fn unplaced_items(catalog: Catalog, placement: Placement) -> List<ItemId> {
  claim every id, item in catalog.items {
    result.count(other => other == id)
      == if item.needed > 0 and supplier_of(catalog, placement, id) is none { 1 } else { 0 }
  }

  var unplaced = List<ItemId>()
  for id, item in catalog.items {
    if item.needed > 0 and supplier_of(catalog, placement, id) is none { unplaced.push(id) }
  }

  unplaced
}

pub fn split(catalog: Catalog, placement: Placement) -> Split {
  // Each supplier has one order, which is held to that supplier's own terms.
  claim result.orders.map(order => order.supplier) == catalog.suppliers.keys()
  claim every order in result.orders { catalog.suppliers.get(order.supplier)?.terms == order.terms }

  // An item that's needed appears exactly once, on an order or among the unplaced.
  claim every id, item in catalog.items {
    result.orders.sum(order => order.lines.count(line => line.item == id))
        + result.unplaced.count(other => other == id)
      == if item.needed > 0 { 1 } else { 0 }
  }

  // An item is never unplaced if it's meant for a supplier that stocks it.
  claim every id, item in catalog.items {
    if placement.get(id) is some(meant)
        and catalog.suppliers.has(meant)
        and item.offers.has(meant) {
      result.unplaced.count(other => other == id) == 0
    }
  }

  // Each line is for the quantity on the list, in its supplier's cases and at their price.
  claim every order in result.orders {
    every line in order.lines {
      catalog.items.get(line.item) is some(item)
        and line.needed == item.needed
        and item.offers.get(order.supplier) == line.offer
    }
  }

  Split { orders: orders_for(catalog, placement), unplaced: unplaced_items(catalog, placement) }
}
