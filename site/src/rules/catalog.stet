// What there is to buy and who sells it, with the arithmetic of cases and of delivery.

pub type Money = Decimal(2)
pub type Price = Money where 0 < it <= 1_000_000, "Enter a price from 0.01 to 1,000,000."
pub type Charge = Money where 0 <= it <= 1_000_000, "Enter an amount from 0 to 1,000,000."
pub type Quantity = Int where 0 <= it <= 100_000, "Enter a whole number from 0 to 100,000."
pub type CaseSize = Int where 1 <= it <= 100_000, "Enter a whole number from 1 to 100,000."

pub type ItemId = distinct Int
pub type SupplierId = distinct Int

// The minimum and the threshold for free delivery both count the goods alone.
pub data Terms { minimum: Charge = 0, delivery: Charge = 0, free_from: Charge? = none }

pub data Supplier { name: Text, contact: Text = "", terms: Terms = Terms {} }

// How one supplier sells an item. `code` is its number in that supplier's catalog.
pub data Offer { case_size: CaseSize, case_price: Price, code: Text = "" }

// `needed` and the offers' case sizes all count the same `unit`, such as "reams".
pub data Item {
  name: Text,
  unit: Text = "",
  needed: Quantity = 0,
  offers: Map<SupplierId, Offer> = Map(),
}

// Items and suppliers follow the same rules about their names.
pub trait Named { called(self) -> Str }

pub Item is Named {
  fn called(self) -> Str { @name }
}

pub Supplier is Named {
  fn called(self) -> Str { @name }
}

pub data Catalog { suppliers: Map<SupplierId, Supplier> = Map(), items: Map<ItemId, Item> = Map() }

pub fn Offer.cases_for(self, needed: Quantity) -> Quantity {
  // That many cases are enough, and one fewer wouldn't be.
  claim (result - 1) * @case_size < needed <= result * @case_size

  (needed + @case_size - 1) / @case_size
}

pub fn Offer.cost_of(self, needed: Quantity) -> Money { @case_price * @cases_for(needed) }

pub fn Terms.delivery_on(self, goods: Money) -> Money {
  // Nobody pays to have nothing delivered, or once the goods have reached the threshold.
  spec is_waived = goods == 0 or (@free_from is some(least) and least <= goods)
  claim if is_waived { result == 0 } else { result == @delivery }

  if goods == 0 { return 0 }
  if @free_from is some(threshold) and goods >= threshold { return 0 }
  @delivery
}

// The supplier's offer for the item, if both exist and it stocks that.
pub fn Catalog.offer(self, item: ItemId, supplier: SupplierId) -> read Offer? {
  if not @suppliers.has(supplier) { return none }
  (try @items.get(item)).offers.get(supplier)
}
