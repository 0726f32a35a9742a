// The page's state: the saved worksheet, and what follows from it.
import locale
import storage
import ./rules/catalog { ItemId, Money, SupplierId }
import ./rules/example { example }
import ./rules/orders

live store = storage.slot("worksheet", example(), area: :unsent)

pub live sheet = @store.value
pub live catalog = @sheet.catalog
pub live plan = @sheet.plan
pub live split = orders.split(@catalog, @plan.placement)
live currency = @sheet.letterhead.currency

pub fn money(amount: Money) -> Text { locale.money(amount, @currency.code) }

// These may be asked about something that has just been removed, while its view is going.
pub fn item_name(id: ItemId) -> Text { @catalog.items.get(id)?.name else "" }

pub fn supplier_name(id: SupplierId) -> Text { @catalog.suppliers.get(id)?.name else "" }

// The number of a supplier's color in style.css.
pub fn tint(id: SupplierId) -> Int { @catalog.suppliers.position(id) else 0 }
