// Phrases that more than one screen uses.
import locale
import ../desk { money }
import ../rules/catalog { Item, Money }
import ../rules/orders { Line, Order }
import ../rules/printouts { PrintedNote }
import ../rules/worksheet { Currency, OnOrder }

pub const cut_short =
  "The search for a better split was cut short, so there may be one that it missed."

pub fn money_in(currency: Currency, amount: Money) -> Text { locale.money(amount, currency.code) }

pub fn charge_in(currency: Currency, amount: Money) -> Text {
  if amount == 0 { "Free" } else { money_in(currency, amount) }
}

// For example, "10 reams", or just "10" for an item that has no unit.
pub fn units(count: Int, unit: Str) -> Text {
  if unit.is_empty() { count.with_commas() } else { "{count.with_commas()} {unit}" }
}

// For example, "3 cases of 12".
pub fn cases(line: Line) -> Text {
  if line.offer.case_size == 1 { return line.cases.with_noun("single", "singles") }
  "{line.cases.with_noun("case", "cases")} of {line.offer.case_size.with_commas()}"
}

pub fn note_title(note: PrintedNote, currency: Currency) -> Text {
  match note.reason {
    :earns_free_delivery(saving) | :avoids_delivery(saving) =>
      "Saves {money_in(currency, saving)} overall."
    :meets_minimum | :avoids_minimum => "Here for a minimum."
    :no_gain => "Saves nothing here."
  }
}

pub fn note_detail(note: PrintedNote, currency: Currency) -> Text {
  dearer = "{money_in(currency, note.premium)} dearer than at {note.rival}"
  match note.reason {
    :earns_free_delivery(_) => "{dearer}, but it keeps this delivery free."
    :avoids_delivery(_) => "{dearer}, but it avoids their delivery charge."
    :meets_minimum => "{dearer}, but this order would be too small without it."
    :avoids_minimum => "{dearer}, but an order there would be too small."
    :no_gain => "{dearer}."
  }
}

pub fn delivery(order: Order) -> Text {
  if order.status == :empty { "None" } else { charge_in(desk.currency, order.delivery) }
}

pub fn difference(added: Money) -> Text {
  if added == 0 { return "no change" }
  "{money(added.abs())} {if added < 0 { "less" } else { "more" }}"
}

pub fn shortfall(order: Order) -> Text { "{money(order.shortfall())} under the minimum" }

pub fn gone(name: Str) -> Text {
  "Another tab has removed or renamed {name}, so this can't be saved."
}

pub fn awaited(name: Str, held: OnOrder) -> Text {
  "{name} is still awaited on {locale.list(held.numbers)}"
}

pub fn why_unplaced(item: Item) -> Text {
  if item.offers.is_empty() { "No supplier stocks this" } else { "Set aside by you" }
}
