// The orders that have been sent, and what came of each.
import json { Json }
import ./catalog { ItemId, Quantity }
import ./printouts { Notes, Printout }

// A delivery has the number of cases that came of each item.
pub type Closing = received(Map<ItemId, Quantity>) | cancelled

pub fn Closing.cases_of(self, item: ItemId) -> Quantity {
  match self {
    :received(cases) => cases.get(item) else 0
    :cancelled => 0
  }
}

// An order is awaited until it has a closing.
pub data SentOrder { printout: Printout, notes: Notes, closing: Closing? = none }

pub fn SentOrder.awaits(self, item: ItemId) -> Bool {
  @closing is none and @printout.lines.has(item)
}

pub table State  | title: Str {
  awaited        | "Awaited"
  received       | "Received"
  received_short | "Received short"
  cancelled      | "Cancelled"
}

pub fn SentOrder.state(self) -> State {
  match @closing {
    none => :awaited
    some(:cancelled) => :cancelled
    some(:received(_)) => if @short_lines().is_empty() { :received } else { :received_short }
  }
}

// `came` and `ordered` count cases.
pub data ShortLine { item: ItemId, name: Text, came: Quantity, ordered: Quantity }

pub fn SentOrder.short_lines(self) -> List<ShortLine> {
  closing = @closing else return []
  if closing is :cancelled { return [] }
  @printout.lines
    .map((item, line) => ShortLine {
      item,
      name: line.name,
      came: closing.cases_of(item),
      ordered: line.cases(),
    })
    .filter(line => line.came < line.ordered)
}

// The orders are kept by number, with the earliest sent first. They're frozen so that the steps of
// Undo share them.
pub type Record { pub readonly orders: Map<Text, Frozen<SentOrder>> = Map() }
  // Each order is kept under its own number, so no two share one.
  claim every number, order in @orders { order.printout.number == number }
  claim every method { keeps_orders(old self, self) }

// No order is lost, none prints differently, and one that's closed stays just as it was closed.
pub spec fn keeps_orders(before: Record, after: Record) -> Bool {
  every number, was in before.orders {
    after.orders.get(number) is some(now)
      and identical(now.printout, was.printout)
      and identical(now.notes, was.notes)
      and (was.closing is none or identical(now.closing, was.closing))
  }
}

pub Record is Json

pub fn Record.new() -> Record { Record {} }

// The usual number if it's new, and otherwise the first of -2, -3 and so on that makes it so.
pub fn Record.new_number(self, usual: Str) -> Text {
  claim not @orders.has(result)
  claim @orders.has(usual) or result == usual

  if not @orders.has(usual) { return usual }
  var suffix = 2
  while @orders.has("{usual}-{suffix}") { suffix += 1 }
  "{usual}-{suffix}"
}

pub fn Record.add(edit self, take printout: Printout, take notes: Notes) {
  require not @orders.has(printout.number)

  number = copy printout.number
  @orders[number] = Frozen.of(SentOrder { printout, notes })
}

pub fn Record.close(edit self, number: Str, take closing: Closing) {
  require @orders.get(number) is some(order) and order.closing is none

  @orders[number] = Frozen.of(SentOrder { ..copy @orders[number].value, closing })
}

pub spec fn Record.awaits(self, item: ItemId) -> Bool {
  any _, order in @orders { order.closing is none and order.printout.lines.has(item) }
}

// The numbers of the awaited orders that have this item.
pub fn Record.awaiting(self, item: ItemId) -> List<Text> {
  claim result.is_empty() == not @awaits(item)
  claim every number: Text {
    result.has(number) == (@orders.get(number) is some(order) and order.awaits(item))
  }

  var numbers = List<Text>()
  for number, order in @orders {
    if order.awaits(item) { numbers.push(number) }
  }

  numbers
}

// The units of each item that are on awaited orders, spare ones included.
pub fn Record.on_order(self) -> Map<ItemId, Int> {
  var units = Map<ItemId, Int>()
  for _, order in @orders {
    if order.closing is not none { continue }
    for item, line in order.printout.lines {
      units.get_or_insert(item, 0) += line.cases() * line.offer.case_size
    }
  }

  units
}
