// All that's printed on a purchase order. It looks nothing up on the list, so it can be kept after
// the list has changed.
import time
import ./catalog { Catalog, ItemId, Money, Offer, Quantity, SupplierId }
import ./notes { Note, Reason, note_on }
import ./orders { Placement, order_for, supplier_of }
import ./worksheet { Currency, Worksheet }

pub data Party { name: Text, details: Text }

// `rival` is the cheaper supplier's name.
pub data PrintedNote { rival: Text, premium: Money, reason: Reason }

pub fn printed_note(catalog: Catalog, note: Note) -> PrintedNote {
  PrintedNote {
    rival: catalog.suppliers[note.rival].name,
    premium: note.premium,
    reason: note.reason,
  }
}

// An order's notes are apart from its Printout, since they're slow to work out on a long list. A
// line that saves nothing is pointed out on the board, and not on its order.
pub type Notes = Map<ItemId, PrintedNote>

pub fn notes_for(catalog: Catalog, placement: Placement, supplier: SupplierId) -> Notes {
  var printed: Notes = Map()
  for item, chosen in placement {
    if chosen != supplier { continue }
    note = note_on(catalog, placement, item) else continue
    if note.reason != :no_gain { printed[item] = printed_note(catalog, note) }
  }

  printed
}

pub data PrintedLine { name: Text, unit: Text, needed: Quantity, offer: Offer }

pub fn PrintedLine.cases(self) -> Quantity { @offer.cases_for(@needed) }

pub fn PrintedLine.cost(self) -> Money { @offer.cost_of(@needed) }

// What's still needed once this many cases have come.
pub fn PrintedLine.lack(self, came: Quantity) -> Quantity {
  // What came and what's lacking cover the need, and nothing is lacking beyond it.
  claim came * @offer.case_size + result >= @needed
  claim result == 0 or came * @offer.case_size + result == @needed

  // Something is lacking just when the line came short.
  claim (result > 0) == (came < @cases())

  max(@needed - came * @offer.case_size, 0)
}

// `position` is the supplier's among the others, which gives the order its color.
pub data Printout {
  number: Text,
  date: time.Date,
  position: Int,
  supplier: Party,
  deliver_to: Party,
  currency: Currency,
  lines: Map<ItemId, PrintedLine>,
  goods: Money,
  delivery: Money,
}

pub fn Printout.total(self) -> Money { @goods + @delivery }

// Returns none if there's no such supplier.
pub fn printout_of(sheet: Worksheet, id: SupplierId, date: time.Date) -> Printout? {
  claim (result is not none) == sheet.catalog.suppliers.has(id)
  claim if result is some(it) { it.date == date and not sheet.sent.orders.has(it.number) }

  // It has just that order's lines, each as it is on the list, and that order's sums.
  claim if result is some(it) {
    every item: ItemId {
      it.lines.has(item) == (supplier_of(sheet.catalog, sheet.plan.placement, item) == id)
    }
  }

  claim if result is some(it) {
    every item, line in it.lines {
      sheet.catalog.items.get(item) is some(listed)
        and (line.name, line.unit, line.needed) == (listed.name, listed.unit, listed.needed)
        and listed.offers.get(id) == line.offer
    }
  }

  claim if result is some(it) {
    owed = order_for(sheet.catalog, sheet.plan.placement, id)
    it.goods == owed.goods and it.delivery == owed.delivery
  }

  position = try sheet.catalog.suppliers.position(id)
  supplier = sheet.catalog.suppliers[id]
  order = order_for(sheet.catalog, sheet.plan.placement, id)

  var lines = Map<ItemId, PrintedLine>()
  for at, line in order.lines {
    invariant every it: ItemId {
      lines.has(it) == (order.lines[..at].count(done => done.item == it) > 0)
    }

    item = sheet.catalog.items[line.item]
    lines[line.item] = PrintedLine {
      name: item.name,
      unit: item.unit,
      needed: line.needed,
      offer: line.offer,
    }
  }

  Printout {
    number: sheet.sent.new_number(usual_number(sheet.letterhead.reference, date, position)),
    date,
    position,
    supplier: Party { name: supplier.name, details: supplier.contact },
    deliver_to: Party { name: sheet.letterhead.company, details: sheet.letterhead.deliver_to },
    currency: sheet.letterhead.currency,
    lines,
    goods: order.goods,
    delivery: order.delivery,
  }
}

// The supplier's position ends the number, so it stays the same when another order is emptied.
fn usual_number(reference: Str, date: time.Date, position: Int) -> Text {
  typed = reference.trim()
  "{if typed.is_empty() { usual_reference(date) } else { typed }}-{position + 1}"
}

pub fn usual_reference(date: time.Date) -> Text { "PO-" + "{date}".replace("-", "") }
