// Moves needs from the list to the record, as an order is sent, and back as it's closed.
import time
import ./catalog { Item, ItemId, Quantity, SupplierId }
import ./orders { order_for, supplier_of }
import ./printouts { Notes, Printout, notes_for, printout_of }
import ./record { Closing, keeps_orders }
import ./worksheet { Worksheet }

// Records a supplier's order as she was shown it, and takes its needs off the list. Returns false,
// and does nothing, if it isn't ready or would no longer print that way.
pub fn mark_sent(edit sheet: Worksheet, supplier: SupplierId, shown: Printout) -> ignorable Bool {
  spec before = old sheet
  claim result
    == (printout_of(before, supplier, shown.date) == shown
      and order_for(before.catalog, before.plan.placement, supplier).status == :ready)
  claim result or identical(sheet, before)

  // What's recorded is never under its supplier's minimum.
  claim if result {
    shown.goods >= before.catalog.suppliers[supplier].terms.minimum
  }

  // It goes on record as awaited, after all the others and under a number of its own.
  claim keeps_orders(before.sent, sheet.sent)
  claim if result {
    not before.sent.orders.has(shown.number)
      and sheet.sent.orders.keys() == before.sent.orders.keys() + [shown.number]
      and sheet.sent.orders.get(shown.number) is some(order)
      and order.printout == shown
      and order.closing is none
  }

  // Its items' needs move to the record, and they lose their pins. No other line or pin changes.
  claim if result {
    every id, item in before.catalog.items {
      if supplier_of(before.catalog, before.plan.placement, id) == supplier {
        shown.lines.get(id)?.needed == item.needed
          and sheet.catalog.items.get(id) == Item { ..item, needed: 0 }
          and not sheet.plan.pinned.has(id)
      } else {
        not shown.lines.has(id)
          and sheet.catalog.items.get(id) == item
          and sheet.plan.placement.get(id) == before.plan.placement.get(id)
          and sheet.plan.pinned.has(id) == before.plan.pinned.has(id)
      }
    }
  }

  if printout_of(sheet, supplier, shown.date) != shown { return false }
  if order_for(sheet.catalog, sheet.plan.placement, supplier).status != :ready { return false }

  move_to_record(edit sheet, shown, notes_for(sheet.catalog, sheet.plan.placement, supplier))
  true
}

// The ready orders among those that she's printing, from the top of the screen down. `only` is none
// if she's printing them all.
pub fn ready_printouts(
  sheet: Worksheet,
  only: SupplierId?,
  date: time.Date,
) -> Map<SupplierId, Printout> {
  var ready = Map<SupplierId, Printout>()
  for supplier, _ in sheet.catalog.suppliers {
    if only is not none and only != supplier { continue }
    if order_for(sheet.catalog, sheet.plan.placement, supplier).status != :ready { continue }
    ready[supplier] = printout_of(sheet, supplier, date) else panic("the supplier is on the list")
  }

  ready
}

// Records all the ready orders that she's printing. Each is taken from `shown`, the list as she saw
// it, since marking one changes the notes on the rest. Returns false, and does nothing, if the list
// has changed since.
pub fn mark_all_sent(
  edit sheet: Worksheet,
  shown: Worksheet,
  only: SupplierId?,
  date: time.Date,
) -> ignorable Bool {
  if sheet != shown { return false }

  for supplier, printout in ready_printouts(shown, only, date) {
    move_to_record(edit sheet, printout, notes_for(shown.catalog, shown.plan.placement, supplier))
  }

  true
}

fn move_to_record(edit sheet: Worksheet, printout: Printout, take notes: Notes) {
  spec before = old sheet

  sheet.sent.add(printout, notes)
  for item, _ in printout.lines {
    invariant every id, was in before.catalog.items {
      is_taken = printout.lines.has(id) and not _rest.has(id)
      sheet.catalog.items.get(id) is some(now)
        and identical(now, if is_taken { Item { ..was, needed: 0 } } else { was })
        and sheet.plan.pinned.has(id) == (before.plan.pinned.has(id) and not is_taken)
        and (is_taken or sheet.plan.placement.get(id) == before.plan.placement.get(id))
    }

    sheet.catalog.items[item].needed = 0
    sheet.plan.placement.swap_remove(item)
    sheet.plan.pinned.swap_remove(item)
  }
}

// Why an order can't be closed. `too_many` has the present name of an item whose Needed would pass
// the limit.
pub type CloseRefusal = not_on_record | already_closed | over_ordered(ItemId) | too_many(Text)

// Closes an awaited order, and adds each line's lack to its item's Needed. Returns the lacks that
// went back. The whole printout is compared, since Undo may have freed its number for another.
pub fn close(edit sheet: Worksheet, opened: Printout, closing: Closing) -> Map<ItemId, Quantity>
    fails CloseRefusal {
  // It's refused just when that order isn't awaited, more came than was ordered, or a Needed would
  // pass its limit.
  spec before = old sheet
  spec is_awaited = before.sent.orders.get(opened.number) is some(it)
    and it.printout == opened
    and it.closing is none
  spec fits = every id, line in opened.lines {
    closing.cases_of(id) <= line.cases()
      and (before.catalog.items.get(id)?.needed else 0) + lack_of(opened, closing, id) <= 100_000
  }

  claim succeeds == (is_awaited and fits)
  claim if fails { identical(sheet, before) }

  // That order is now closed, so it can't be closed again. No other order changes.
  claim keeps_orders(before.sent, sheet.sent)
  claim if succeeds { sheet.sent.orders.get(opened.number)?.closing == closing }
  claim every number: Text {
    number == opened.number or sheet.sent.orders.get(number) == before.sent.orders.get(number)
  }

  // Each item gains just its lack, and she's told of just those.
  claim if succeeds {
    every id, item in before.catalog.items {
      sheet.catalog.items.get(id) is some(now)
        and now.needed == item.needed + lack_of(opened, closing, id)
        and identical(now, Item { ..item, needed: now.needed })
    }
  }

  claim if succeeds {
    every id: ItemId {
      lack = lack_of(opened, closing, id)
      if lack == 0 { not result.has(id) } else { result.get(id) == lack }
    }
  }

  // If nothing went back, no line moves. Otherwise it's all ordered again, around her pins.
  claim if succeeds {
    if result.is_empty() { identical(sheet.plan, before.plan) } else { sheet.is_all_ordered() }
  }

  claim every id: ItemId {
    if before.has_good_pin(id) {
      sheet.plan.pinned.has(id) and sheet.plan.placement.get(id) == before.plan.placement.get(id)
    }
  }

  order = sheet.sent.orders.get(opened.number) else fail CloseRefusal.not_on_record
  if order.printout != opened { fail CloseRefusal.not_on_record }
  if order.closing is not none { fail CloseRefusal.already_closed }

  var lacks = Map<ItemId, Quantity>()
  for id, line in opened.lines {
    invariant every it: ItemId {
      due = if _rest.has(it) { 0 } else { lack_of(opened, closing, it) }
      if due == 0 { not lacks.has(it) } else { lacks.get(it) == due }
    }

    if closing.cases_of(id) > line.cases() { fail CloseRefusal.over_ordered(id) }
    lack = line.lack(closing.cases_of(id))
    if lack == 0 { continue }
    item = sheet.catalog.items[id]
    if Quantity.of(item.needed + lack) is none { fail CloseRefusal.too_many(item.name) }
    lacks[id] = lack
  }

  sheet.sent.close(opened.number, closing)
  for id, lack in lacks {
    invariant every it, was in before.catalog.items {
      sheet.catalog.items.get(it) is some(now)
        and now.needed == was.needed + if _rest.has(it) { 0 } else { lacks.get(it) else 0 }
        and identical(now, Item { ..was, needed: now.needed })
    }

    sheet.catalog.items[id].needed += lack
  }

  if not lacks.is_empty() { sheet.resplit() }
  lacks
}

// What was needed when it was sent, less the units that came, and never below 0.
spec fn lack_of(order: Printout, closing: Closing, item: ItemId) -> Int {
  line = order.lines.get(item) else return 0
  :received(cases) = closing else return line.needed
  max(line.needed - (cases.get(item) else 0) * line.offer.case_size, 0)
}
