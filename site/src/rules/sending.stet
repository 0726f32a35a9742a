// Moves needs from the list to the record, as an order is sent, and back as it's closed.
import time
import ./catalog { Item, ItemId, Quantity, SupplierId }
import ./orders { order_for, supplier_of }
import ./printouts { Notes, Printout, notes_for, printout_of }
import ./record { Closing, Record, keeps_orders }
import ./worksheet { Worksheet }

// What marking does to the list. The items that are taken are no longer needed, and lose their
// pins. Nothing else about any item changes, and no other line or pin does.
spec fn takes_off_list(before: Worksheet, after: Worksheet, is_taken: fn(ItemId) -> Bool) -> Bool {
  every id, was in before.catalog.items {
    after.catalog.items.get(id) is some(now)
      and if is_taken(id) {
        identical(now, Item { ..was, needed: 0 }) and not after.plan.pinned.has(id)
      } else {
        identical(now, was)
          and after.plan.placement.get(id) == before.plan.placement.get(id)
          and after.plan.pinned.has(id) == before.plan.pinned.has(id)
      }
  }
}

// What marking puts on record. The printout has a line for all that's needed of each item that's
// placed with this supplier, and has no other line.
spec fn has_just_needs_of(sheet: Worksheet, supplier: SupplierId, printout: Printout) -> Bool {
  every item: ItemId {
    if placed_with(sheet, item) == supplier {
      printout.lines.get(item) is some(line)
        and sheet.catalog.items.get(item)?.needed == line.needed
    } else {
      not printout.lines.has(item)
    }
  }
}

spec fn placed_with(sheet: Worksheet, item: ItemId) -> SupplierId? {
  supplier_of(sheet.catalog, sheet.plan.placement, item)
}

// Records a supplier's order as she was shown it, and takes its needs off the list. Returns false,
// and does nothing, if it isn't ready or would no longer print that way.
pub fn mark_sent(
  edit sheet: Worksheet,
  supplier: SupplierId,
  printout: Printout,
) -> ignorable Bool {
  spec before = old sheet
  claim result
    == (printout_of(before, supplier, printout.date) == printout
      and order_for(before.catalog, before.plan.placement, supplier).status == :ready)
  claim result or identical(sheet, before)

  // What's recorded is never under its supplier's minimum.
  claim if result {
    printout.goods >= before.catalog.suppliers[supplier].terms.minimum
  }

  // It goes on record as awaited, after all the others and under a number of its own.
  claim keeps_orders(before.sent, sheet.sent)
  claim if result {
    not before.sent.orders.has(printout.number)
      and sheet.sent.orders.keys() == before.sent.orders.keys() + [printout.number]
      and sheet.sent.orders.get(printout.number) is some(order)
      and order.printout == printout
      and order.closing is none
  }

  // It has just that supplier's needs, and just those leave the list.
  claim if result { has_just_needs_of(before, supplier, printout) }
  claim if result {
    takes_off_list(before, sheet, item => placed_with(before, item) == supplier)
  }

  if printout_of(sheet, supplier, printout.date) != printout { return false }
  if order_for(sheet.catalog, sheet.plan.placement, supplier).status != :ready { return false }

  move_to_record(edit sheet, printout, notes_for(sheet.catalog, sheet.plan.placement, supplier))
  true
}

// The ready orders among those that she's printing, from the top of the screen down. `only` is none
// if she's printing them all.
pub fn ready_printouts(
  sheet: Worksheet,
  only: SupplierId?,
  date: time.Date,
) -> Map<SupplierId, Printout> {
  claim every id: SupplierId { result.has(id) == is_to_mark(sheet, only, id) }
  claim is_top_down(sheet, result.keys())
  claim every id, printout in result { identical(printout_of(sheet, id, date), some(printout)) }

  // Each has just its supplier's needs, and none is under its minimum.
  claim every id, printout in result { has_just_needs_of(sheet, id, printout) }
  claim every id, printout in result { printout.goods >= sheet.catalog.suppliers[id].terms.minimum }

  var ready = Map<SupplierId, Printout>()
  suppliers = sheet.catalog.suppliers.keys()
  for at, supplier in suppliers {
    invariant is_top_down(sheet, ready.keys())
    invariant every id in ready.keys() {
      sheet.catalog.suppliers.position(id) is some(it) and it < at
    }

    if only is not none and only != supplier { continue }
    if order_for(sheet.catalog, sheet.plan.placement, supplier).status != :ready { continue }
    prove is_to_mark(sheet, only, supplier) and not ready.has(supplier)
    ready[supplier] = printout_of(sheet, supplier, date) else panic("the supplier is on the list")
  }

  ready
}

// She's printing this supplier's order, and it's ready.
spec fn is_to_mark(sheet: Worksheet, only: SupplierId?, id: SupplierId) -> Bool {
  sheet.catalog.suppliers.has(id)
    and (only is none or only == id)
    and order_for(sheet.catalog, sheet.plan.placement, id).status == :ready
}

// The screen has the orders in the same order as their suppliers.
spec fn is_top_down(sheet: Worksheet, ids: [SupplierId]) -> Bool {
  every at in 1..ids.size {
    sheet.catalog.suppliers.position(ids[at - 1]) is some(above)
      and sheet.catalog.suppliers.position(ids[at]) is some(below)
      and above < below
  }
}

// Records all the ready orders that she's printing. Each is taken from `seen`, the list as
// she saw it, since marking one changes the notes on the rest. Returns false, and does nothing, if
// the list has changed since.
pub fn mark_all_sent(
  edit sheet: Worksheet,
  seen: Worksheet,
  only: SupplierId?,
  date: time.Date,
) -> ignorable Bool {
  spec before = old sheet
  spec ready = ready_printouts(seen, only, date)
  claim result == (before == seen)
  claim result or identical(sheet, before)

  // Just those orders go on record, in turn and after all the others, under numbers that are new.
  claim keeps_orders(before.sent, sheet.sent)
  claim if result {
    sheet.sent.orders.keys() == before.sent.orders.keys() + ready.values().map(it => it.number)
  }

  // Each is awaited, and is just as it was before any of them was marked, notes included.
  claim if result {
    every supplier, printout in ready {
      is_awaited_as(sheet.sent, printout, notes_for(seen.catalog, seen.plan.placement, supplier))
    }
  }

  // Each has just its supplier's needs, and just those leave the list.
  claim if result {
    every supplier, printout in ready { has_just_needs_of(before, supplier, printout) }
  }

  claim if result {
    takes_off_list(before, sheet, item => placed_with(seen, item) is some(it) and ready.has(it))
  }

  if sheet != seen { return false }

  printouts = ready_printouts(seen, only, date)
  for supplier, printout in printouts {
    invariant keeps_orders(before.sent, sheet.sent)
    invariant sheet.sent.orders.keys()
      == before.sent.orders.keys()
        + ready.values()[..ready.size - _rest.size()].map(it => it.number)

    invariant every done, it in ready {
      _rest.has(done)
        or is_awaited_as(sheet.sent, it, notes_for(seen.catalog, seen.plan.placement, done))
    }

    invariant takes_off_list(
      before,
      sheet,
      item => placed_with(seen, item) is some(it) and ready.has(it) and not _rest.has(it),
    )

    move_to_record(edit sheet, printout, notes_for(seen.catalog, seen.plan.placement, supplier))
  }

  true
}

// The order is on record under its number, with these notes, and is awaited.
spec fn is_awaited_as(sent: Record, printout: Printout, notes: Notes) -> Bool {
  sent.orders.get(printout.number) is some(order)
    and identical(order.printout, printout)
    and identical(order.notes, notes)
    and order.closing is none
}

fn move_to_record(edit sheet: Worksheet, printout: Printout, take notes: Notes) {
  spec before = old sheet
  claim sheet.sent.orders.keys() == before.sent.orders.keys() + [printout.number]
  claim not before.sent.orders.has(printout.number)
    and is_awaited_as(sheet.sent, printout, old notes)
  claim every number, was in before.sent.orders {
    identical(sheet.sent.orders.get(number), some(was))
  }

  claim takes_off_list(before, sheet, item => printout.lines.has(item))

  sheet.sent.add(printout, notes)
  for item, _ in printout.lines {
    invariant takes_off_list(before, sheet, id => printout.lines.has(id) and not _rest.has(id))

    sheet.catalog.items[item].needed = 0
    sheet.plan.placement.swap_remove(item)
    sheet.plan.pinned.swap_remove(item)
  }
}

// Why an order can't be closed. `too_many` has the present name of an item whose Needed would pass
// the limit.
pub type CloseRefusal = not_on_record | already_closed | over_ordered(ItemId) | too_many(Text)

// Closes an awaited order, and adds each line's lack to its item's Needed. Returns the lacks that
// went back. The whole printout is compared, since Undo may have freed its number for another.
pub fn close(edit sheet: Worksheet, opened: Printout, closing: Closing) -> Map<ItemId, Quantity>
    fails CloseRefusal {
  // It's refused just when that order isn't awaited, more came than was ordered, or a Needed would
  // pass its limit.
  spec before = old sheet
  spec is_awaited = before.sent.orders.get(opened.number) is some(it)
    and it.printout == opened
    and it.closing is none
  spec fits = every id, line in opened.lines {
    closing.cases_of(id) <= line.cases()
      and (before.catalog.items.get(id)?.needed else 0) + lack_of(opened, closing, id) <= 100_000
  }

  claim succeeds == (is_awaited and fits)
  claim if fails { identical(sheet, before) }

  // That order is now closed, so it can't be closed again. No other order changes.
  claim keeps_orders(before.sent, sheet.sent)
  claim if succeeds { sheet.sent.orders.get(opened.number)?.closing == closing }
  claim every number: Text {
    number == opened.number or sheet.sent.orders.get(number) == before.sent.orders.get(number)
  }

  // Each item gains just its lack, and she's told of just those.
  claim if succeeds {
    every id, item in before.catalog.items {
      sheet.catalog.items.get(id) is some(now)
        and now.needed == item.needed + lack_of(opened, closing, id)
        and identical(now, Item { ..item, needed: now.needed })
    }
  }

  claim if succeeds {
    every id: ItemId {
      lack = lack_of(opened, closing, id)
      if lack == 0 { not result.has(id) } else { result.get(id) == lack }
    }
  }

  // If nothing went back, no line moves. Otherwise it's all ordered again, around her pins.
  claim if succeeds {
    if result.is_empty() { identical(sheet.plan, before.plan) } else { sheet.is_all_ordered() }
  }

  claim every id: ItemId {
    if before.has_good_pin(id) {
      sheet.plan.pinned.has(id) and sheet.plan.placement.get(id) == before.plan.placement.get(id)
    }
  }

  order = sheet.sent.orders.get(opened.number) else fail CloseRefusal.not_on_record
  if order.printout != opened { fail CloseRefusal.not_on_record }
  if order.closing is not none { fail CloseRefusal.already_closed }

  var lacks = Map<ItemId, Quantity>()
  for id, line in opened.lines {
    invariant every it: ItemId {
      due = if _rest.has(it) { 0 } else { lack_of(opened, closing, it) }
      if due == 0 { not lacks.has(it) } else { lacks.get(it) == due }
    }

    if closing.cases_of(id) > line.cases() { fail CloseRefusal.over_ordered(id) }
    lack = line.lack(closing.cases_of(id))
    if lack == 0 { continue }
    item = sheet.catalog.items[id]
    if Quantity.of(item.needed + lack) is none { fail CloseRefusal.too_many(item.name) }
    lacks[id] = lack
  }

  sheet.sent.close(opened.number, closing)
  for id, lack in lacks {
    invariant every it, was in before.catalog.items {
      sheet.catalog.items.get(it) is some(now)
        and now.needed == was.needed + if _rest.has(it) { 0 } else { lacks.get(it) else 0 }
        and identical(now, Item { ..was, needed: now.needed })
    }

    sheet.catalog.items[id].needed += lack
  }

  if not lacks.is_empty() { sheet.resplit() }
  lacks
}

// What was needed when it was sent, less the units that came, and never below 0.
spec fn lack_of(order: Printout, closing: Closing, item: ItemId) -> Int {
  line = order.lines.get(item) else return 0
  :received(cases) = closing else return line.needed
  max(line.needed - (cases.get(item) else 0) * line.offer.case_size, 0)
}
