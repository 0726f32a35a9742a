// Moves needs from the list to the record, as an order is sent, and back as it's closed.
import ./catalog { ItemId, Quantity, SupplierId }
import ./orders { order_for }
import ./printouts { Printout, notes_for, printout_of }
import ./record { Closing }
import ./worksheet { Worksheet }

// Records a supplier's order as she was shown it, and takes its needs off the list. Returns false,
// and does nothing, if it isn't ready or would no longer print that way.
pub fn mark_sent(edit sheet: Worksheet, supplier: SupplierId, shown: Printout) -> ignorable Bool {
  if printout_of(sheet, supplier, shown.date) != shown { return false }
  if order_for(sheet.catalog, sheet.plan.placement, supplier).status != :ready { return false }

  sheet.sent.add(shown, notes_for(sheet.catalog, sheet.plan.placement, supplier))
  for item, _ in shown.lines {
    sheet.set_needed(item, 0)
    sheet.plan.placement.swap_remove(item)
    sheet.plan.pinned.swap_remove(item)
  }

  true
}

// Why an order can't be closed. `too_many` has the present name of an item whose Needed would pass
// the limit.
pub type CloseRefusal = not_on_record | already_closed | over_ordered(ItemId) | too_many(Text)

// Closes an awaited order, and adds each line's lack to its item's Needed. Returns the lacks that
// went back. The whole printout is compared, since Undo may have freed its number for another.
pub fn close(edit sheet: Worksheet, opened: Printout, closing: Closing) -> Map<ItemId, Quantity>
    fails CloseRefusal {
  order = sheet.sent.orders.get(opened.number) else fail CloseRefusal.not_on_record
  if order.printout != opened { fail CloseRefusal.not_on_record }
  if order.closing is not none { fail CloseRefusal.already_closed }

  var lacks = Map<ItemId, Quantity>()
  for id, line in opened.lines {
    if closing.cases_of(id) > line.cases() { fail CloseRefusal.over_ordered(id) }
    lack = line.lack(closing.cases_of(id))
    if lack == 0 { continue }
    item = sheet.catalog.items[id]
    if Quantity.of(item.needed + lack) is none { fail CloseRefusal.too_many(item.name) }
    lacks[id] = lack
  }

  sheet.sent.close(opened.number, closing)
  for id, lack in lacks { sheet.catalog.items[id].needed += lack }
  if not lacks.is_empty() { sheet.resplit() }
  lacks
}
