// Moves needs from the list to the record, as an order is sent.
import ./catalog { SupplierId }
import ./orders { order_for }
import ./printouts { Printout, printout_of }
import ./worksheet { Worksheet }

// Records a supplier's order as she was shown it, and takes its needs off the list. Returns false,
// and does nothing, if it isn't ready or would no longer print that way.
pub fn mark_sent(edit sheet: Worksheet, supplier: SupplierId, shown: Printout) -> ignorable Bool {
  if printout_of(sheet, supplier, shown.date) != shown { return false }
  if order_for(sheet.catalog, sheet.plan.placement, supplier).status != :ready { return false }

  sheet.sent.add(shown)
  for item, _ in shown.lines {
    sheet.set_needed(item, 0)
    sheet.plan.placement.swap_remove(item)
    sheet.plan.pinned.swap_remove(item)
  }

  true
}
